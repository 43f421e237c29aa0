// Proofs that a restart rebuilds the rooms. Nothing calls these functions.
part of history

spec fn Rooms.has_same_history(self, other: Rooms) -> Bool {
  @marks == other.marks and every name: Text { @room(name) == other.room(name) }
}

// If a replay has rebuilt the rooms so far, it accepts the records that `commit` logs next, and
// then has rebuilt them again.
pub fn replay_repeats_commit(
  edit live: Rooms,
  edit rebuilt: Rooms,
  name: Str,
  member: Str,
  action: Action,
) -> ProofOnly<Bool> {
  proved require rebuilt.has_same_history(live)
  claim result

  had_saved_mark = live.has_saved_mark()
  outcome: Outcome? = live.commit(name, member, action, none) catch _ { none }
  if live.has_saved_mark() and not had_saved_mark {
    if not rebuilt.replay(bytes.encode(Record.start(live.own_mark))) { return proof_only(false) }
  }

  some(:made(id)) = outcome else return proof_only(rebuilt.has_same_history(live))
  is_accepted = rebuilt.replay(bytes.encode(Record.change(name, id, member, action)))
  proof_only(is_accepted and rebuilt.has_same_history(live))
}

proof fn later_rooms_come_after(rooms: Rooms, some_rooms: Int, more_rooms: Int) {
  require 0 <= some_rooms <= more_rooms <= rooms.by_name.size
  claim rooms.checkpoint_records(some_rooms).is_prefix_of(rooms.checkpoint_records(more_rooms))
}

// Replaying the records that `dump` puts, in order, accepts them all and rebuilds every mark and
// room.
pub fn replay_restores_checkpoint(
  live: Rooms,
  log: [List<u8>],
  next_mark: Mark,
) -> ProofOnly<Bool> {
  spec records = live.checkpoint_records(live.by_name.size)
  proved require log.size == records.size
  proved require every at in 0..log.size { bytes.spells(log[at], records[at]) }
  claim result

  var rebuilt = Rooms.new(next_mark)
  proof later_rooms_come_after(live, 0, live.by_name.size)
  for index in 0..live.marks.size {
    invariant rebuilt.marks == live.marks[..index] and rebuilt.by_name.is_empty()

    prove records[index] == Record.start(live.marks[index])
    if not rebuilt.replay(log[index]) { return proof_only(false) }
  }

  var at = live.marks.size
  for position in 0..live.by_name.size {
    invariant rebuilt.marks == live.marks
    invariant at == live.checkpoint_records(position).size
    invariant every name: Text {
      if live.by_name.position(name) is some(found) and found < position {
        rebuilt.room(name) == live.room(name)
      } else {
        rebuilt.room(name).entries.size == 0
      }
    }

    spec name = live.by_name.key_at(position)
    spec before = rebuilt
    Room { entries, made_by } = live.by_name.value_at(position)
    proof later_rooms_come_after(live, position + 1, live.by_name.size)
    for index in 0..entries.size {
      invariant at == live.checkpoint_records(position).size + index
      invariant rebuilt.room(name).entries == entries[..index]
      invariant rebuilt.room(name).made_by == made_by[..index]
      invariant rebuilt.differs_only_in(before, name) and rebuilt.marks == live.marks

      prove records[at] == Record.kept(name, index + 1, entries[index], made_by[index])
      if not rebuilt.replay(log[at]) { return proof_only(false) }
      at += 1
    }
  }

  proof_only(at == log.size and rebuilt.has_same_history(live))
}

// After a restart that loses nothing, and the new start's first change, an earlier start's mark
// covers just the ids that it did.
pub fn restart_keeps_resumes(
  stopped: Rooms,
  edit rebuilt: Rooms,
  name: Str,
  member: Str,
  action: Action,
  seen: Size,
  mark: Mark,
) -> ProofOnly<Bool> {
  proved require rebuilt.has_same_history(stopped) and mark != rebuilt.own_mark
  claim result

  _ = rebuilt.commit(name, member, action, none) catch _ {}
  proof_only(rebuilt.is_unchanged(name, seen, mark) == stopped.is_unchanged(name, seen, mark))
}
