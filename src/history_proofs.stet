// Proofs that a restart rebuilds the rooms. Nothing calls these functions.
part of history

spec fn Rooms.has_same_history(self, other: Rooms) -> Bool {
  @has_same_rooms(other) and every sender: Sender { @ledger(sender) == other.ledger(sender) }
}

spec fn Rooms.has_same_rooms(self, other: Rooms) -> Bool {
  @marks == other.marks and every name: Text { @room(name) == other.room(name) }
}

// If a replay has rebuilt the rooms so far, it accepts the records that `commit` logs next, and
// then has rebuilt them again.
pub fn replay_repeats_commit(
  edit live: Rooms,
  edit rebuilt: Rooms,
  name: Str,
  member: Str,
  action: Action,
  label: Label?,
) -> ProofOnly<Bool> {
  proved require rebuilt.has_same_history(live)
  claim result

  spec before = live
  had_saved_mark = live.has_saved_mark()
  outcome: Outcome? = live.commit(name, member, action, label) catch _ { none }
  if live.has_saved_mark() and not had_saved_mark {
    if not rebuilt.replay(bytes.encode(Record.start(live.own_mark))) { return proof_only(false) }
  }

  prove rebuilt.marks == live.marks
  prove every other: Text { rebuilt.room(other) == before.room(other) }
  prove every sender: Sender { rebuilt.ledger(sender) == before.ledger(sender) }
  some(:made(id)) = outcome else return proof_only(rebuilt.has_same_history(live))
  record = change_record(name, id, member, action, label)
  spec behind = rebuilt
  prove rebuilt.room(name) == before.room(name)
  prove rebuilt.is_open(name, member, label)
  prove rebuilt.is_followed_by(record)
  is_accepted = rebuilt.replay(bytes.encode(record))
  prove is_accepted and rebuilt.marks == live.marks
  prove rebuilt.has_changed(behind, name, member, action)
  prove rebuilt.has_noted(behind, name, id, member, action, label)
  prove rebuilt.room(name) == live.room(name)
  prove rebuilt.has_same_rooms(live)
  prove every sender: Sender { rebuilt.ledger(sender) == live.ledger(sender) }
  proof_only(is_accepted and rebuilt.has_same_history(live))
}

// The same holds for `cancel`, which only logs a number that was open.
pub fn replay_repeats_cancel(
  edit live: Rooms,
  edit rebuilt: Rooms,
  name: Str,
  member: Str,
  label: Label,
) -> ProofOnly<Bool> {
  proved require rebuilt.has_same_history(live)
  claim result

  was_open = live.standing(name, member, label) is :open
  _ = live.cancel(name, member, label) catch _ { return proof_only(rebuilt.has_same_history(live)) }
  record = Record.cancel(label.sender(name, member), label.number)
  is_accepted = not was_open or rebuilt.replay(bytes.encode(record))
  proof_only(is_accepted and rebuilt.has_same_history(live))
}

proof fn later_rooms_come_after(rooms: Rooms, some_rooms: Int, more_rooms: Int) {
  require 0 <= some_rooms <= more_rooms <= rooms.by_name.size
  claim rooms.checkpoint_records(some_rooms).is_prefix_of(rooms.checkpoint_records(more_rooms))
}

// Replaying the records that `dump_rooms` puts, in order, accepts them all and rebuilds every mark
// and room.
pub fn replay_rebuilds_rooms(live: Rooms, log: [List<u8>], next_mark: Mark) -> ProofOnly<Bool> {
  spec records = live.checkpoint_records(live.by_name.size)
  proved require log.size == records.size
  proved require every at in 0..log.size { bytes.spells(log[at], records[at]) }
  claim result

  var rebuilt = Rooms.new(next_mark)
  proof later_rooms_come_after(live, 0, live.by_name.size)
  for index in 0..live.marks.size {
    invariant rebuilt.marks == live.marks[..index] and rebuilt.by_name.is_empty()
    invariant rebuilt.ledgers.is_empty()

    prove records[index] == Record.start(live.marks[index])
    if not rebuilt.replay(log[index]) { return proof_only(false) }
  }

  var at = live.marks.size
  for position in 0..live.by_name.size {
    invariant rebuilt.marks == live.marks and rebuilt.ledgers.is_empty()
    invariant at == live.checkpoint_records(position).size
    invariant every name: Text {
      if live.by_name.position(name) is some(found) and found < position {
        rebuilt.room(name) == live.room(name)
      } else {
        rebuilt.room(name).entries.size == 0
      }
    }

    spec name = live.by_name.key_at(position)
    spec before = rebuilt
    Room { entries, made_by } = live.by_name.value_at(position)
    proof later_rooms_come_after(live, position + 1, live.by_name.size)
    for index in 0..entries.size {
      invariant at == live.checkpoint_records(position).size + index
      invariant rebuilt.room(name).entries == entries[..index]
      invariant rebuilt.room(name).made_by == made_by[..index]
      invariant rebuilt.differs_only_in(before, name) and rebuilt.marks == live.marks
      invariant rebuilt.ledgers.is_empty()

      prove records[at] == Record.kept(name, index + 1, entries[index], made_by[index])
      if not rebuilt.replay(log[at]) { return proof_only(false) }
      at += 1
    }
  }

  proof_only(at == log.size and rebuilt.has_same_rooms(live) and rebuilt.ledgers.is_empty())
}

proof fn later_ledgers_come_after(rooms: Rooms, some_senders: Int, more_senders: Int) {
  require 0 <= some_senders <= more_senders <= rooms.ledgers.size
  claim rooms.ledger_records(some_senders).is_prefix_of(rooms.ledger_records(more_senders))
}

// Going on from there, replaying the records that `dump_ledgers` puts accepts them all and rebuilds
// every ledger.
pub fn replay_rebuilds_ledgers(
  live: Rooms,
  edit rebuilt: Rooms,
  log: [List<u8>],
) -> ProofOnly<Bool> {
  spec records = live.ledger_records(live.ledgers.size)
  proved require rebuilt.has_same_rooms(live) and rebuilt.ledgers.is_empty()
  proved require log.size == records.size
  proved require every at in 0..log.size { bytes.spells(log[at], records[at]) }
  claim result

  var at = 0
  for position in 0..live.ledgers.size {
    invariant rebuilt.marks == live.marks and identical(rebuilt.by_name, old rebuilt.by_name)
    invariant at == live.ledger_records(position).size
    invariant every sender: Sender {
      if live.ledgers.position(sender) is some(found) and found < position {
        rebuilt.ledger(sender) == live.ledger(sender)
      } else {
        rebuilt.ledger(sender).receipts.size == 0 and rebuilt.ledger(sender).highest == 0
      }
    }

    spec sender = live.ledgers.key_at(position)
    spec before = rebuilt
    saved = live.ledgers.value_at(position)
    proof later_ledgers_come_after(live, position + 1, live.ledgers.size)
    for index in 0..saved.receipts.size {
      invariant at == live.ledger_records(position).size + index
      invariant rebuilt.ledger(sender).receipts == saved.receipts[..index]
      invariant rebuilt.ledger(sender).highest
        == if index == 0 { 0 } else { saved.receipts[index - 1].number }
      invariant rebuilt.differs_only_for(before, sender)
      invariant rebuilt.marks == live.marks and identical(rebuilt.by_name, old rebuilt.by_name)

      prove records[at] == Record.receipt(sender, saved.receipts[index])
      prove rebuilt.is_followed_by(records[at])
      if not rebuilt.replay(log[at]) { return proof_only(false) }
      at += 1
    }

    if saved.last_cancel() is some(number) {
      prove records[at] == Record.cancel(sender, number)
      prove rebuilt.is_followed_by(records[at])
      if not rebuilt.replay(log[at]) { return proof_only(false) }
      at += 1
    }
  }

  prove rebuilt.has_same_rooms(live)
  prove every sender: Sender { rebuilt.ledger(sender) == live.ledger(sender) }
  proof_only(at == log.size and rebuilt.has_same_history(live))
}

// After a restart that loses nothing, and the new start's first change, an earlier start's mark
// covers just the ids that it did.
pub fn restart_keeps_resumes(
  stopped: Rooms,
  edit rebuilt: Rooms,
  name: Str,
  member: Str,
  action: Action,
  label: Label?,
  seen: Size,
  mark: Mark,
) -> ProofOnly<Bool> {
  proved require rebuilt.has_same_history(stopped) and mark != rebuilt.own_mark
  claim result

  _ = rebuilt.commit(name, member, action, label) catch _ {}
  proof_only(rebuilt.is_unchanged(name, seen, mark) == stopped.is_unchanged(name, seen, mark))
}
