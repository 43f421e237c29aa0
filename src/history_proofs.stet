// Proofs that a restart rebuilds the rooms. Nothing calls these functions.
part of history

spec fn Rooms.has_same_history(self, other: Rooms) -> Bool {
  every name: Text { @room(name) == other.room(name) }
}

// If a replay has rebuilt the rooms so far, it accepts the record that `commit` logs next, and then
// has rebuilt them again.
pub fn replay_repeats_commit(
  edit live: Rooms,
  edit rebuilt: Rooms,
  name: Str,
  member: Str,
  action: Action,
) -> ProofOnly<Bool> {
  proved require rebuilt.has_same_history(live)
  claim result

  id = live.commit(name, member, action) catch _ {
    return proof_only(rebuilt.has_same_history(live))
  }

  is_accepted = rebuilt.replay(bytes.encode(Record.change(name, id, member, action)))
  proof_only(is_accepted and rebuilt.has_same_history(live))
}
