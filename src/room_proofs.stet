// A proof that a room keeps nothing of a message's old text. The server calls none of this.
part of room

// Take two rooms that differ only in one message's text. An edit or a deletion of that message gets
// the same verdict in both, and leaves them the same, so no later reply can depend on the old text.
pub fn old_text_leaves_no_trace(
  edit one: Room,
  edit other: Room,
  member: Str,
  id: Int,
  action: Action,
  start: Start,
) -> ProofOnly<Bool> {
  proved require action is :rewrite(target, _) | :delete(target) and target == id
  proved require one.differs_only_in_text(other, id)
  claim result

  verdict = one.verdict_of(member, action, start)
  other_verdict = other.verdict_of(member, action, start)
  proof_only(verdict == other_verdict and (verdict is :refused(_) or identical(one, other)))
}

type Verdict = done(id: Int) | refused(Refusal)

fn Room.verdict_of(edit self, member: Str, action: Action, start: Start) -> Verdict {
  :done(@apply(member, action, start) catch reason { return :refused(reason) })
}

spec fn Room.differs_only_in_text(self, other: Room, id: Int) -> Bool {
  @message(id) is some(message)
    and @has_live_message(id, message.author)
    and other.has_live_message(id, message.author)
    and other.message(id)?.answers == message.answers
    and other.entries == @entries.with_item_at(id - 1, other.entries[id - 1])
    and other.made_by == @made_by
}
