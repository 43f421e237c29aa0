// One client's place in one room. Catching up and listening live are the same walk through the
// room's ids, so there's no handover at which a change could be missed or repeated.
import ./refusal { Refusal }
import ./room { Message, Room }

// A change as a client sees it, with its message, and any that it answers, as they are now.
pub type Change {
  pub readonly id: Int,
  pub readonly message_id: Int,
  pub readonly message: Message,
  pub readonly answered: Message?,
}
  // A client never hears of an edit or a deletion before the post.
  claim 1 <= @message_id <= @id
  claim @message.is_sendable()
  claim if @message.answers is some(id) {
    1 <= id < @message_id and @answered is some(original) and original.is_sendable()
  }

// Whether it's about the right message, and shows what the room holds now for that message and
// for any that it answers.
pub spec fn Change.is_in(self, room: Room) -> Bool {
  @id <= room.entries.size
    and room.entries[@message_id - 1] == :message(@message)
    and (@message_id == @id or room.entries[@id - 1] == :revision(@message_id))
    and if @message.answers is some(id) {
      @answered is some(original) and room.entries[id - 1] == :message(original)
    }
}

pub type Feed {
  pub readonly seen: Size,
  resumed_from: ProofOnly<Size>,
  given: ProofOnly<List<Int>> = proof_only([]),  // The id of each change that `next` has returned.
}
  // A feed has given the ids after the one that it resumed from, once each, in order, with no gaps.
  claim @given.size == @seen - @resumed_from
  claim every index, id in @given { id == @resumed_from + 1 + index }

// Starts after the id `seen`. A client that names an id from the future has some other history,
// and would miss the changes that take the ids up to it.
pub fn resume(room: Room, seen: Size) -> Feed fails Refusal {
  claim succeeds == (seen <= room.entries.size)
  claim if succeeds { result.resumed_from == seen and result.given.size == 0 }

  if seen > room.last_id() { fail Refusal.unknown_id }
  Feed { seen, resumed_from: proof_only(seen) }
}

// Returns the next change, or none if the client has had them all.
pub fn Feed.next(edit self, room: Room) -> Change? {
  claim @resumed_from == old @resumed_from
  claim (result is none) == (old @seen >= room.entries.size)
  claim @given == if result is some(change) { old @given + [change.id] } else { old @given }
  claim if result is some(change) { change.is_in(room) }

  if @seen >= room.last_id() { return none }
  id = @seen + 1
  message_id = match room.entries[id - 1] {
    :message(_) => id
    :revision(revised) => revised
  }

  message = room.message(message_id) else never
  answered: Message? = if message.answers is some(original) { room.message(original) } else { none }
  @seen = id
  @given = proof_only(@given + [id])
  Change { id, message_id, message, answered }
}
