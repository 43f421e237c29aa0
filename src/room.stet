// One room's history. Every post, edit and deletion is a change, and takes the next id, from 1 up.
// A message's id is that of its post. Only a message's latest text is kept, so a reply holds the id
// of the message that it answers, and none of its words.
import ./lines { is_field }
import ./marks { Start }
import ./refusal { Refusal }

part room_proofs

pub type Action =
  | post(text: Text)
  | reply(message_id: Int, text: Text)
  | rewrite(message_id: Int, text: Text)  // An EDIT. The word `edit` is reserved in Stet.
  | delete(message_id: Int)

// A deleted message has no text, and answers nothing.
pub data Message { author: Text, text: Text?, answers: Int? = none }

// Whether a message can be sent without breaking its line, and so forging another.
pub fn fits_one_line(author: Str, text: Str) -> Bool {
  // Other claims rely on this test, so it mustn't come to refuse anything more.
  claim result
    == (author.size > 0
      and (every byte in author.bytes { byte != ' ' and byte != '\n' })
      and every byte in text.bytes { byte != '\n' })

  is_field(author) and not text.has('\n')
}

pub fn Message.is_sendable(self) -> Bool {
  if @text is some(text) { fits_one_line(@author, text) } else { true }
}

// What's kept of a change. A revision is an edit or a deletion.
pub type Entry = message(Message) | revision(message_id: Int)

// The change with id n is at index n - 1.
pub type Room {
  pub readonly entries: List<Entry> = [],
  pub readonly made_by: List<Start> = [],  // The start of the server that made each change.
}
  claim @made_by.size == @entries.size

  // A revision is always of an earlier message.
  claim every index, entry in @entries {
    if entry is :revision(id) { 1 <= id <= index and @entries[id - 1] is :message(_) }
  }

  // So is a reply.
  claim every index, entry in @entries {
    if entry is :message(message) and message.answers is some(id) {
      1 <= id <= index and @entries[id - 1] is :message(_)
    }
  }

  claim every entry in @entries {
    if entry is :message(message) { message.is_sendable() }
  }

pub fn Room.new() -> Room { Room {} }

// The id of the latest change, or 0 if there's none.
pub fn Room.last_id(self) -> Size { @entries.size }

// Whether the room had reached this id by the time that `start` ended.
pub fn Room.had_reached(self, id: Size, start: Int) -> Bool {
  id == 0 or (id <= @last_id() and @made_by[id - 1] <= start)
}

// Returns the message whose post has this id.
pub fn Room.message(self, id: Int) -> read Message? {
  claim (result is not none) == (1 <= id <= @entries.size and @entries[id - 1] is :message(_))
  claim if result is some(message) { @entries[id - 1] == :message(message) }

  if 1 <= id <= @entries.size and @entries[id - 1] is :message(found) { found } else { none }
}

// Fails if `member` may not take this action.
pub fn Room.check(self, member: Str, action: Action) fails Refusal {
  match action {
    :post(_) => {}
    :reply(id, _) => {
      message = @message(id) else fail Refusal.no_such_message
      if message.text is none { fail Refusal.deleted }
    }
    :rewrite(id, _) | :delete(id) => {
      message = @message(id) else fail Refusal.no_such_message
      if message.author != member { fail Refusal.not_author }
      if message.text is none { fail Refusal.deleted }
    }
  }

  // No client can get this far with such a text or name, but a damaged log could.
  if action is :post(text) | :reply(_, text) | :rewrite(_, text)
      and not fits_one_line(member, text) {
    fail Refusal.control_char
  }
}

// Takes the action, and returns the id of the change.
pub fn Room.apply(edit self, member: Str, action: Action, start: Start) -> Int fails Refusal {
  claim succeeds == (old self).allows(member, action)
  claim if succeeds { @entries == (old self).entries_after(member, action) }
  claim if succeeds { @made_by == old @made_by + [start] }
  claim if fails { identical(self, old self) }

  // A change takes the next id, and does just what was asked.
  claim if succeeds { result == old @entries.size + 1 and @entries.size == result }
  claim if succeeds {
    match action {
      :post(text) => @holds(result, member, text) and @message(result)?.answers is none
      :reply(id, text) => @holds(result, member, text) and @message(result)?.answers == id
      :rewrite(id, text) => @holds(id, member, text) and @entries[result - 1] == :revision(id)
      :delete(id) => @holds(id, member, none) and @entries[result - 1] == :revision(id)
    }
  }

  claim every index, entry in old @entries {
    (action is :rewrite(id, _) | :delete(id) and id == index + 1) or @entries[index] == entry
  }

  // Whatever is asked, no message is lost or changes hands, nobody touches another member's, and a
  // deleted one never comes back. Until it's deleted, it answers what it always did.
  claim every index, entry in old @entries {
    if entry is :message(before) {
      @entries[index] is :message(after)
        and after.author == before.author
        and (after.text == before.text or (before.author == member and before.text is not none))
        and (after.answers == before.answers or after.text is none)
    }
  }

  @check(member, action)
  match action {
    :post(text) => @entries.push(:message(Message { author: member, text }))
    :reply(id, text) => @entries.push(:message(Message { author: member, text, answers: id }))
    :rewrite(id, text) => {
      answers = @message(id)?.answers
      @entries[id - 1] = :message(Message { author: member, text, answers })
      @entries.push(:revision(id))
    }
    :delete(id) => {
      @entries[id - 1] = :message(Message { author: member, text: none, answers: none })
      @entries.push(:revision(id))
    }
  }

  @made_by.push(start)
  @last_id()
}

// Adds an entry from a checkpoint. Returns false if it can't come next.
pub fn Room.load_entry(edit self, take entry: Entry, start: Start) -> Bool {
  claim result == (old self).can_hold(entry)
  claim @entries == if result { old @entries + [entry] } else { old @entries }
  claim @made_by == if result { old @made_by + [start] } else { old @made_by }

  if entry is :message(message) and not message.is_sendable() { return false }
  if entry is :message(message) and message.answers is some(id) and @message(id) is none {
    return false
  }

  if entry is :revision(id) and @message(id) is none { return false }
  @entries.push(entry)
  @made_by.push(start)
  true
}

// ## What the claims are stated in

// Whether this room has one more change than `before`, which `start` made.
pub spec fn Room.gained(self, start: Int, before: Room) -> Bool {
  @made_by.size == before.made_by.size + 1
    and before.made_by.is_prefix_of(@made_by)
    and @made_by[before.made_by.size] == start
}

pub spec fn Room.can_hold(self, entry: Entry) -> Bool {
  match entry {
    :message(message) => message.is_sendable()
      and if message.answers is some(id) { @message(id) is not none }
    :revision(id) => @message(id) is not none
  }
}

spec fn Room.holds(self, id: Int, author: Str, text: Text?) -> Bool {
  1 <= id <= @entries.size
    and @entries[id - 1] is :message(message)
    and message.author == author
    and message.text == text
}

// Anyone may post. Until a message is deleted, anyone may answer it, and its author may edit or
// delete it.
pub spec fn Room.allows(self, member: Str, action: Action) -> Bool {
  match action {
    :post(text) => fits_one_line(member, text)
    :reply(id, text) =>
      @message(id) is some(message) and message.text is not none and fits_one_line(member, text)
    :rewrite(id, text) => @has_live_message(id, member) and fits_one_line(member, text)
    :delete(id) => @has_live_message(id, member)
  }
}

spec fn Room.has_live_message(self, id: Int, author: Str) -> Bool {
  @message(id) is some(message) and message.author == author and message.text is not none
}

// The room's entries once the action has been taken.
pub spec fn Room.entries_after(self, member: Str, action: Action) -> [Entry] {
  require @allows(member, action)

  match action {
    :post(text) => @entries + [:message(Message { author: member, text })]
    :reply(id, text) => @entries + [:message(Message { author: member, text, answers: id })]
    :rewrite(id, text) => {
      edited = Message { author: member, text, answers: @message(id)?.answers }
      @entries.with_item_at(id - 1, :message(edited)) + [:revision(id)]
    }
    :delete(id) => @entries.with_item_at(id - 1, :message(Message { author: member, text: none }))
      + [:revision(id)]
  }
}
