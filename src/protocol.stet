// The lines that clients send, and those that they get back. README.md describes them.
import ./feed { Change }
import ./ledger { Label, Number }
import ./lines { Line, is_field }
import ./marks { Mark }
import ./refusal { Refusal }
import ./room { Action }

part grammar

pub const max_slug_size = 64   // A slug is a room's or a device's name.
pub const min_token_size = 16  // A shorter one could be guessed.
pub const max_token_size = lines.max_line_size - "HELLO ".size

const max_quote_chars = 40

pub type Command =
  | hello(token: Text)
  | ping
  | mark
  | join(room: Text, seen: Size, mark: Mark?)
  | leave(room: Text)
  | act(room: Text, action: Action, label: Label?)
  | cancel(room: Text, label: Label)

// ## Reading

// Some clients would take these for the end of a line, and terminals obey others.
fn is_control(char: Char) -> Bool {
  Int(char) is 0..=8 | 0x0a..=0x1f | 0x7f..=0x9f | 0x2028 | 0x2029
}

fn has_control(text: Str) -> Bool {
  claim result == not is_printable(text)
  claim result or not text.has('\n')

  for char in text.chars {
    if is_control(char) { return true }
  }

  false
}

// Whether a client can send this as one argument, if its line has room.
pub fn is_word(text: Str) -> Bool { is_field(text) and not has_control(text) }

// A name is one field of the lines that other members get.
pub fn is_member_name(name: Str) -> Bool {
  is_field(name) and not name.chars.any(char => char.is_space() or is_control(char))
}

// Whether this can name a room or a device.
fn is_slug(name: Str) -> Bool {
  claim result == is_room(name)

  1 <= name.size <= max_slug_size
    and name.bytes.all(byte => byte is 'a'..='z' | '0'..='9' | '-' | '_')
}

pub fn parse(line: Line) -> Command fails Refusal {
  claim if line is :too_long { fails Refusal.too_long }

  // A line is accepted if, and only if, it spells a command, and then that's the only one that it
  // spells. So it's never taken for another room, and a text is never cut.
  claim if succeeds {
    line is :whole(sent) and is_printable(sent) and spells(sent, result)
  }

  claim if line is :whole(sent) and is_printable(sent) {
    every meant: Command {
      if spells(sent, meant) { succeeds and result == meant }
    }
  }

  // A room's name and a text can be put in the lines that clients are sent.
  claim if succeeds and result is :join(room, _, _) { is_field(room) }
  claim if succeeds and result is :act(_, :post(said) | :reply(_, said) | :rewrite(_, said), _) {
    not said.has('\n')
  }

  // An error names something that's really wrong with the line.
  claim if line is :whole(sent) and fails problem { has_problem(sent, problem) }

  :whole(bytes) = line else fail Refusal.too_long
  text = bytes.utf8() else fail Refusal.not_utf8
  if text.is_empty() { fail Refusal.empty_line }
  if has_control(text) { fail Refusal.control_char }

  (verb, rest) = text.cut(' ')
  var arguments = Arguments { rest }
  command: Command = match verb {
    "HELLO" => :hello(arguments.word(:missing_token))
    "PING" => :ping
    "MARK" => :mark
    "JOIN" => :join(
      arguments.room(),
      if arguments.rest is none { 0 } else { arguments.id() },
      if arguments.rest is none { none } else { arguments.mark() },
    )
    "LEAVE" => :leave(arguments.room())
    "CANCEL" => :cancel(arguments.room(), arguments.label())
    "ONCE" => {
      label = arguments.label()
      carried = arguments.word(:not_a_change)
      (room, action) = arguments.change(carried, if_other: :not_a_change)
      :act(room, action, label)
    }
    else => {
      (room, action) = arguments.change(verb, if_other: :unknown_command)
      :act(room, action, none)
    }
  }

  if arguments.rest is not none { fail Refusal.extra_argument }
  command
}

// The part of a line that hasn't been read. One space comes before each argument.
type Arguments { rest: Str? }

fn Arguments.word(edit self, if_missing: Refusal) -> Text {
  (word, rest) = (@rest else fail if_missing).cut(' ')
  if word.is_empty() { fail if_missing }
  @rest = rest
  word
}

fn Arguments.room(edit self) -> Text {
  name = @word(:missing_room)
  if not is_slug(name) { fail Refusal.bad_room }
  name
}

fn Arguments.id(edit self) -> Size {
  number = @word(:missing_id).parse_digits(10) else fail Refusal.bad_id
  Size.of(number) else fail Refusal.bad_id
}

fn Arguments.mark(edit self) -> Mark { Mark.of(@word(:bad_mark)) else fail Refusal.bad_mark }

fn Arguments.label(edit self) -> Label {
  device = @word(:bad_device)
  if not is_slug(device) { fail Refusal.bad_device }
  number = @word(:bad_number).parse_digits(10) else fail Refusal.bad_number
  Label { device, number: Number.of(number) else fail Refusal.bad_number }
}

// The room and the action of a POST, a REPLY, an EDIT or a DELETE.
fn Arguments.change(edit self, verb: Str, if_other: Refusal) -> (Text, Action) {
  match verb {
    "POST" => (@room(), :post(@text()))
    "REPLY" => (@room(), :reply(@id(), @text()))
    "EDIT" => (@room(), :rewrite(@id(), @text()))
    "DELETE" => (@room(), :delete(@id()))
    else => fail if_other
  }
}

// The rest of the line, exactly as it was sent.
fn Arguments.text(edit self) -> Text {
  text = @rest.take() else fail Refusal.missing_text
  if text.is_empty() { fail Refusal.missing_text }
  text
}

// ## Writing

pub fn change_line(room_name: Str, change: Change) -> Text {
  proved require is_field(room_name)
  claim result == line_for(room_name, change)

  Change { id, message_id, message, .. } = change
  text = message.text else return "DELETED {room_name} {id} {message_id}\n"
  opening = bracket(change)
  if id == message_id {
    "POSTED {room_name} {id} {message.author} {opening}{text}\n"
  } else {
    "EDITED {room_name} {id} {message_id} {message.author} {opening}{text}\n"
  }
}

// What comes before a reply's own words. Like a tombstone, it has only the id of a deleted message.
fn bracket(change: Change) -> Text {
  claim result == bracket_for(change)

  id = change.message.answers else return ""
  original = change.answered else never
  text = original.text else return "[re {id} deleted] "
  quote = text.first_chars(max_quote_chars)
  dots = if quote.size < text.size { "..." } else { "" }
  "[re {id} {original.author}: {quote}{dots}] "
}

pub fn refusal_line(reason: Refusal) -> Text {
  claim is_one_line(result) and result.starts_with("ERR ".bytes + reason.name.bytes + " ".bytes)

  "ERR {reason.name} {reason.explanation}\n"
}
