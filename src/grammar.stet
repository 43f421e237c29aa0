// The protocol as README.md gives it, for claims. It shares no code or constant with the parser, so
// that a slip in either one fails a proof.
part of protocol

// UTF-8, with no control character other than tab, and no line or paragraph separator.
spec fn is_printable(sent: [u8]) -> Bool {
  is_utf8(sent) and every code in utf8_chars(sent) {
    code == '\t' or 0x20 <= code < 0x7f or (code >= 0xa0 and code != 0x2028 and code != 0x2029)
  }
}

spec fn is_room(word: [u8]) -> Bool {
  1 <= word.size <= 64 and every byte in word {
    'a' <= byte <= 'z' or '0' <= byte <= '9' or byte == '-' or byte == '_'
  }
}

// A device's name is spelled like a room's.
spec fn is_device(word: [u8]) -> Bool { is_room(word) }

spec fn is_mark(word: [u8]) -> Bool {
  word.size == 16 and every byte in word { '0' <= byte <= '9' or 'a' <= byte <= 'f' }
}

// An id is in decimal digits, and is at most 2^56.
spec fn id_in(word: [u8]) -> Int? {
  if word.parse_digits(10) is some(id) and id <= 1 << 56 { id } else { none }
}

// A change's number is written like an id, but isn't 0.
spec fn is_number(word: [u8]) -> Bool { id_in(word) is some(number) and number >= 1 }

// What follows the first space, if there is one.
spec fn after_space(part: [u8]?) -> [u8]? {
  if part is some(bytes) { bytes.cut(' ').1 } else { none }
}

// What comes before the first space.
spec fn first_word(part: [u8]?) -> [u8] {
  if part is some(bytes) { bytes.cut(' ').0 } else { [] }
}

// Whether `sent` is a way to write the command.
spec fn spells(sent: [u8], command: Command) -> Bool {
  verb = first_word(sent)
  first = after_space(sent)
  second = after_space(first)
  third = after_space(second)
  match command {
    :hello(token) =>
      verb == "HELLO" and first_word(first) == token and token.size > 0 and second is none
    :ping => verb == "PING" and first is none
    :mark => verb == "MARK" and first is none
    :join(room, seen, mark) => verb == "JOIN"
      and first_word(first) == room
      and is_room(room)
      and (if second is none { seen == 0 } else { id_in(first_word(second)) == some(seen) })
      and if mark is some(named) {
        first_word(third) == named and is_mark(named) and after_space(third) is none
      } else {
        third is none
      }
    :leave(room) =>
      verb == "LEAVE" and first_word(first) == room and is_room(room) and second is none
    :act(room, action, none) => spells_change(verb, first, room, action)
    :act(room, action, some(label)) => verb == "ONCE"
      and begins_with_label(first, label)
      and spells_change(first_word(third), after_space(third), room, action)
    :cancel(room, label) => verb == "CANCEL"
      and first_word(first) == room
      and is_room(room)
      and begins_with_label(second, label)
      and after_space(third) is none
  }
}

spec fn spells_change(verb: [u8], first: [u8]?, room: Str, action: Action) -> Bool {
  second = after_space(first)
  third = after_space(second)
  first_word(first) == room and is_room(room) and match action {
    :post(text) => verb == "POST" and second == some(text.bytes) and text.size > 0
    :reply(id, text) => verb == "REPLY"
      and id_in(first_word(second)) == some(id)
      and third == some(text.bytes)
      and text.size > 0
    :rewrite(id, text) => verb == "EDIT"
      and id_in(first_word(second)) == some(id)
      and third == some(text.bytes)
      and text.size > 0
    :delete(id) => verb == "DELETE" and id_in(first_word(second)) == some(id) and third is none
  }
}

spec fn begins_with_label(part: [u8]?, label: Label) -> Bool {
  first_word(part) == label.device
    and is_device(label.device)
    and id_in(first_word(after_space(part))) == some(label.number)
}

spec fn is_change_verb(verb: [u8]) -> Bool {
  verb == "POST" or verb == "REPLY" or verb == "EDIT" or verb == "DELETE"
}

// Whether `problem` is true of a line that isn't too long.
spec fn has_problem(sent: [u8], problem: Refusal) -> Bool {
  verb = first_word(sent)
  first = after_space(sent)
  second = after_space(first)
  third = after_space(second)
  match problem {
    :not_utf8 => not is_utf8(sent)
    :control_char => is_utf8(sent) and not is_printable(sent)
    :empty_line => sent.size == 0
    :bad_device => (verb == "ONCE" and not is_device(first_word(first)))
      or (verb == "CANCEL" and not is_device(first_word(second)))
    :bad_number => (verb == "ONCE" and not is_number(first_word(second)))
      or (verb == "CANCEL" and not is_number(first_word(third)))
    :not_a_change => verb == "ONCE" and not is_change_verb(first_word(third))
    else => if verb == "ONCE" {
      is_change_verb(first_word(third))
        and command_has_problem(first_word(third), after_space(third), problem)
    } else {
      sent.size > 0 and command_has_problem(verb, first, problem)
    }
  }
}

// The same, for a command that's on its own or carried by a ONCE.
spec fn command_has_problem(verb: [u8], first: [u8]?, problem: Refusal) -> Bool {
  second = after_space(first)
  third = after_space(second)
  takes_id =
    verb == "REPLY" or verb == "EDIT" or verb == "DELETE" or (verb == "JOIN" and second is not none)
  takes_room = takes_id or verb == "JOIN" or verb == "LEAVE" or verb == "POST" or verb == "CANCEL"
  takes_nothing = verb == "PING" or verb == "MARK"
  match problem {
    :unknown_command => not (takes_room or takes_nothing or verb == "HELLO")
    :missing_token => verb == "HELLO" and first_word(first).size == 0
    :missing_room => takes_room and first_word(first).size == 0
    :bad_room => takes_room and first_word(first).size > 0 and not is_room(first_word(first))
    :missing_id => takes_id and first_word(second).size == 0
    :bad_id => takes_id and first_word(second).size > 0 and id_in(first_word(second)) is none
    :bad_mark => verb == "JOIN" and third is not none and not is_mark(first_word(third))
    :missing_text => (verb == "POST" and (second else []).size == 0)
      or ((verb == "REPLY" or verb == "EDIT") and (third else []).size == 0)
    :extra_argument => (takes_nothing and first is not none)
      or ((verb == "HELLO" or verb == "LEAVE") and second is not none)
      or (verb == "DELETE" and third is not none)
      or ((verb == "JOIN" or verb == "CANCEL") and after_space(third) is not none)
    else => false
  }
}

// ## The server's lines

pub spec fn is_one_line(output: [u8]) -> Bool {
  output.size > 0 and output[output.size - 1] == '\n' and not output[..output.size - 1].has('\n')
}

// Whether a client that splits the line at its spaces finds this change, and nothing else.
pub spec fn shows(line: [u8], room: Str, change: Change) -> Bool {
  verb = first_word(line)
  first = after_space(line)
  second = after_space(first)
  third = after_space(second)
  Change { id, message_id, message, .. } = change
  first_word(first) == room and first_word(second) == decimal(id) and match message.text {
    none => verb == "DELETED" and third == some(decimal(message_id))
    some(text) if id == message_id => verb == "POSTED" and is_signed(third, change, text)
    some(text) => verb == "EDITED"
      and first_word(third) == decimal(message_id)
      and is_signed(after_space(third), change, text)
  }
}

spec fn is_signed(part: [u8]?, change: Change, text: Str) -> Bool {
  first_word(part) == change.message.author
    and after_space(part) == some(bracket_for(change) + text.bytes)
}

// A reply's words follow a bracket, and any other message's follow nothing.
spec fn bracket_for(change: Change) -> [u8] {
  id = change.message.answers else return []
  original = change.answered else never
  text = original.text else return "[re ".bytes + decimal(id) + " deleted] ".bytes
  quote = if text.char_count() <= 40 {
    text.bytes
  } else {
    text.first_chars(40).bytes + "...".bytes
  }

  "[re ".bytes + decimal(id) + " ".bytes + original.author.bytes + ": ".bytes + quote + "] ".bytes
}

// The bytes that a client is sent for a change.
pub spec fn line_for(room: Str, change: Change) -> [u8] {
  place = room.bytes + " ".bytes + decimal(change.id) + " ".bytes
  target = decimal(change.message_id)
  text = change.message.text else return "DELETED ".bytes + place + target + "\n".bytes
  signed = change.message.author.bytes + " ".bytes + bracket_for(change) + text.bytes + "\n".bytes
  if change.id == change.message_id {
    "POSTED ".bytes + place + signed
  } else {
    "EDITED ".bytes + place + target + " ".bytes + signed
  }
}

// No name or text can add a line, or pass for an id or an author, and a tombstone ends with its
// ids.
pub proof fn each_change_is_one_line(room: Str, change: Change) {
  require is_field(room)

  spec line = line_for(room, change)
  claim is_one_line(line)
  claim shows(line[..line.size - 1], room, change)

  number_reads_back(change.id, 0)
  number_reads_back(change.message_id, 0)
}
