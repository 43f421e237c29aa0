// The lines that clients send, and those that they get back. README.md describes them.
import ./lines { Line }
import ./refusal { Refusal }

pub type Command = hello(token: Text) | ping

// Some clients would take these for the end of a line, and terminals obey others.
fn is_control(char: Char) -> Bool {
  Int(char) is 0..=8 | 0x0a..=0x1f | 0x7f..=0x9f | 0x2028 | 0x2029
}

// A name is one field of the lines that other members get.
pub fn is_member_name(name: Str) -> Bool {
  not name.is_empty() and not name.chars.any(char => char.is_space() or is_control(char))
}

pub fn parse(line: Line) -> Command fails Refusal {
  :whole(bytes) = line else fail Refusal.too_long
  text = bytes.utf8() else fail Refusal.not_utf8
  if text.is_empty() { fail Refusal.empty_line }
  if text.chars.any(is_control) { fail Refusal.control_char }

  (verb, rest) = text.cut(' ')
  var arguments = Arguments { rest }
  command: Command = match verb {
    "HELLO" => :hello(arguments.word(:missing_token))
    "PING" => :ping
    else => fail Refusal.unknown_command
  }

  if arguments.rest is not none { fail Refusal.extra_argument }
  command
}

// The part of a line that hasn't been read. One space comes before each argument.
type Arguments { rest: Str? }

fn Arguments.word(edit self, if_missing: Refusal) -> Text {
  (word, rest) = (@rest else fail if_missing).cut(' ')
  if word.is_empty() { fail if_missing }
  @rest = rest
  word
}

pub fn refusal_line(reason: Refusal) -> Text { "ERR {reason.name} {reason.explanation}\n" }
