// The lines that clients send, and those that they get back. README.md describes them.
import ./lines { Line }

pub type Command = ping

// Why a line isn't a command. The case's name is the code that the client sees.
pub table Problem | explanation: Str {
  too_long        | "a line may have at most {lines.max_line_size} bytes"
  unfinished_line | "the connection ended in the middle of a line"
  not_utf8        | "a line has to be UTF-8"
  control_char    | "a line can't have control characters other than tab"
  empty_line      | "a line has to have a command"
  unknown_command | "there is no such command"
  extra_argument  | "the command has too many arguments"
}

// Some clients would take these for the end of a line, and terminals obey others.
fn is_control(char: Char) -> Bool {
  Int(char) is 0..=8 | 0x0a..=0x1f | 0x7f..=0x9f | 0x2028 | 0x2029
}

pub fn parse(line: Line) -> Command fails Problem {
  :whole(bytes) = line else fail Problem.too_long
  text = bytes.utf8() else fail Problem.not_utf8
  if text.is_empty() { fail Problem.empty_line }
  if text.chars.any(is_control) { fail Problem.control_char }

  (verb, arguments) = text.cut(' ')
  match verb {
    "PING" => {
      expect_end(arguments)
      :ping
    }
    else => fail Problem.unknown_command
  }
}

fn expect_end(rest: Str?) {
  if rest is not none { fail Problem.extra_argument }
}

pub fn error_line(code: Str, explanation: Str) -> Text { "ERR {code} {explanation}\n" }
