import ./lines

// Why a line was refused. The client is sent the case's name and its explanation.
pub table Refusal   | explanation: Str {
  too_long          | "a line may have at most {lines.max_line_size} bytes"
  unfinished_line   | "the connection ended in the middle of a line"
  not_utf8          | "a line has to be UTF-8"
  control_char      | "a line can't have control characters other than tab"
  empty_line        | "a line has to have a command"
  unknown_command   | "there is no such command"
  extra_argument    | "the command has too many arguments"
  missing_token     | "the command needs a token"
  bad_token         | "no member has that token"
  too_many_tries    | "too many wrong tokens came from this address, so try again later"
  not_signed_in     | "the first command has to be HELLO"
  already_signed_in | "this connection is already signed in"
  no_such_message   | "the room has no message with that id"
  not_author        | "only its author can edit or delete a message"
  deleted           | "that message has been deleted"
  unknown_id        | "the room hasn't reached that id"
}
