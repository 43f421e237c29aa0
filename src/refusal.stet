import ./lines
import ./protocol
import ./session

// Why a line was refused. The client is sent the case's name and its explanation.
pub table Refusal   | explanation: Str {
  too_long          | "a line may have at most {lines.max_line_size} bytes"
  unfinished_line   | "the connection ended in the middle of a line"
  not_utf8          | "a line has to be UTF-8"
  control_char      | "a line can't have control characters other than tab"
  empty_line        | "a line has to have a command"
  unknown_command   | "there is no such command"
  extra_argument    | "the command has too many arguments"
  missing_token     | "the command needs a token"
  missing_room      | "the command needs a room"
  missing_id        | "the command needs an id"
  missing_text      | "the command needs a text"
  bad_room          | "a room's name is 1 to {protocol.max_slug_size} of a-z, 0-9, - and _"
  bad_id            | "an id is 0 to 2^56, in decimal digits"
  bad_mark          | "a mark is 16 of 0-9 and a-f"
  bad_device        | "a device's name is 1 to {protocol.max_slug_size} of a-z, 0-9, - and _"
  bad_number        | "a number is 1 to 2^56, in decimal digits"
  not_a_change      | "ONCE has to carry a POST, a REPLY, an EDIT or a DELETE"
  bad_token         | "no member has that token"
  too_many_tries    | "too many wrong tokens came from this address, so try again later"
  not_signed_in     | "the first command has to be HELLO"
  already_signed_in | "this connection is already signed in"
  not_joined        | "join the room first"
  already_joined    | "this connection is already in that room"
  too_many_rooms    | "a connection may be in at most {session.max_rooms} rooms"
  no_such_message   | "the room has no message with that id"
  not_author        | "only its author can edit or delete a message"
  deleted           | "that message has been deleted"
  number_reused     | "that number has made a different change"
  overtaken         | "that number is canceled, or a higher one has been used, so nothing was done"
  unknown_id        | "the room hasn't reached that id"
  history_changed   | "the history has changed, so drop your copy of the room and join from 0"
  not_saved         | "the server can't save changes now, so nothing was done"
  full              | "the server has no memory for more history, so nothing was done"
}
