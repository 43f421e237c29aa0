// What the scenes share.
import server/scenarios {
  close, kill, power_loss, read_file_bytes, remove_file, send_sigterm, set_disk_fault, start, wait,
  write_bytes, write_file,
}
import ../main
import ../refusal { Refusal }

pub fn token(member: Str) -> Text { "{member}-0123456789abcdef" }

// Runs the scene beside a server that has no data yet.
pub fn with_server(scene: fn()) {
  tokens = ["ann", "bob", "cy"].map(member => "{member}:{token(member)}").join(",")
  scenarios.run(main.main, settings: ["TOKENS={tokens}", "--listen", "127.0.0.1:8090"], scene)
}

// ## Talking to the server
//
// A connection is named after its member, as in "ann" or "ann phone", and stays open between calls.
// So after a restart, `close` it or use another name.

// Sends exactly this text, and returns all that arrives within a second.
pub fn send(connection: Str, text: Str) -> Text {
  write_bytes(connection, text, 1s).bytes().utf8_lossy()
}

pub fn receive(connection: Str) -> Text { send(connection, "") }

// Sends commands, adding the last LF, and returns their replies without any of the rooms' lines.
pub fn ask(connection: Str, commands: Str) -> Text {
  received = send(connection, "{commands}\n")
  replies = received.lines().filter(got => got.starts_with("OK") or got.starts_with("ERR "))
  replies.map(reply => "{reply}\n").join("")
}

pub fn sign_in(connection: Str) {
  (member, _) = connection.cut(' ')
  expect send(connection, "HELLO {token(member)}\n") == "OK {member}\n"
}

// Signs in, and joins the room "tea" at its end, which has to be this id.
pub fn enter(connection: Str, last_id: Int = 0) {
  sign_in(connection)
  expect send(connection, "JOIN tea {last_id}\n") == "OK {last_id}\n"
}

// Sends a member's commands, adding the last LF, on a connection that's only opened for them.
// Returns all that follows the reply to HELLO, including the rooms' lines.
pub fn visit(member: Str, commands: Str) -> Text {
  received = send("visitor", "HELLO {token(member)}\n{commands}\n")
  close("visitor")
  expect received.starts_with("OK {member}\n")
  received.trim_prefix("OK {member}\n")
}

pub fn refused(reason: Refusal) -> Text { "ERR {reason.name} {reason.explanation}\n" }

pub fn ask_mark() -> Text {
  reply = visit("bob", "MARK")
  expect reply.starts_with("OK ")
  mark = reply.trim_prefix("OK ").trim_suffix("\n")
  expect mark.size == 16 and mark.bytes.all(byte => "0123456789abcdef".has(byte))
  mark
}

// ## Stopping and starting it

pub type Stop = sigterm | kill | power_loss

pub fn stop(how: Stop) {
  match how {
    :sigterm => send_sigterm()
    :kill => kill()
    :power_loss => power_loss()
  }
}

pub fn restart(how: Stop) {
  stop(how)
  start([])
}

pub fn start_on(folder: Str) { start(["--listen", "127.0.0.1:8090", "--data", folder]) }

// The disk has room again by the time that this returns.
pub fn start_on_full_disk() {
  set_disk_fault(:full)
  start([])
  set_disk_fault(:ok)
  wait(1m)
}

// ## Its files

pub const log_files: List<Text> = ["data/history.0", "data/history.1", "data/history.end"]

pub data Backup { files: List<List<u8>?> }

pub fn back_up() -> Backup {
  Backup { files: log_files.map(path => read_file_bytes(path)) }
}

// The server has to be stopped.
pub fn put_back(backup: Backup) {
  for index, path in log_files {
    if backup.files[index] is some(contents) {
      write_file(path, contents)
    } else if read_file_bytes(path) is not none {
      remove_file(path)
    }
  }
}

// Loses this text and all that follows it. The server has to be stopped.
pub fn cut_log_at(text: Str) {
  for path in log_files {
    if read_file_bytes(path) is some(log) and log.find_bytes(text) is some(end) {
      write_file(path, log[..end])
    }
  }
}

// ## Histories for "tea"

// Has Ann make the posts with these ids, whose texts are "note 1", "note 2" and so on.
pub fn post_notes(first: Int, last: Int) {
  var lines = "JOIN tea"
  for id in first..=last { lines.add("\nPOST tea note {id}") }

  expect visit("ann", lines).contains("OK {last}\n")
}

// The lines for those posts.
pub fn note_lines(first: Int, last: Int) -> Text {
  var lines = ""
  for id in first..=last { lines.add("POSTED tea {id} ann note {id}\n") }

  lines
}

// Has Ann edit one post and delete another, and leaves her in the room.
pub fn make_revised_history() {
  enter("ann")
  _ = send("ann", "POST tea draft\nPOST tea secret\nEDIT tea 1 final\nDELETE tea 2\n")
}

// What a JOIN then gets.
pub const revised_history =
  "OK 4\nPOSTED tea 1 ann final\nDELETED tea 2 2\nEDITED tea 3 1 ann final\nDELETED tea 4 2\n"
