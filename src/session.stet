// One client's conversation. It takes bytes and gives lines, and never waits.
import logging
import net
import server/auth_throttle
import server/config { Tokens }
import ./feed { Feed }
import ./history { History }
import ./lines { Line, Splitter, is_field }
import ./protocol { Command }
import ./refusal { Refusal }

pub const max_rooms = 256

const batch_size = 16 << 10  // About how many bytes of changes are taken at a time.

type Subscription { room: Text, feed: Feed }
  claim is_field(@room)

pub type Session {
  number: Int,         // Tells connections apart in the log.
  socket: net.ConnId,  // Wrong tokens are counted against its address.
  splitter: Splitter = Splitter.new(),
  pub readonly member: Text? = none,
  subscriptions: List<Subscription> = [],
  replies: Text = "",
  pub readonly is_ending: Bool = false,  // No more commands are taken.
}

pub fn Session.new(number: Int, socket: net.ConnId) -> Session { Session { number, socket } }

// Runs each line that these bytes complete.
pub fn Session.receive(edit self, bytes: [u8], tokens: Tokens) {
  for byte in bytes {
    if @is_ending { return }
    if @splitter.push(byte) is some(line) { @answer(line, tokens) }
  }
}

// The client will send nothing more. A line without its LF may have been cut, so it isn't run.
pub fn Session.end_input(edit self) {
  if @splitter.is_mid_line() { @refuse(:unfinished_line) }
  @is_ending = true
}

// Whether the client should read some replies before it sends more.
pub fn Session.has_many_replies(self) -> Bool { @replies.size >= batch_size }

// Returns the next lines to send, or "" if there are none for now.
pub fn Session.take_output(edit self) -> Text {
  var output = replace(edit @replies, "")
  for index in 0..@subscriptions.size {
    @subscriptions[index].add_changes(edit output)
    if output.size >= batch_size {
      // This room goes to the back, so that a long backlog can't hold up the others.
      @subscriptions.push(@subscriptions.remove(index))
      break
    }
  }

  output
}

fn Subscription.add_changes(edit self, edit output: Text) {
  while output.size < batch_size {
    change = History.next_change(@room, edit @feed) else return
    output.add(protocol.change_line(@room, change))
  }
}

fn Session.answer(edit self, line: Line, tokens: Tokens) {
  reply = @run(protocol.parse(line), tokens) catch reason { return @refuse(reason) }
  @replies.add("{reply}\n")
}

fn Session.run(edit self, command: Command, tokens: Tokens) -> Text fails Refusal {
  proved require if command is :join(room, _) { is_field(room) }

  member = @member else {
    :hello(token) = command else fail Refusal.not_signed_in
    return "OK {@sign_in(token, tokens)}"
  }

  match command {
    :hello(_) => fail Refusal.already_signed_in
    :ping => "OK"
    :join(room, seen) => {
      @join(room, seen)
      "OK {History.last_id(room)}"
    }
    :leave(room) => {
      _ = @subscriptions.remove(@find_room(room) else fail Refusal.not_joined)
      @log("left", [("room", "{room}")])
      "OK"
    }
    :act(room, action) => {
      if @find_room(room) is none { fail Refusal.not_joined }
      "OK {History.commit(room, member, action)}"
    }
  }
}

fn Session.find_room(self, room: Str) -> Size? {
  @subscriptions.find_where(subscription => subscription.room == room)
}

fn Session.join(edit self, room: Str, seen: Size) {
  proved require is_field(room)

  // A second feed would repeat the room's changes.
  if @find_room(room) is not none { fail Refusal.already_joined }
  if @subscriptions.size >= max_rooms { fail Refusal.too_many_rooms }

  @subscriptions.push(Subscription { room, feed: History.resume(room, seen) })
  if seen == 0 {
    @log("joined", [("room", "{room}")])
  } else {
    @log("resumed", [("room", "{room}"), ("after", "{seen}")])
  }
}

fn Session.sign_in(edit self, token: Str, tokens: Tokens) -> Text {
  name = match auth_throttle.verify_token_text(@socket, token, tokens) {
    :valid(owner) => owner
    :invalid => fail Refusal.bad_token
    :try_later => fail Refusal.too_many_tries
  }

  @member = name
  @log("signed in")
  name
}

fn Session.refuse(edit self, reason: Refusal) {
  // The line itself isn't logged, since it may hold a token or a message.
  @log("refused a line", [("problem", "{reason.name}")])
  @replies.add(protocol.refusal_line(reason))

  // A stranger gets one try. It may be guessing tokens, or speaking another protocol.
  if @member is none { @is_ending = true }
}

fn Session.log(self, event: LogLine, details: [(LogLine, LogLine)] = []) {
  var fields = copy details
  if @member is some(name) { fields.push(("member", "{name}")) }
  logging.log(:info, event, fields, [("connection", @number)])
}
