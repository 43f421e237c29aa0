// One client's conversation. It takes bytes and gives lines, and never waits.
import net
import server/auth_throttle
import server/config { Tokens }
import ./feed { Feed }
import ./history { History }
import ./lines { Line, Splitter, is_field }
import ./log_limit { Source }
import ./marks { Mark }
import ./protocol { Command }
import ./refusal { Refusal }

pub const max_rooms = 256

// About how many bytes of output are taken at a time. It also limits the replies that can wait,
// since no more of a client's lines are run once there are this many bytes of them.
const batch_size = 16 << 10

type Subscription { room: Text, feed: Feed }
  claim is_field(@room)

pub type Session {
  number: Int,         // Tells connections apart in the log.
  socket: net.ConnId,  // Wrong tokens are counted against its address.
  splitter: Splitter = Splitter.new(),
  pub readonly member: Text? = none,
  subscriptions: List<Subscription> = [],
  replies: Text = "",
  pub readonly is_ending: Bool = false,  // No more commands are taken.
}
  // A connection has one feed for a room, since a second would repeat its changes.
  claim every index, subscription in @subscriptions {
    every earlier in @subscriptions[..index] { earlier.room != subscription.room }
  }

  // It only becomes a member by that member's token, and is then that member for good.
  claim every method {
    @member == old @member
      or (old @member is none
        and any auth_throttle.verify_token_text returned :valid(owner) { @member == owner })
  }

pub fn Session.new(number: Int, socket: net.ConnId) -> Session { Session { number, socket } }

// Runs each line that these bytes complete, until many replies are waiting. Returns how many bytes
// it's done with. Pass the rest again once the output has been taken.
pub fn Session.receive(edit self, bytes: [u8], tokens: Tokens) -> Size {
  claim result == bytes.size or (result < bytes.size and @has_many_replies())

  // No byte is skipped, only whole lines are run, and each of them once.
  claim before Splitter.push(_, byte) { bytes.get(Splitter.push.calls.size) == byte }
  claim before Session.answer(_, line, _) {
    last Splitter.push returned some(ended) and ended == line
  }

  claim @replies.starts_with(old @replies)
  claim if succeeds and not @is_ending {
    Splitter.push.calls.size == result
      and Session.answer.calls.size == bytes[..result].count_of('\n')
  }

  for index, byte in bytes {
    if @is_ending { break }
    if @has_many_replies() { return index }
    if @splitter.push(byte) is some(line) { @answer(line, tokens) }
  }

  bytes.size
}

// The client will send nothing more. A line without its LF may have been cut, so it isn't run.
pub fn Session.end_input(edit self) {
  if @splitter.is_mid_line() { @refuse(:unfinished_line) }
  @is_ending = true
}

// Whether the client has to read some replies before more of its lines are run.
pub fn Session.has_many_replies(self) -> Bool { @replies.size >= batch_size }

// Returns the next lines to send, or "" if there are none for now.
pub fn Session.take_output(edit self) -> Text {
  // Every reply, and every change that's taken from a feed, is in the output once and in order.
  claim if succeeds {
    result == old @replies + lines_for(History.next_change.calls)
  }

  claim @replies == ""

  claim every joined in old @subscriptions {
    any kept in @subscriptions { kept.room == joined.room }
  }

  // It's only empty once each of the client's rooms has run dry.
  claim if succeeds and result == "" {
    every subscription in old @subscriptions {
      History.next_change(subscription.room) returned none
    }
  }

  var output = replace(edit @replies, "")
  for index in 0..@subscriptions.size {
    @subscriptions[index].add_changes(edit output)
    if output.size >= batch_size {
      // This room goes to the back, so that a long backlog can't hold up the others.
      @subscriptions.push(@subscriptions.remove(index))
      break
    }
  }

  output
}

fn Subscription.add_changes(edit self, edit output: Text) {
  claim if succeeds { output == old output + lines_for(History.next_change.calls) }
  claim before History.next_change(room, _) { room == old @room }
  claim @room == old @room
  claim if succeeds {
    output.size >= batch_size or History.next_change(@room) returned none
  }

  while output.size < batch_size {
    change = History.next_change(@room, edit @feed) else return
    output.add(protocol.change_line(@room, change))
  }
}

spec fn lines_for(calls: [CallOf<History.next_change>]) -> [u8] {
  calls.flat_map(call => if call.result is some(some(change)) {
    protocol.line_for(call.args.name, change)
  } else {
    []
  })
}

fn Session.answer(edit self, line: Line, tokens: Tokens) {
  // A reply can be far longer than its line, so replies mustn't pile up for a client to read later.
  proved require not @has_many_replies()

  claim before Session.run(_, command, _) {
    any protocol.parse(read_line) returned parsed { read_line == line and parsed == command }
  }

  claim Session.run.calls.size <= 1
  claim protocol.parse failed _ or Session.run called

  // A line gets one reply, after those before it.
  claim @replies.starts_with(old @replies)
    and protocol.is_one_line(@replies.bytes[old @replies.size..])

  reply = @run(protocol.parse(line), tokens) catch reason { return @refuse(reason) }
  @replies.add("{reply}\n")
}

fn Session.run(edit self, command: Command, tokens: Tokens) -> Text fails Refusal {
  proved require if command is :join(room, _, _) { is_field(room) }

  // The only change or cancel that's made is the one asked for, once, as the member who signed in.
  claim before History.commit(room, author, action, label) {
    command == :act(room, action, label)
      and old @member == author
      and (old self).find_room(room) is not none
  }

  claim before History.cancel(room, author, label) {
    command == :cancel(room, label)
      and old @member == author
      and (old self).find_room(room) is not none
  }

  claim History.commit.calls.size <= 1
  claim before History.resume(room, seen, mark) { command == :join(room, seen, mark) }

  // A member's JOIN is always tried, and is only refused if that fails.
  claim if old @member is not none and command is :join(_, _, _) {
    Session.join called and succeeds == (Session.join returned _)
  }

  // In a room that the member has joined, it's always tried, and the reply has its id.
  claim if old @member is not none
      and command is :act(room, _, _)
      and (old self).find_room(room) is not none {
    History.commit called
      and (fails
        or any History.commit returned outcome {
          match outcome {
            :made(id) => result == "OK ".bytes + signed_decimal(id)
            :again(id) => result == "OK ".bytes + signed_decimal(id) + " again".bytes
          }
        })
  }

  // So is a CANCEL, and the reply says which way it went.
  claim if old @member is not none
      and command is :cancel(room, _)
      and (old self).find_room(room) is not none {
    History.cancel failed _
      or (succeeds
        and any History.cancel returned made {
          if made is some(id) {
            result == "OK made ".bytes + signed_decimal(id)
          } else {
            result == "OK canceled"
          }
        })
  }

  // A member's MARK gets the mark that was saved.
  claim if old @member is not none and command is :mark {
    History.save_mark failed _
      or (succeeds and any History.save_mark returned mark { result == "OK ".bytes + mark.bytes })
  }

  // Only a JOIN or a LEAVE changes the feeds, and only its own room's. A refusal changes nothing.
  claim match command {
    :join(_, _, _) if succeeds => (old @subscriptions).is_prefix_of(@subscriptions)
    :leave(room) if succeeds =>
      @subscriptions == (old @subscriptions).filter(kept => kept.room != room)
    else => @subscriptions == old @subscriptions
  }

  // No token under 16 bytes signs anyone in.
  claim @member == old @member or (command is :hello(token) and token.size >= 16)

  claim if fails {
    @member == old @member and History.commit never returned _ and History.cancel never returned _
  }

  claim @replies == old @replies
  claim if succeeds { result.starts_with("OK") and not result.has('\n') }

  member = @member else {
    :hello(token) = command else fail Refusal.not_signed_in
    return "OK {@sign_in(token, tokens)}"
  }

  match command {
    :hello(_) => fail Refusal.already_signed_in
    :ping => "OK"
    :mark => "OK {History.save_mark()}"
    :join(room, seen, mark) => {
      @join(room, seen, mark)
      "OK {History.last_id(room)}"
    }
    :leave(room) => {
      _ = @subscriptions.remove(@find_room(room) else fail Refusal.not_joined)
      @log("left", [("room", "{room}")])
      "OK"
    }
    :act(room, action, label) => {
      if @find_room(room) is none { fail Refusal.not_joined }
      match History.commit(room, member, action, label) {
        :made(id) => "OK {id}"
        :again(id) => "OK {id} again"
      }
    }
    :cancel(room, label) => {
      if @find_room(room) is none { fail Refusal.not_joined }
      id = History.cancel(room, member, label) else return "OK canceled"
      "OK made {id}"
    }
  }
}

fn Session.find_room(self, room: Str) -> Size? {
  claim (result is none) == every subscription in @subscriptions { subscription.room != room }

  @subscriptions.find_where(subscription => subscription.room == room)
}

fn Session.join(edit self, room: Str, seen: Size, mark: Mark?) {
  proved require is_field(room)

  // The feed is this room's, and starts at the id that the client named.
  claim if succeeds {
    any History.resume(name, after, named) returned feed {
      name == room
        and after == seen
        and named == mark
        and @subscriptions == old @subscriptions + [Subscription { room, feed }]
    }
  }

  claim if fails {
    (old self).find_room(room) is not none
      or old @subscriptions.size >= 256
      or History.resume failed _
  }

  if @find_room(room) is not none { fail Refusal.already_joined }
  if @subscriptions.size >= max_rooms { fail Refusal.too_many_rooms }

  @subscriptions.push(Subscription { room, feed: History.resume(room, seen, mark) })
  if seen == 0 {
    @log("joined", [("room", "{room}")])
  } else {
    @log("resumed", [("room", "{room}"), ("after", "{seen}")])
  }
}

fn Session.sign_in(edit self, token: Str, tokens: Tokens) -> Text {
  proved require @member is none
  claim before auth_throttle.verify_token_text(_, sent, _) { sent == token }

  name = match auth_throttle.verify_token_text(@socket, token, tokens) {
    :valid(owner) if token.size >= protocol.min_token_size => owner
    :valid(_) | :invalid => fail Refusal.bad_token
    :try_later => fail Refusal.too_many_tries
  }

  @member = name
  @log("signed in")
  name
}

fn Session.refuse(edit self, reason: Refusal) {
  // The line itself isn't logged, since it may hold a token or a message.
  @log("refused a line", [("problem", "{reason.name}")])
  @replies.add(protocol.refusal_line(reason))

  // A stranger gets one try. It may be guessing tokens, or speaking another protocol.
  if @member is none { @is_ending = true }
}

fn Session.log(self, event: LogLine, details: [(LogLine, LogLine)] = []) {
  var fields = copy details
  if @member is some(name) { fields.push(("member", "{name}")) }
  log_limit.log(Source.of_client(@member), :info, event, fields, [("connection", @number)])
}
