// These tests run the event loop on simulated sockets. Unlike those in scenes/, they control
// each read, and can look at the rooms while it runs.
import fake_net
import sim
import streams { LineReader }
import system { FakeDisk, FakeEnv, FakeLog }
import server/config
import server/wal
import ./feed { Change }
import ./history { History, Rooms }
import ./protocol { refusal_line }
import ./scenes/helpers { token }

const port: net.Port = 7000

fn environment() -> FakeEnv {
  FakeEnv { vars: Map.of_pairs([("TOKENS", "ann:{token("ann")},bob:{token("bob")}")]) }
}

with fake_net, Env = environment(), Log = FakeLog.new()
with Fs, Disk, FileInfo, FileControl = FakeDisk.new()
with wal.Wal = wal.open("data", "history", _ => false)
with History = Rooms.new("0123456789abcdef")

fn with_server<E>(scene: fn() fails E) {
  listener = net.listen("127.0.0.1", port)
  tokens = config.tokens_from_env("TOKENS")
  tasks.cancel_when(
    scene,
    () => tasks.cancel_when(
      () => run(listener.id(), tokens, max_clients: 40),
      history.run_log_writer,
    ),
  )
}

unique type Peer { socket: net.Conn, reader: LineReader = LineReader.new(8_192) }

fn connect() -> Peer { Peer { socket: net.connect("127.0.0.1", port) } }

fn sign_in(member: Str) -> Peer {
  var peer = connect()
  peer.socket.add("HELLO {token(member)}\n")
  expect peer.next_line() == "OK {member}"
  peer
}

// Returns none once the server has closed the connection.
fn Peer.next_line(edit self) -> Text? {
  if @socket.next_line(edit @reader) { @reader.line().utf8_lossy() } else { none }
}

fn Peer.remaining_lines(edit self) -> List<Text> {
  var lines = List<Text>()
  while @next_line() is some(line) { lines.push(line) }

  lines
}

// Returns none if the connection has been reset.
fn Peer.ask(edit self, line: Str) -> Text? {
  @socket.add("{line}\n") catch _ { return none }
  @next_line() catch _ { none }
}

fn Peer.is_connected(edit self) -> Bool { @ask("PING") == "OK" }

// Gives "tea" 100 posts, which is more than a connection's buffers hold.
fn add_backlog() {
  for _ in 0..100 {
    _ = History.commit("tea", "ann", :post("x".repeat(4_000)), none)
  }
}

// ## Input and output

test "a client that has finished sending gets all that it's owed, but its cut line isn't run" {
  add_backlog()
  with_server(() => {
    var ann = sign_in("ann")
    ann.socket.add("JOIN tea\nDELETE tea 1")
    Net.shutdown(ann.socket)
    lines = ann.remaining_lines()
    expect lines.size == 102 and lines.count(line => line.starts_with("POSTED ")) == 100
    expect lines.any(line => line.starts_with("ERR unfinished_line "))
    expect History.last_id("tea") == 100
  })
}

test "a long backlog doesn't hold up the client's commands or its other rooms" {
  add_backlog()
  with_server(() => {
    var bob = sign_in("bob")
    bob.socket.add("JOIN tea\n")
    expect bob.next_line() == "OK 100"
    _ = tasks.sleep(1s)
    bob.socket.add("JOIN chess\nPOST chess e4\n")
    Net.shutdown(bob.socket)
    lines = bob.remaining_lines()
    expect lines.size == 103
    expect lines.find("POSTED chess 1 bob e4") is some(index) and index < 70
  })
}

test "a client that doesn't read its replies isn't read from" {
  with_server(() => {
    ann = sign_in("ann")
    flood = "SHOUT\n".repeat(100_000)
    expect tasks.limit_waits(10s, () => Net.write(ann.socket, flood)) is :timed_out
    _ = sign_in("bob")
  })
}

test "a flood of lines is answered in order and in full, however late the client reads" {
  pause = each(0s, 10s)
  refusals = each(370, 1_200, 5_000)
  is_cut = each(false, true)
  with_server(() => {
    var ann = sign_in("ann")
    blanks = "\n".repeat(refusals)
    ann.socket.add("JOIN tea\n{blanks}POST tea one\n{blanks}POST tea two\n")
    if is_cut { ann.socket.add("POST tea thr") }
    Net.shutdown(ann.socket)
    _ = tasks.sleep(pause)

    replies = ann.remaining_lines().filter(line => not line.starts_with("POSTED "))
    errors = refusal_line(:empty_line).repeat(refusals)
    ending: Text = if is_cut { refusal_line(:unfinished_line) } else { "" }
    expect replies.join("\n") + "\n" == "OK 0\n{errors}OK 1\n{errors}OK 2\n{ending}"
  })
}

// ## A member's 33rd connection

test "a member's 33rd connection takes the place of the one that has been quiet for longest" {
  with_server(() => {
    var bob = sign_in("bob"), desktop = sign_in("ann"), phones = List<Peer>()
    for _ in 1..=31 { phones.push(sign_in("ann")) }

    expect desktop.is_connected()
    phones.push(sign_in("ann"))
    expect not phones[0].is_connected()
    phones[1].socket.add("\n")
    expect phones[1].next_line() is some(reply) and reply.starts_with("ERR empty_line ")
    phones.push(sign_in("ann"))
    expect not phones[2].is_connected()

    for index, edit phone in phones { expect phone.is_connected() == (index is not 0 | 2) }

    expect desktop.is_connected() and bob.is_connected()
  })
}

test "a member's 33rd connection takes the place of their oldest, if none has sent another line" {
  with_server(() => {
    var bob = sign_in("bob"), anns = List<Peer>()
    for _ in 0..33 { anns.push(sign_in("ann")) }

    for index, edit ann in anns { expect ann.is_connected() == (index > 0) }

    expect bob.is_connected()
  })
}

// Counts from the connection that has been quiet for longest.
type Place = Int where 0 <= it <= 3

type Activity =
  | ping(Place)
  | refused_line(Place)
  | too_long_line(Place)
  | part_of_a_line(Place)
  | sign_in
  | sign_in_on_old_socket

type Activities = List<Activity> where it.size <= 12

test "whatever a member's connections have sent, only the quietest makes way for a new one" (
  activities: Activities,
) {
  with_server(() => {
    var old_sockets = List<Peer>()
    for _ in 0..4 { old_sockets.push(connect()) }

    var bob = sign_in("bob")
    var anns = List<Peer>()  // They're kept in the order of their last lines.
    for _ in 0..32 { anns.push(sign_in("ann")) }

    for activity in activities + [Activity.sign_in] {
      match activity {
        :ping(place) => move_to_back(edit anns, place, "PING")
        :refused_line(place) => move_to_back(edit anns, place, "")
        :too_long_line(place) => move_to_back(edit anns, place, "x".repeat(5_000))
        :part_of_a_line(place) => {
          anns[place].socket.add("PI")
          _ = tasks.sleep(1s)
        }
        :sign_in | :sign_in_on_old_socket => {
          var newcomer = if activity is :sign_in {
            connect()
          } else {
            old_sockets.pop() else connect()
          }

          expect newcomer.ask("HELLO {token("ann")}") == "OK ann"
          anns.push(newcomer)
          var quietest = anns.remove(0)
          expect quietest.ask("") is none
        }
      }
    }

    for edit ann in anns { expect ann.ask("") is not none }

    expect bob.is_connected()
  })
}

fn move_to_back(edit peers: List<Peer>, place: Int, line: Str) {
  expect peers[place].ask(line) is not none
  peers.push(peers.remove(place))
}

test "lines that arrive together are a tie, which the oldest loses unless it's the new one" {
  has_old_socket = each(false, true)
  senders = each(1, 32)
  with_server(() => {
    var early = connect(), anns = List<Peer>()
    for _ in 0..32 { anns.push(sign_in("ann")) }

    var newcomer = if has_old_socket { early } else { connect() }
    _ = tasks.sleep(1s)

    // These only arrive together if the network doesn't split or delay them, and if the server
    // doesn't run between the writes, as it would with `add`.
    Network.set_faults(fake_net.no_faults)
    _ = Net.write_some(newcomer.socket, "HELLO {token("ann")}\n")
    for index in reverse 0..senders { _ = Net.write_some(anns[index].socket, "PING\n") }

    expect newcomer.next_line() == "OK ann"
    loser = if senders == 32 { 0 } else { 1 }
    for index, edit ann in anns { expect ann.is_connected() == (index != loser) }
  })
}

test "connections that sign in together each take a place, and one that has ended leaves its own" {
  ended = each(0, 1, 2)
  with_server(() => {
    var anns = List<Peer>()
    for _ in 0..32 { anns.push(sign_in("ann")) }

    for _ in 0..ended {
      var leaver = anns.remove(anns.size - 1)
      Net.shutdown(leaver.socket)
      expect leaver.remaining_lines().is_empty()
    }

    var newcomers: List<Peer> = [connect(), connect()]
    _ = tasks.sleep(1s)
    Network.set_faults(fake_net.no_faults)
    for newcomer in newcomers {
      _ = Net.write_some(newcomer.socket, "HELLO {token("ann")}\n")
    }

    for edit newcomer in newcomers {
      expect newcomer.next_line() == "OK ann" and newcomer.is_connected()
    }

    for index, edit ann in anns { expect ann.is_connected() == (index >= 2 - ended) }
  })
}

// ## Crowds

test "a crowd of strangers can't keep a member out, or push one out" {
  with_server(() => {
    var ann = sign_in("ann"), strangers = List<Peer>()
    for _ in 0..200 { strangers.push(connect()) }

    var bob = sign_in("bob")
    expect ann.is_connected() and bob.is_connected()
    expect strangers[0].next_line() fails _
  })
}

test "a server that's full of members turns the newcomer away" {
  with_server(() => {
    var members = List<Peer>()
    for index in 0..40 { members.push(sign_in(["ann", "bob"][index % 2])) }

    var newcomer = connect()
    expect newcomer.next_line() fails _
    for edit member in members { expect member.is_connected() }
  })
}

test "a public address that guesses is cut off, which doesn't lock a member out" {
  with_server(() => {
    fake_net.at(fake_net.nth_address(1))
    for guess in 1..=31 {
      var stranger = connect()
      stranger.socket.add("HELLO guess-{guess}\n")
      code = if guess <= 30 { "bad_token" } else { "too_many_tries" }
      expect stranger.next_line() is some(reply) and reply.starts_with("ERR {code} ")
    }

    _ = sign_in("ann")
  })
}

// ## Floods and the log

type Flood =
  | refused_lines
  | joins
  | sign_ins
  | wrong_tokens
  | silent_strangers
  | posts_on_full_disk
  | sign_ins_on_failing_disk

type Floods = List<Flood> where 1 <= it.size <= 3

const flood_size = 1_100

fn send_all(lines: Str) {
  var ann = sign_in("ann")
  ann.socket.add(lines)
  Net.shutdown(ann.socket)
  expect ann.remaining_lines().size == lines.count("\n")
}

// Each flood is Ann's or the strangers'.
fn Flood.run(self) {
  var peers = List<Peer>()
  match self {
    :refused_lines => send_all("\n".repeat(flood_size))
    :joins => send_all("JOIN hall\nLEAVE hall\n".repeat(flood_size))
    :sign_ins => for _ in 0..flood_size { peers.push(sign_in("ann")) }
    :wrong_tokens => for index in 0..flood_size {
      fake_net.at(fake_net.nth_address(1 + index % 20))
      var stranger = connect()
      stranger.socket.add("HELLO guess\n")
      expect stranger.remaining_lines().size == 1
    }
    :silent_strangers => for _ in 0..flood_size { peers.push(connect()) }
    :posts_on_full_disk => {
      Disk.free_bytes = 0
      send_all("JOIN hall\n" + "POST hall hi\n".repeat(flood_size))
      Disk.free_bytes = 1 << 30
      expect Log.lines.any(line => line.starts_with("error: can't write to the log"))
    }
    :sign_ins_on_failing_disk => {
      Disk.syncs_before_failure = 0
      _ = History.commit("attic", "ann", :post("never synced"), none)
      for _ in 0..flood_size {
        var ann = connect()
        ann.socket.add("HELLO {token("ann")}\nJOIN attic\nPOST attic hi\n")
        expect ann.remaining_lines() == ["BYE storage"]
      }

      Disk.syncs_before_failure = none
      expect Log.lines.any(line => line.starts_with("error: can't sync the history"))
    }
  }

  _ = tasks.sleep(10s)  // The disk recovers.
}

fn check_floods(floods: [Flood]) {
  with_server(() => {
    began = Clock.monotonic()
    for flood in floods {
      flood.run()
      _ = sign_in("bob")
    }

    expect Clock.monotonic() - began < 1m
    bobs = Log.lines.count(line => line.contains(`member="bob"`))
    anns = Log.lines.count(line => line.contains(`member="ann"`) or line.contains("member_limit"))
    disks = Log.lines.count(line => line.starts_with("error: ") or line.starts_with("journal: "))
    strangers = Log.lines.size - bobs - anns - disks
    expect bobs == floods.size and anns <= 1_000 and strangers <= 1_000 and disks <= 10
  })
}

test "no kind of flood adds over 1,000 lines to the log in a minute" {
  check_floods([each(Flood.all)])
}

test "floods share their caller's lines, and hide neither another member nor a failing disk" (
  floods: Floods,
) {
  set_time_limit(120s)
  check_floods(floods)
}

// ## Resuming on a flaky network

// What a client has made of the lines that it got. Each text is a number that rises with time.
data View { ids: List<Int> = [], texts: Map<Int, Int> = Map() }

const tombstone = Int.max_value()

shared port Views = ClientViews { get, hear }

type ClientViews { views: List<View> = [View {}, View {}] }

fn ClientViews.get(self, client: Int) -> View { @views[client] }

fn ClientViews.hear(edit self, client: Int, id: Int, message_id: Int, text: Int) {
  @views[client].ids.push(id)
  @views[client].texts[message_id] = text
}

fn number(word: Str) -> Int { word.to_int() else panic("{word} isn't a number") }

fn text_of(change: Change) -> Int { change.message.text.map(text => number(text)) else tombstone }

fn room_history() -> List<Change> {
  var place = History.resume("tea", 0, none) catch _ { panic("0 is always known") }
  var changes = List<Change>()
  while History.next_change("tea", edit place) is some(change) { changes.push(change) }

  changes
}

// A view has the room's first ids, once each and in order, and just their messages. It can only be
// out of date about a message if a change to that message is still to come.
fn agrees(view: View, changes: [Change]) -> Bool {
  seen = view.ids.size
  if seen > changes.size or view.ids != changes[..seen].map(change => change.id) { return false }

  posts = changes[..seen].filter(change => change.id == change.message_id)
  view.texts.keys() == posts.map(post => post.id) and posts.all(post => {
    view.texts.get(post.id) == text_of(post)
      or changes[seen..].any(later => later.message_id == post.id)
  })
}

fn views_agree() -> Bool {
  [0, 1].all(client => agrees(Views.get(client), room_history()))
}

// Connects, resumes, sends `commands`, and hangs up after at most `max_lines` lines.
fn resume_view(client: Int, commands: Str, max_lines: Int) {
  at_start = room_history()
  var peer = connect()
  seen = Views.get(client).ids.last() else 0
  peer.socket.add("HELLO {token(["ann", "bob"][client])}\nJOIN tea {seen}\n{commands}")
  for _ in 0..max_lines {
    line = peer.next_line() else return
    (id, message_id, text) = match line.words().list() {
      ["POSTED", "tea", post, _, word] => (number(post), number(post), number(word))
      ["EDITED", "tea", change, post, _, word] => (number(change), number(post), number(word))
      ["DELETED", "tea", change, post] => (number(change), number(post), tombstone)
      ["OK" | "ERR" | "BYE", ..] => continue
      else => panic("a strange line: {line}")
    }

    // No text comes that had already been replaced when this client connected.
    if at_start.get(message_id - 1) is some(post) { expect text >= text_of(post) }
    Views.hear(client, id, message_id, text)
  }
}

test "on a flaky network, each resumed view agrees with the room at every step"
    with Views = ClientViews {} {
  set_time_limit(120s)
  with_server(() => always(views_agree, () => {
    _ = History.commit("tea", "ann", :post("0"), none)
    _ = History.commit("tea", "bob", :post("0"), none)
    Network.set_faults(fake_net.Faults {
      short_io_per_1000: 300,
      resets_per_1000: 50,
      buffer_bytes: 64,
    })

    simulate(() => tasks.each_index(2, client => {
      for round in 1..=4 {
        own = client + 1
        last = if round == 3 { "DELETE tea {own}" } else { "EDIT tea {own} {round}" }
        commands = "POST tea {round}\n{last}\n"
        tasks.limit_waits(1s, () => resume_view(client, commands, Sim.below(10))) catch _ {}
        _ = tasks.sleep(100ms)
      }
    }))

    // Once the faults are over, one more resume brings each view up to date.
    Network.set_faults(fake_net.no_faults)
    _ = tasks.sleep(15m)  // A simulated disk may hang for ten.
    for client in 0..2 {
      // An accept that began during the faults may still be a slow one.
      tasks.limit_waits(1m, () => resume_view(client, "", 100)) catch _ {}
      expect Views.get(client).ids.size == History.last_id("tea")
    }
  }))
}
