// These tests run the event loop on simulated sockets. Unlike those in main.tests, they control
// each read, and can look at the rooms while it runs.
import fake_net
import streams { LineReader }
import system { FakeDisk, FakeEnv, FakeLog }
import server/config
import server/wal
import ./history { History, Rooms }

const port: net.Port = 7000

fn token(member: Str) -> Text { "{member}-0123456789abcdef" }

fn environment() -> FakeEnv {
  FakeEnv { vars: Map.of_pairs([("TOKENS", "ann:{token("ann")},bob:{token("bob")}")]) }
}

with fake_net, Env = environment(), Log = FakeLog.new()
with Fs, Disk, FileInfo, FileControl = FakeDisk.new()
with wal.Wal = wal.open("data", "history", _ => false)
with History = Rooms.new()

fn with_server<E>(scene: fn() fails E) {
  listener = net.listen("127.0.0.1", port)
  tokens = config.tokens_from_env("TOKENS")
  tasks.cancel_when(
    scene,
    () => tasks.cancel_when(
      () => run(listener.id(), tokens, max_clients: 40),
      history.run_log_writer,
    ),
  )
}

unique type Peer { socket: net.Conn, reader: LineReader = LineReader.new(8_192) }

fn connect() -> Peer { Peer { socket: net.connect("127.0.0.1", port) } }

fn sign_in(member: Str) -> Peer {
  var peer = connect()
  peer.socket.add("HELLO {token(member)}\n")
  expect peer.next_line() == "OK {member}"
  peer
}

// Returns none once the server has closed the connection.
fn Peer.next_line(edit self) -> Text? {
  if @socket.next_line(edit @reader) { @reader.line().utf8_lossy() } else { none }
}

fn Peer.remaining_lines(edit self) -> List<Text> {
  var lines = List<Text>()
  while @next_line() is some(line) { lines.push(line) }

  lines
}

// Gives "tea" 100 posts, which is more than a connection's buffers hold.
fn add_backlog() {
  for _ in 0..100 { _ = History.commit("tea", "ann", :post("x".repeat(4_000))) }
}

test "a client that has finished sending gets all that it's owed, but its cut line isn't run" {
  add_backlog()
  with_server(() => {
    var ann = sign_in("ann")
    ann.socket.add("JOIN tea\nDELETE tea 1")
    Net.shutdown(ann.socket)
    lines = ann.remaining_lines()
    expect lines.size == 102 and lines.count(line => line.starts_with("POSTED ")) == 100
    expect lines.any(line => line.starts_with("ERR unfinished_line "))
    expect History.last_id("tea") == 100
  })
}

test "a long backlog doesn't hold up the client's commands or its other rooms" {
  add_backlog()
  with_server(() => {
    var bob = sign_in("bob")
    bob.socket.add("JOIN tea\n")
    expect bob.next_line() == "OK 100"
    _ = tasks.sleep(1s)
    bob.socket.add("JOIN chess\nPOST chess e4\n")
    Net.shutdown(bob.socket)
    lines = bob.remaining_lines()
    expect lines.size == 103
    expect lines.find("POSTED chess 1 bob e4") is some(index) and index < 70
  })
}

test "a client that doesn't read its replies isn't read from" {
  with_server(() => {
    ann = sign_in("ann")
    flood = "SHOUT\n".repeat(100_000)
    expect tasks.limit_waits(10s, () => Net.write(ann.socket, flood)) is :timed_out
    _ = sign_in("bob")
  })
}

fn Peer.is_connected(edit self) -> Bool {
  @socket.add("PING\n") catch _ { return false }
  (@next_line() catch _ { none }) == "OK"
}

test "a member's 33rd connection takes the place of their oldest" {
  with_server(() => {
    var bob = sign_in("bob"), anns = List<Peer>()
    for _ in 0..33 { anns.push(sign_in("ann")) }

    for index, edit ann in anns { expect ann.is_connected() == (index > 0) }

    expect bob.is_connected()
  })
}

test "a crowd of strangers can't keep a member out, or push one out" {
  with_server(() => {
    var ann = sign_in("ann"), strangers = List<Peer>()
    for _ in 0..200 { strangers.push(connect()) }

    var bob = sign_in("bob")
    expect ann.is_connected() and bob.is_connected()
    expect strangers[0].next_line() fails _
  })
}
