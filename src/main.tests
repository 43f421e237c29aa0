// These tests run the real main on a simulated network, disk and clock.
import server/scenarios { checkpoint, send_sigterm, start, wait, write_bytes }
import ./refusal { Refusal }

with scenarios

fn token(member: Str) -> Text { "{member}-0123456789abcdef" }

fn with_server(scene: fn()) {
  tokens = ["ann", "bob", "cy"].map(member => "{member}:{token(member)}").join(",")
  scenarios.run(main, settings: ["TOKENS={tokens}", "--listen", "127.0.0.1:8090"], scene)
}

// Sends text on the named connection, which stays open, and returns what arrives within a second.
fn send(connection: Str, text: Str) -> Text {
  write_bytes(connection, text, 1s).bytes().utf8_lossy()
}

fn receive(connection: Str) -> Text { send(connection, "") }

// A connection is named after its member, as in "ann" or "ann phone".
fn sign_in(connection: Str) {
  (member, _) = connection.cut(' ')
  expect send(connection, "HELLO {token(member)}\n") == "OK {member}\n"
}

fn refused(reason: Refusal) -> Text { "ERR {reason.name} {reason.explanation}\n" }

test "each line gets one reply, however it's split" {
  with_server(() => {
    sign_in("ann")
    expect send("ann", "PI") == ""
    expect send("ann", "NG\r\nSHOUT\nPING\n")
      == "OK\nERR unknown_command there is no such command\nOK\n"
  })
}

test "a line over the limit is refused whole and logged, and the next one is run" {
  with_server(() => {
    sign_in("ann")
    since = checkpoint()
    expect send("ann", "x".repeat(4_096)) == ""
    expect send("ann", "PING\nPING\n") == "ERR too_long a line may have at most 4096 bytes\nOK\n"
    expect since.was_logged(`refused a line problem="too_long"`)
  })
}

test "a quiet client stays connected, and is told of a shutdown" {
  with_server(() => {
    sign_in("ann")
    wait(2h)
    since = checkpoint()
    send_sigterm()
    expect since.exit_codes() == [0]
    expect receive("ann") == "BYE shutdown\n"
  })
}

// ## Signing in

test "a stranger is disconnected at its first refused line" {
  (line, reason) = each(
    ("HELLO ann", Refusal.bad_token),
    ("PING", Refusal.not_signed_in),
    ("POST / HTTP/1.1", Refusal.unknown_command),
  )
  with_server(() => {
    reply = write_bytes("stranger", "{line}\nHELLO {token("ann")}\n", 1s)
    expect reply.bytes().utf8_lossy() == refused(reason)
    expect reply.is_closed()
  })
}

test "a connection can't change its member, and tokens aren't logged" {
  with_server(() => {
    since = checkpoint()
    sign_in("ann")
    expect send("ann", "HELLO {token("bob")}\n") == refused(:already_signed_in)
    expect since.was_logged(`signed in member="ann"`)
    expect not since.was_logged(token("ann")) and not since.was_logged(token("bob"))
  })
}

test "the server won't start with a name that could pass for two fields" {
  with_server(() => {
    send_sigterm()
    since = checkpoint()
    start(["TOKENS=ann lee:{token("ann")}"])
    expect since.exit_codes() == [2]
  })
}
