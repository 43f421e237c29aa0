// These tests run the real main on a simulated network, disk and clock.
import server/scenarios { checkpoint, send_sigterm, wait, write_bytes }

with scenarios

fn with_server(scene: fn()) {
  scenarios.run(main, settings: ["--listen", "127.0.0.1:8090"], scene)
}

// Sends text on the named connection, which stays open, and returns what arrives within a second.
fn send(connection: Str, text: Str) -> Text {
  write_bytes(connection, text, 1s).bytes().utf8_lossy()
}

fn receive(connection: Str) -> Text { send(connection, "") }

test "each line gets one reply, however it's split" {
  with_server(() => {
    expect send("ann", "PI") == ""
    expect send("ann", "NG\r\nSHOUT\nPING\n")
      == "OK\nERR unknown_command there is no such command\nOK\n"
  })
}

test "a line over the limit is refused whole and logged, and the next one is run" {
  with_server(() => {
    since = checkpoint()
    expect send("ann", "x".repeat(4_096)) == ""
    expect send("ann", "PING\nPING\n") == "ERR too_long a line may have at most 4096 bytes\nOK\n"
    expect since.was_logged(`refused a line problem="too_long"`)
  })
}

test "a quiet client stays connected, and is told of a shutdown" {
  with_server(() => {
    expect send("ann", "PING\n") == "OK\n"
    wait(2h)
    since = checkpoint()
    send_sigterm()
    expect since.exit_codes() == [0]
    expect receive("ann") == "BYE shutdown\n"
  })
}
