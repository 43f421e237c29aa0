// How a connection's lines are read, and what happens to a client that doesn't read its own.
import server/scenarios { checkpoint, close, wait, write_bytes, write_bytes_until }
import ./helpers { enter, receive, refused, send, sign_in, with_server }

with scenarios

test "each line gets one reply, however it's split" {
  with_server(() => {
    sign_in("ann")
    expect send("ann", "PI") == ""
    expect send("ann", "NG\r\nSHOUT\nPING\n")
      == "OK\nERR unknown_command there is no such command\nOK\n"
  })
}

test "a line over the limit is refused whole and logged, and the next one is run" {
  with_server(() => {
    sign_in("ann")
    since = checkpoint()
    expect send("ann", "x".repeat(4_096)) == ""
    expect send("ann", "PING\nPING\n") == "ERR too_long a line may have at most 4096 bytes\nOK\n"
    expect since.was_logged(`refused a line problem="too_long"`)
  })
}

test "a post that's cut off by a lost connection isn't posted" {
  with_server(() => {
    enter("ann")
    enter("bob")
    expect send("ann", "POST tea I do") == ""
    close("ann")
    expect receive("bob") == ""
  })
}

test "an id that's too big is told the range of ids" {
  bad_id = "ERR bad_id an id is 0 to 2^56, in decimal digits\n"
  with_server(() => {
    sign_in("ann")
    expect send("ann", "JOIN tea 72057594037927937\nJOIN tea x\n") == bad_id.repeat(2)
    expect send("ann", "JOIN tea 72057594037927936\n") == refused(:unknown_id)
    expect send("ann", "JOIN tea\n") == "OK 0\n"
    expect send("ann", "EDIT tea 99999999999999999999 x\n") == bad_id
    expect send("ann", "ONCE phone 1 DELETE tea 72057594037927937\n") == bad_id
    expect send("ann", "DELETE tea 72057594037927936\n") == refused(:no_such_message)
  })
}

// ## Slow readers

// Reads until `last` has come.
fn receive_through(connection: Str, last: Str) -> Text {
  write_bytes_until(connection, "", 30s, reply => reply.bytes().ends_with(last))
    .bytes()
    .utf8_lossy()
}

// Has ann post more to "tea" than a connection's buffers hold, and returns the lines for it.
fn post_backlog() -> Text {
  text = "x".repeat(4_000)
  enter("ann")
  var expected = ""
  for id in 1..=100 {
    line = "POSTED tea {id} ann {text}\n"
    expect send("ann", "POST tea {text}\n") == "OK {id}\n{line}"
    expected.add(line)
  }

  expected
}

test "a client that stops reading holds nobody up, and then misses nothing" {
  with_server(() => {
    enter("bob")
    expected = post_backlog()
    _ = send("ann", "POST tea end\n")
    expect receive_through("bob", "end\n") == "{expected}POSTED tea 101 ann end\n"
  })
}

test "a client that never reads is dropped, and can resume" {
  with_server(() => {
    enter("bob")
    expected = post_backlog()
    wait(2m)
    reply = write_bytes("bob", "", 1s)
    expect reply.is_closed() and expected.starts_with(reply.bytes().utf8_lossy())

    seen = reply.bytes().count(byte => byte == '\n')
    sign_in("bob again")
    missed = expected.lines()[seen..].join("\n")
    expect send("bob again", "JOIN tea {seen}\n") == "OK 100\n{missed}\n"
  })
}
