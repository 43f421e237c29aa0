// Stopping the server. Like the tests in scenes/, which has a file for each other subject, these
// run the real main on a simulated network, disk and clock.
import tasks
import server/scenarios { checkpoint, send_sigterm, set_disk_fault, wait, write_bytes }
import ./scenes/helpers { enter, receive, sign_in, with_server }

with scenarios

test "a quiet client stays connected, and is told of a shutdown" {
  with_server(() => {
    sign_in("ann")
    wait(2h)
    since = checkpoint()
    send_sigterm()
    expect since.exit_codes() == [0]
    expect receive("ann") == "BYE shutdown\n"
  })
}

test "a shutdown waits for a change that's being saved" {
  with_server(() => {
    enter("ann")
    set_disk_fault(:slow(500ms))
    (reply, _) = tasks.all(
      () => write_bytes("ann", "POST tea last\n", 5s).bytes().utf8_lossy(),
      () => {
        wait(100ms)
        send_sigterm()
      },
    )
    expect reply == "OK 1\nPOSTED tea 1 ann last\nBYE shutdown\n"
  })
}
