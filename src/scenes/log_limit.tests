// The limit on what clients can add to standard error. server.tests tries every kind of flood.
import server/scenarios { checkpoint, send_sigterm, set_disk_fault, wait }
import ./helpers { enter, refused, send, sign_in, with_server }

with scenarios

const left_out = `warn: left lines out of the log member="ann" count=`

test "a flood's lines are cut short and counted, within two minutes or at a stop" {
  stops = each(false, true)
  with_server(() => {
    wait(each(0s, 59s))
    since = checkpoint()
    sign_in("ann")
    for index in 0..20 {
      expect send("ann", "\n".repeat(250)) == refused(:empty_line).repeat(250)
      if index == 18 { enter("bob") }
    }

    if stops { send_sigterm() } else { wait(2m) }
    anns = since.log_lines().filter(line => line.contains(`member="ann"`))
    counts = anns.filter_map(line => line.strip_prefix(left_out)?.to_int())
    expect 1_000 <= anns.size - counts.size <= 2_000 and counts.size <= 2
    expect anns.size - counts.size + counts.sum() == 5_001
    expect since.was_logged(`signed in member="bob"`)
    expect since.was_logged(`joined room="tea" member="bob"`)
  })
}

test "a full disk is logged once in each minute, even by a member who has no lines left" {
  with_server(() => {
    enter("ann")
    set_disk_fault(:full)
    for _ in 0..2 {
      _ = send("ann", "\n".repeat(1_100))
      since = checkpoint()
      expect send("ann", "POST tea hi\n".repeat(5)) == refused(:not_saved).repeat(5)
      expect since.log_lines() == ["error: can't write to the log cause=the disk is full"]
      wait(1m)
      expect since.was_logged("left lines out of the log source=disk_writes count=4")
    }
  })
}

test "a member's lines are logged again a minute after a flood, with no count while under the limit" {
  with_server(() => {
    sign_in("ann")
    _ = send("ann", "\n".repeat(1_100))
    wait(1m)
    since = checkpoint()
    sign_in("ann again")
    _ = send("ann again", List.filled_by(256, index => "JOIN room-{index}\n").join(""))
    wait(2m)
    send_sigterm()
    anns = since.log_lines().filter(line => line.contains(`member="ann"`))
    expect anns.size == 257 and anns.count(line => line.starts_with("info: joined ")) == 256
    expect not since.was_logged("left lines out")
  })
}
