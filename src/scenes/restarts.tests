// The history outlasts restarts and a failing disk, and damage to it is noticed.
import server/scenarios {
  checkpoint, kill, read_file_bytes, send_sigterm, set_disk_fault, start, wait, write_bytes,
  write_file,
}
import server/wal
import ./helpers {
  Stop, enter, make_revised_history, receive, refused, restart, revised_history, send, sign_in,
  start_on, token, visit, with_server,
}

with scenarios

test "history, authors and ids outlast a restart" {
  how = each(Stop.all)
  with_server(() => {
    enter("ann")
    _ = send("ann", "POST tea one\nEDIT tea 1 ONE\nPOST tea two\nDELETE tea 3\n")
    restart(how)
    sign_in("bob")
    expect send("bob", "JOIN tea\n")
      == "OK 4\nPOSTED tea 1 ann ONE\nEDITED tea 2 1 ann ONE\nDELETED tea 3 3\nDELETED tea 4 3\n"
    expect send("bob", "DELETE tea 1\n") == refused(:not_author)
    expect send("bob", "POST tea three\n") == "OK 5\nPOSTED tea 5 bob three\n"
  })
}

test "every room keeps its history and its own ids, through the log and then a checkpoint" {
  how = each(Stop.all)
  rooms: List<Text> = ["tea", "chess", "films"]
  with_server(() => {
    sign_in("ann")
    for room in rooms { _ = send("ann", "JOIN {room}\nPOST {room} about {room}\n") }

    _ = send("ann", "EDIT tea 1 green\nDELETE chess 1\nPOST tea black\n")

    // The first start replays the changes and makes a checkpoint, and the second replays that.
    restart(how)
    restart(how)
    sign_in("bob")
    expect send("bob", "JOIN tea\n")
      == "OK 3\nPOSTED tea 1 ann green\nEDITED tea 2 1 ann green\nPOSTED tea 3 ann black\n"
    expect send("bob", "JOIN chess\n") == "OK 2\nDELETED chess 1 1\nDELETED chess 2 1\n"
    expect send("bob", "JOIN films\n") == "OK 1\nPOSTED films 1 ann about films\n"
    for (room, id) in [("tea", 4), ("chess", 3), ("films", 2)] {
      expect send("bob", "POST {room} hi\n") == "OK {id}\nPOSTED {room} {id} bob hi\n"
    }
  })
}

test "a message stays with its author's name when the tokens change" {
  with_server(() => {
    enter("ann")
    _ = send("ann", "POST tea mine\n")

    // Ann gets a new token, her old one goes to a new member, and bob is no longer one.
    start(["TOKENS=ann:{token("new")},dee:{token("ann")}"])
    expect send("bob", "HELLO {token("bob")}\n") == refused(:bad_token)
    expect send("dee", "HELLO {token("ann")}\nJOIN tea 1\nDELETE tea 1\n")
      == "OK dee\nOK 1\n{refused(:not_author)}"
    expect send("ann again", "HELLO {token("new")}\nJOIN tea 1\nDELETE tea 1\n")
      == "OK ann\nOK 1\nOK 2\nDELETED tea 2 1\n"
  })
}

// ## A failing disk

test "a full disk refuses a change without using up an id, and reading goes on" {
  with_server(() => {
    enter("ann")
    _ = send("ann", "POST tea one\n")
    set_disk_fault(:full)
    expect send("ann", "EDIT tea 1 lost\n") == refused(:not_saved)
    expect visit("bob", "JOIN tea") == "OK 1\nPOSTED tea 1 ann one\n"

    set_disk_fault(:ok)
    wait(2s)
    expect send("ann", "POST tea two\n") == "OK 2\nPOSTED tea 2 ann two\n"
  })
}

test "after a crash, a change that wasn't synced isn't shown until the disk has room to save it" {
  with_server(() => {
    enter("ann")
    set_disk_fault(:slow(5s))
    expect send("ann", "POST tea one\n") == ""
    kill()
    set_disk_fault(:full)
    start([])
    expect send("cy", "HELLO {token("cy")}\nJOIN tea\n") == "BYE storage\n"

    set_disk_fault(:ok)
    wait(1m)
    sign_in("bob")
    expect send("bob", "JOIN tea\n") == "OK 1\nPOSTED tea 1 ann one\n"
    expect send("bob", "POST tea two\n") == "OK 2\nPOSTED tea 2 bob two\n"
  })
}

test "nobody hears of a change that can't be synced, and the server recovers with the disk" {
  with_server(() => {
    for member in ["ann", "bob"] { enter(member) }
    set_disk_fault(:error)
    expect write_bytes("ann", "POST tea maybe\n", 40s).bytes() == "BYE storage\n"
    expect receive("bob") == "BYE storage\n"
    expect send("cy", "HELLO {token("cy")}\nJOIN tea\n") == "BYE storage\n"

    set_disk_fault(:ok)
    wait(10s)
    expect visit("bob", "JOIN tea") == "OK 1\nPOSTED tea 1 ann maybe\n"
  })
}

test "whatever fails, a post that anyone heard of is kept under its id" {
  with_server(() => {
    for member in ["ann", "bob"] { enter(member) }
    heard = simulate(() => send("ann", "POST tea one\n") + receive("bob"))

    wait(10s)
    sign_in("cy")
    first = send("cy", "JOIN tea\n")
    expect first == "OK 1\nPOSTED tea 1 ann one\n"
      or (first == "OK 0\n" and not heard.contains("1"))

    id = first.lines().size
    expect send("cy", "POST tea two\n") == "OK {id}\nPOSTED tea {id} cy two\n"
    restart(:power_loss)
    expect visit("cy", "JOIN tea") == "OK {id}\n{first[5..]}POSTED tea {id} cy two\n"
  })
}

// ## Damaged data

// Stops the server, and writes a well-formed log in "picked" from the start's mark and some of the
// changes that it made.
fn stop_and_pick_records(indexes: [Int]) {
  send_sigterm()
  scenarios.main_host().run_function(() => {
    var records = List<List<u8>>()
    wal.read("data", "history", record => {
      records.push(copy record)
      true
    })

    var log = wal.open_blocking("picked", "history", _ => false)
    log.append(records[0])
    for index in indexes { log.append(records[1 + index]) }

    wal.ended(log)
  })
}

test "the server starts on a copy of its log's records" {
  with_server(() => {
    make_revised_history()
    stop_and_pick_records([0, 1, 2, 3])
    start_on("picked")
    expect visit("bob", "JOIN tea") == revised_history
  })
}

test "the server won't start on a log that skips, repeats or swaps a change" {
  indexes: List<Int> = each([1], [0, 2], [0, 1, 1], [1, 0], [0, 1, 3, 2], [0, 1, 2, 3, 3], [3])
  with_server(() => {
    make_revised_history()
    stop_and_pick_records(indexes)
    since = checkpoint()
    start_on("picked")
    expect since.exit_codes() == [4]
  })
}

test "the server won't start on a log whose bytes have changed, and leaves it to be repaired" {
  with_server(() => {
    make_revised_history()
    send_sigterm()
    files: List<Text> = ["data/history.0", "data/history.1"]
    path = files.first_where(file => (read_file_bytes(file) else []).contains("draft"))
      else panic("the post isn't in the log")
    intact = read_file_bytes(path) else panic("it was just read")
    damaged = intact.replace("draft", "graft")
    write_file(path, damaged)

    since = checkpoint()
    start([])
    expect since.exit_codes() == [4]
    expect read_file_bytes(path) == damaged

    write_file(path, intact)
    start([])
    expect visit("bob", "JOIN tea") == revised_history
  })
}
