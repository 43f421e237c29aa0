// Checkpoints erase old text from the disk in time, and lose nothing else.
import server/scenarios {
  checkpoint, close, count_files_containing, count_writes_containing, send_sigterm, set_disk_fault,
  start, wait,
}
import ./helpers {
  Stop, ask, ask_mark, enter, make_revised_history, post_notes, refused, restart, revised_history,
  send, sign_in, stop, visit, with_server,
}

with scenarios

test "old text is erased from the disk in time, and the history stays the same" {
  how = each(Stop.all)
  with_server(() => {
    make_revised_history()
    expect count_files_containing("secret") == 1
    if each(false, true) { restart(how) }
    wait(70m)
    expect count_files_containing("secret") == 0 and count_files_containing("draft") == 0

    restart(how)
    sign_in("bob")
    expect send("bob", "JOIN tea\n") == revised_history
    expect send("bob", "EDIT tea 1 mine\n") == refused(:not_author)
    enter("ann again", last_id: 4)
    expect send("ann again", "EDIT tea 2 back\n") == refused(:deleted)
    expect send("ann again", "DELETE tea 1\n") == "OK 5\nDELETED tea 5 1\n"
  })
}

test "no checkpoint is made while nothing changes" {
  with_server(() => {
    post_notes(1, 1)
    wait(2h)
    writes = count_writes_containing("note 1")
    wait(5h)
    expect count_writes_containing("note 1") == writes
  })
}

test "whatever fails during a checkpoint, the history stays the same" {
  set_time_limit(120s)
  with_server(() => {
    make_revised_history()
    _ = send("ann", "JOIN chess\nONCE phone 1 POST chess e4\nCANCEL chess phone 2\n")
    mark = ask_mark()
    wait(59m, jumps: 5)
    simulate(() => wait(2m))

    wait(10s)
    restart(:power_loss)
    sign_in("bob")
    expect send("bob", "JOIN tea\n") == revised_history
    expect send("bob", "JOIN chess\n") == "OK 1\nPOSTED chess 1 ann e4\n"
    expect visit("cy", "JOIN tea 4 {mark}\nJOIN chess 1 {mark}") == "OK 4\nOK 1\n"
    expect visit("ann", "JOIN chess 1\nCANCEL chess phone 1\nONCE phone 2 POST chess d4")
      == "OK 1\nOK made 1\n{refused(:overtaken)}"
  })
}

// ## Checkpoints that fail

const plenty_of_room = 1_000_000_000
const room_for_a_record = 60

fn set_free_bytes(count: Int) {
  scenarios.main_host().edit_disk(disk => disk.free_bytes = count)
}

test "after a start with no room for a copy of the log, old text goes once there's room" {
  can_save_mark = each(false, true)
  delay = each(0s, 2h)
  with_server(() => {
    enter("ann")
    expect ask("ann", "POST tea SECRET\nDELETE tea 1") == "OK 1\nOK 2\n"
    send_sigterm()
    set_free_bytes(if can_save_mark { room_for_a_record } else { 0 })
    since = checkpoint()
    start([])
    expect since.was_logged("can't compact the history")
    expect since.was_logged("can't write to the log") != can_save_mark
    sign_in("bob")
    expect send("bob", "JOIN tea\n") == "OK 2\nDELETED tea 1 1\nDELETED tea 2 1\n"
    wait(delay)
    expect count_files_containing("SECRET") == 1

    set_free_bytes(plenty_of_room)
    wait(10m)
    expect count_files_containing("SECRET") == 0
    expect send("bob", "PING\n") == "OK\n"
  })
}

type Syncs = Int where 0 <= it <= 7
type Minutes = Int where 0 <= it <= 130
type Ailment = healthy | full | cramped | fails_after(Syncs)

// A while after some text is replaced, the disk goes wrong for a while, perhaps across a restart.
data Trouble { begins: Minutes, ailment: Ailment, restart: Stop?, lasts: Minutes }
type Troubles = List<Trouble> where 1 <= it.size <= 3

fn go_through(trouble: Trouble) {
  wait(1m * trouble.begins, jumps: 10)
  if trouble.restart is some(how) { stop(how) }
  match trouble.ailment {
    :healthy => {}
    :full => set_disk_fault(:full, optional: true)
    :cramped => set_free_bytes(room_for_a_record)
    :fails_after(syncs) => set_disk_fault(:error_after(syncs), optional: true)
  }

  since = checkpoint()
  if trouble.restart is not none { start([]) }
  wait(1m * trouble.lasts, jumps: 10)
  set_disk_fault(:ok)
  set_free_bytes(plenty_of_room)
  if not scenarios.program_is_running() {
    // The log can't be opened while syncs fail.
    expect since.exit_codes() == [1] and trouble.restart is not none
    expect trouble.ailment is :fails_after(_)
    start([])
  }
}

fn check_erasing(troubles: [Trouble]) {
  with_server(() => {
    for index, trouble in troubles {
      id = 2 * index + 1
      change: Text = if index == 1 { "EDIT tea {id} final" } else { "DELETE tea {id}" }
      enter("ann", last_id: id - 1)
      expect ask("ann", "POST tea SECRET") == "OK {id}\n"
      expect ask("ann", change) == "OK {id + 1}\n"
      close("ann")
      go_through(trouble)
      wait(if trouble.restart is none { 61m } else { 10m }, jumps: 30)
      expect count_files_containing("SECRET") == 0
    }

    history = visit("bob", "JOIN tea")
    restart(:power_loss)
    expect visit("bob", "JOIN tea") == history and history.starts_with("OK {2 * troubles.size}\n")
  })
}

test "whatever failed before, old text goes in time once the disk works" (troubles: Troubles) {
  set_time_limit(120s)
  check_erasing(troubles)
}

// One that fails at its last steps logs nothing, and leaves the old file as it was.
test "old text goes in time, at whichever sync the hourly checkpoint failed" {
  ailment = Ailment.fails_after(each(0..=7))
  check_erasing([Trouble { begins: 55, ailment, restart: none, lasts: 10 }])
}

test "whatever fails during the hourly checkpoint, old text goes soon after" {
  set_time_limit(120s)
  with_server(() => {
    make_revised_history()
    wait(59m, jumps: 5)
    simulate(() => wait(2m))

    wait(20m, jumps: 10)  // A simulated disk may hang for ten.
    expect count_files_containing("secret") == 0
  })
}
