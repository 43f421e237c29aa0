// These tests run the real main on a simulated network, disk and clock.
import tasks
import server/scenarios {
  checkpoint, close, count_files_containing, kill, send_sigterm, set_disk_fault, start, wait,
  write_bytes,
}
import ./scenes/helpers {
  Stop, ask, back_up, cut_log_at, enter, note_lines, put_back, receive, refused, restart, send,
  sign_in, token, visit, with_server,
}
import ./scenes/room_model { Member, MessageId, ModelChange, Topic, model_refusal, model_resume }

with scenarios

test "a quiet client stays connected, and is told of a shutdown" {
  with_server(() => {
    sign_in("ann")
    wait(2h)
    since = checkpoint()
    send_sigterm()
    expect since.exit_codes() == [0]
    expect receive("ann") == "BYE shutdown\n"
  })
}

test "a shutdown waits for a change that's being saved" {
  with_server(() => {
    enter("ann")
    set_disk_fault(:slow(500ms))
    (reply, _) = tasks.all(
      () => write_bytes("ann", "POST tea last\n", 5s).bytes().utf8_lossy(),
      () => {
        wait(100ms)
        send_sigterm()
      },
    )
    expect reply == "OK 1\nPOSTED tea 1 ann last\nBYE shutdown\n"
  })
}

// ## Numbered changes

test "a repeat changes nothing, and each member, device and room has its own numbers" {
  with_server(() => {
    for connection in ["ann", "ann again", "bob"] { enter(connection) }
    posted = "POSTED tea 1 ann at three?\n"
    expect send("ann", "ONCE phone 1 POST tea at three?\n") == "OK 1\n{posted}"
    expect receive("bob") == posted and receive("ann again") == posted
    expect send("ann again", "ONCE phone 1 POST tea at three?\n") == "OK 1 again\n"
    expect send("ann again", "ONCE phone 01 POST tea other words\n") == "OK 1 again\n"
    expect receive("bob") == "" and receive("ann") == ""

    expect ask("ann", "ONCE laptop 1 POST tea at three?") == "OK 2\n"
    expect ask("bob", "ONCE phone 1 POST tea yes") == "OK 3\n"
    expect ask("ann", "ONCE phone 1 POST cake hi") == refused(:not_joined)
    expect ask("ann", "JOIN cake\nONCE phone 1 POST cake hi") == "OK 0\nOK 1\n"
    expect ask("ann", "POST tea at three?\nPOST tea at three?") == "OK 4\nOK 5\n"
    expect ask("ann", "LEAVE tea\nONCE phone 1 POST tea hi") == "OK\n{refused(:not_joined)}"
  })
}

fn move_the_time_twice() {
  enter("ann")
  expect ask("ann", "ONCE phone 1 POST tea at two") == "OK 1\n"
  expect ask("ann", "ONCE phone 2 EDIT tea 1 at three") == "OK 2\n"
  expect ask("ann", "ONCE phone 5 EDIT tea 1 at four") == "OK 3\n"
}

test "a late edit can't undo a newer one, and a number can't be put to another use" {
  with_server(() => {
    move_the_time_twice()
    expect ask("ann", "ONCE phone 2 EDIT tea 1 at three") == "OK 2 again\n"
    expect ask("ann", "ONCE phone 4 EDIT tea 1 at noon") == refused(:overtaken)
    for command in ["DELETE tea 1", "EDIT tea 9 x", "POST tea x"] {
      expect ask("ann", "ONCE phone 2 {command}") == refused(:number_reused)
    }

    expect visit("bob", "JOIN tea")
      == "OK 3\nPOSTED tea 1 ann at four\nEDITED tea 2 1 ann at four\nEDITED tea 3 1 ann at four\n"
  })
}

fn repeat_changes_to_deleted_message(connection: Str) {
  expect ask(connection, "ONCE phone 6 DELETE tea 1") == "OK 4 again\n"
  expect ask(connection, "ONCE phone 1 POST tea at two") == "OK 1 again\n"
  expect ask(connection, "ONCE phone 5 EDIT tea 1 at four") == "OK 3 again\n"
  expect ask(connection, "ONCE phone 7 DELETE tea 1") == refused(:deleted)
}

test "numbers outlast their message and restarts, but its texts don't, and a refusal uses none" {
  with_server(() => {
    move_the_time_twice()
    expect ask("ann", "ONCE phone 9 DELETE tea 7") == refused(:no_such_message)
    expect ask("ann", "ONCE phone 6 DELETE tea 1") == "OK 4\n"
    repeat_changes_to_deleted_message("ann")
    for how in [Stop.kill, Stop.sigterm] {
      restart(how)
      close("ann")
      sign_in("ann")
      expect send("ann", "JOIN tea\n")
        == "OK 4\nDELETED tea 1 1\nDELETED tea 2 1\nDELETED tea 3 1\nDELETED tea 4 1\n"
      repeat_changes_to_deleted_message("ann")
    }

    for text in ["at two", "at three", "at four"] { expect count_files_containing(text) == 0 }

    expect ask("ann", "ONCE phone 9 POST tea bye") == "OK 5\n"
  })
}

test "the limit on a line counts its ONCE too, and the highest number works" {
  with_server(() => {
    enter("ann")
    opening = "ONCE phone 1 POST tea "
    text = "x".repeat(4_096 - opening.size)
    expect send("ann", "{opening}{text}x\n") == refused(:too_long)
    expect send("ann", "{opening}{text}\n") == "OK 1\nPOSTED tea 1 ann {text}\n"
    expect ask("ann", "ONCE phone 72057594037927936 POST tea x") == "OK 2\n"
  })
}

test "a canceled number never makes a change, and one that has made a change can't be canceled" {
  with_server(() => {
    enter("ann")
    expect ask("ann", "CANCEL cake phone 3") == refused(:not_joined)
    expect send("ann", "CANCEL tea phone 3\n") == "OK canceled\n"
    restart(:kill)
    restart(:sigterm)
    close("ann")
    for member in ["ann", "bob"] { enter(member) }
    expect ask("ann", "CANCEL tea phone 1") == "OK canceled\n"
    for number in [3, 2] {
      expect ask("ann", "ONCE phone {number} POST tea oops") == refused(:overtaken)
    }

    expect ask("ann", "ONCE phone 4 POST tea hi") == "OK 1\n"
    expect send("ann", "CANCEL tea phone 4\n") == "OK made 1\n"
    expect send("bob", "CANCEL tea phone 9\n") == "POSTED tea 1 ann hi\nOK canceled\n"
    expect ask("ann", "ONCE phone 5 POST tea ho") == "OK 2\n"
    expect ask("ann", "CANCEL tea phone 8") == "OK canceled\n"
    expect ask("ann", "ONCE phone 5 POST tea ho") == "OK 2 again\n"
    expect visit("cy", "JOIN tea") == "OK 2\nPOSTED tea 1 ann hi\nPOSTED tea 2 ann ho\n"
  })
}

test "on a full disk, settled numbers are still answered, and a refusal settles none" {
  with_server(() => {
    enter("ann")
    expect ask("ann", "ONCE phone 1 POST tea a\nCANCEL tea laptop 2") == "OK 1\nOK canceled\n"
    set_disk_fault(:full)
    for _ in 0..2 {
      expect ask("ann", "ONCE phone 1 POST tea a") == "OK 1 again\n"
      expect ask("ann", "CANCEL tea phone 1") == "OK made 1\n"
      expect ask("ann", "CANCEL tea laptop 2") == "OK canceled\n"
      expect ask("ann", "ONCE laptop 2 POST tea b") == refused(:overtaken)
      expect ask("ann", "ONCE phone 2 POST tea b") == refused(:not_saved)
      expect ask("ann", "CANCEL tea phone 3") == refused(:not_saved)
    }

    set_disk_fault(:ok)
    wait(2s)
    expect ask("ann", "ONCE phone 2 POST tea b") == "OK 2\n"
  })
}

test "a restore takes numbers and cancels back" {
  with_server(() => {
    enter("ann")
    expect ask("ann", "POST tea first\nPOST tea second") == "OK 1\nOK 2\n"
    expect ask("ann", "ONCE phone 1 POST tea one") == "OK 3\n"
    send_sigterm()
    backup = back_up()

    start([])
    close("ann")
    enter("ann", last_id: 3)
    expect ask("ann", "ONCE phone 2 POST tea two\nCANCEL tea phone 3") == "OK 4\nOK canceled\n"
    send_sigterm()
    put_back(backup)

    start([])
    close("ann")
    enter("ann", last_id: 3)
    enter("bob", last_id: 3)
    expect ask("bob", "POST tea hello") == "OK 4\n"
    expect ask("ann", "ONCE phone 1 POST tea one") == "OK 3 again\n"
    expect ask("ann", "ONCE phone 2 POST tea two") == "OK 5\n"
    expect ask("ann", "ONCE phone 3 POST tea three") == "OK 6\n"
  })
}

test "a change that was lost with the log's end can be sent again, and the others are repeats" {
  posts = List.filled_by(3, index => "ONCE phone {index + 1} POST tea note {index + 1}").join("\n")
  with_server(() => {
    enter("ann")
    expect ask("ann", "{posts}\nCANCEL tea phone 9") == "OK 1\nOK 2\nOK 3\nOK canceled\n"
    kill()
    cut_log_at("note 2")
    start([])
    close("ann")
    enter("ann", last_id: 1)
    expect ask("ann", posts) == "OK 1 again\nOK 2\nOK 3\n"
    expect visit("bob", "JOIN tea") == "OK 3\n{note_lines(1, 3)}"
  })
}

test "a post, its repeat and its cancel that race all get the same story" {
  with_server(() => {
    for connection in ["ann", "ann old", "ann new"] { enter(connection) }
    replies = simulate(
      only: [],
      () => tasks.all(
        () => ask("ann", "ONCE phone 1 POST tea hi"),
        () => ask("ann old", "ONCE phone 1 POST tea hi"),
        () => ask("ann new", "CANCEL tea phone 1"),
      ),
    )

    posting = [replies.0, replies.1].sorted()
    if replies.2 == "OK canceled\n" {
      expect posting == [refused(:overtaken), refused(:overtaken)]
      expect visit("bob", "JOIN tea") == "OK 0\n"
    } else {
      expect replies.2 == "OK made 1\n" and posting == ["OK 1\n", "OK 1 again\n"]
      expect visit("bob", "JOIN tea") == "OK 1\nPOSTED tea 1 ann hi\n"
    }
  })
}

test "whatever fails, a resent post is made once, and a cancel that was confirmed holds" {
  set_time_limit(120s)
  with_server(() => {
    enter("ann")
    heard = simulate(() => send("ann", "ONCE phone 1 POST tea one\nCANCEL tea laptop 1\n"))

    wait(10s)
    restart(:power_loss)
    was_kept = visit("bob", "JOIN tea") != "OK 0\n"
    expect was_kept or not heard.contains("1")
    close("ann")
    enter("ann", last_id: if was_kept { 1 } else { 0 })
    expect ask("ann", "ONCE phone 1 POST tea one")
      == if was_kept { "OK 1 again\n" } else { "OK 1\n" }
    expect visit("bob", "JOIN tea") == "OK 1\nPOSTED tea 1 ann one\n"
    if heard.contains("OK canceled") {
      expect ask("ann", "ONCE laptop 1 POST tea two") == refused(:overtaken)
    }
  })
}

test "a repeat isn't confirmed while its change can't be synced" {
  repeat = each("ONCE phone 1 POST tea one", "CANCEL tea phone 1")
  with_server(() => {
    enter("ann")
    set_disk_fault(:error)
    expect write_bytes("ann", "ONCE phone 1 POST tea one\n", 40s).bytes() == "BYE storage\n"
    expect send("ann again", "HELLO {token("ann")}\nJOIN tea\n{repeat}\n") == "BYE storage\n"
  })
}

test "no device or number reaches another member, or the server's own log" {
  with_server(() => {
    since = checkpoint()
    for member in ["ann", "bob"] { enter(member) }
    for command in ["POST tea hi", "EDIT tea 1 ho"] {
      _ = send("ann", "ONCE pixel 777001 {command}\nCANCEL tea pixel 777002\n")
    }

    expect receive("bob") == "POSTED tea 1 ann hi\n"
    expect ask("bob", "CANCEL tea pixel 777001") == "OK canceled\n"
    expect ask("bob", "ONCE pixel 777001 POST tea hi") == refused(:overtaken)
    expect not since.was_logged("pixel") and not since.was_logged("77700")
  })
}

// ## Replies

const bobs_yes = "POSTED tea 2 bob [re 1 ann: at three?] yes\n"

// Both have read everything when this returns.
fn ask_and_answer() {
  for member in ["ann", "bob"] { enter(member) }
  expect ask("ann", "POST tea at three?") == "OK 1\n"
  _ = receive("bob")
  expect send("bob", "REPLY tea 1 yes\n") == "OK 2\n{bobs_yes}"
  expect receive("ann") == bobs_yes
}

test "a reply names the message that it answers, live and after restarts" {
  with_server(() => {
    ask_and_answer()
    good = "POSTED tea 3 ann [re 2 bob: yes] good\n"
    cake = "POSTED tea 4 ann [re 1 ann: at three?] bring cake\n"
    expect send("ann", "REPLY tea 2 good\n") == "OK 3\n{good}"
    expect send("ann", "REPLY tea 01 bring cake\n") == "OK 4\n{cake}"
    for how in [Stop.kill, Stop.sigterm] {
      restart(how)
      expect visit("cy", "JOIN tea 1") == "OK 4\n{bobs_yes}{good}{cake}"
    }
  })
}

test "a quote is cut at 40 characters, and nothing in it is escaped" {
  with_server(() => {
    for member in ["ann", "bob"] { enter(member) }
    forty = "é".repeat(40)
    _ = send("ann", "POST tea {forty}\nPOST tea {forty}é\nPOST tea [re 9 cy: hi] a]b\n")
    _ = receive("bob")
    expect send("bob", "REPLY tea 1 x\n") == "OK 4\nPOSTED tea 4 bob [re 1 ann: {forty}] x\n"
    expect send("bob", "REPLY tea 2 x\n") == "OK 5\nPOSTED tea 5 bob [re 2 ann: {forty}...] x\n"
    expect send("bob", "REPLY tea 3 x\n")
      == "OK 6\nPOSTED tea 6 bob [re 3 ann: [re 9 cy: hi] a]b] x\n"
  })
}

test "a reply is its author's to edit and delete, and a refused one takes no id" {
  with_server(() => {
    ask_and_answer()
    expect ask("ann", "EDIT tea 2 no") == refused(:not_author)
    edited = "EDITED tea 3 2 bob [re 1 ann: at three?] maybe\n"
    expect send("bob", "EDIT tea 2 maybe\n") == "OK 3\n{edited}"
    expect visit("cy", "JOIN tea 1")
      == "OK 3\nPOSTED tea 2 bob [re 1 ann: at three?] maybe\n{edited}"
    expect send("bob", "DELETE tea 2\n") == "OK 4\nDELETED tea 4 2\n"
    expect visit("cy", "JOIN tea")
      == "OK 4\nPOSTED tea 1 ann at three?\nDELETED tea 2 2\nDELETED tea 3 2\nDELETED tea 4 2\n"

    for id in [0, 3, 5] {
      expect ask("ann", "REPLY tea {id} x") == refused(:no_such_message)
    }

    expect ask("ann", "REPLY tea 2 x") == refused(:deleted)
    expect ask("ann", "REPLY cake 1 x") == refused(:not_joined)
    expect ask("ann", "REPLY") == refused(:missing_room)
    expect ask("ann", "REPLY tea") == refused(:missing_id)
    expect ask("ann", "REPLY tea yes") == refused(:bad_id)
    expect ask("ann", "REPLY tea 1") == refused(:missing_text)
    expect ask("ann", "POST tea hi") == "OK 5\n"
  })
}

test "the bracket doesn't count toward the limit on a line, and a reply's words are never cut" {
  with_server(() => {
    for member in ["ann", "bob"] { enter(member) }
    expect ask("ann", "POST tea at three?") == "OK 1\n"
    words = "x".repeat(4_084)
    expect ask("bob", "REPLY tea 1 {words}x") == refused(:too_long)
    expect ask("bob", "REPLY tea 1 {words}") == "OK 2\n"
    expect receive("ann") == "POSTED tea 2 bob [re 1 ann: at three?] {words}\n"
  })
}

test "a full disk refuses a reply, which can be sent again" {
  with_server(() => {
    ask_and_answer()
    set_disk_fault(:full)
    expect send("ann", "REPLY tea 2 good\n") == refused(:not_saved)
    set_disk_fault(:ok)
    wait(2s)
    expect send("ann", "REPLY tea 2 good\n") == "OK 3\nPOSTED tea 3 ann [re 2 bob: yes] good\n"
  })
}

test "no quote shows or keeps text that was edited away or deleted" {
  (command, change, shown) = each(
    ("EDIT tea 1 at four?", "EDITED tea 3 1 ann at four?", "[re 1 ann: at four?]"),
    ("DELETE tea 1", "DELETED tea 3 1", "[re 1 deleted]"),
  )
  with_server(() => {
    ask_and_answer()
    expect ask("ann", command) == "OK 3\n"
    expect receive("bob") == "{change}\n"
    edited = "EDITED tea 4 2 bob {shown} no\n"
    expect send("bob", "EDIT tea 2 no\n") == "OK 4\n{edited}"

    history = "OK 4\nPOSTED tea 2 bob {shown} no\n{change}\n{edited}"
    expect visit("cy", "JOIN tea 1") == history
    for how in [Stop.kill, Stop.sigterm] {
      restart(how)
      expect visit("cy", "JOIN tea 1") == history
      expect count_files_containing("at three") == 0
    }
  })
}

fn repeat_numbered_reply() {
  expect ask("ann", "ONCE phone 2 REPLY tea 1 or four") == "OK 2 again\n"
  for command in ["REPLY tea 2 x", "POST tea x", "EDIT tea 1 x"] {
    expect ask("ann", "ONCE phone 2 {command}") == refused(:number_reused)
  }
}

test "a numbered reply is made once, even after restarts and its message's deletion" {
  with_server(() => {
    enter("ann")
    expect ask("ann", "ONCE phone 1 POST tea at three?") == "OK 1\n"
    expect send("ann", "ONCE phone 2 REPLY tea 1 or four\n")
      == "OK 2\nPOSTED tea 2 ann [re 1 ann: at three?] or four\n"
    repeat_numbered_reply()
    for how in [Stop.kill, Stop.sigterm] {
      restart(how)
      close("ann")
      enter("ann", last_id: 2)
      repeat_numbered_reply()
    }

    expect ask("ann", "DELETE tea 1") == "OK 3\n"
    repeat_numbered_reply()
  })
}

test "a reply that races its message's deletion is refused, or loses its quote" {
  with_server(() => {
    for member in ["ann", "bob"] { enter(member) }
    _ = send("ann", "POST tea oops\n")
    (_, reply) = simulate(
      only: [],
      () => tasks.all(() => ask("ann", "DELETE tea 1"), () => ask("bob", "REPLY tea 1 what")),
    )

    history = visit("cy", "JOIN tea")
    if reply == "OK 2\n" {
      expect history
        == "OK 3\nDELETED tea 1 1\nPOSTED tea 2 bob [re 1 deleted] what\nDELETED tea 3 1\n"
    } else {
      expect reply == refused(:deleted) and history == "OK 2\nDELETED tea 1 1\nDELETED tea 2 1\n"
    }
  })
}

// ## The server's own log

const left_out = `warn: left lines out of the log member="ann" count=`

test "a flood's lines are cut short and counted, within two minutes or at a stop" {
  stops = each(false, true)
  with_server(() => {
    wait(each(0s, 59s))
    since = checkpoint()
    sign_in("ann")
    for index in 0..20 {
      expect send("ann", "\n".repeat(250)) == refused(:empty_line).repeat(250)
      if index == 18 { enter("bob") }
    }

    if stops { send_sigterm() } else { wait(2m) }
    anns = since.log_lines().filter(line => line.contains(`member="ann"`))
    counts = anns.filter_map(line => line.strip_prefix(left_out)?.to_int())
    expect 1_000 <= anns.size - counts.size <= 2_000 and counts.size <= 2
    expect anns.size - counts.size + counts.sum() == 5_001
    expect since.was_logged(`signed in member="bob"`)
    expect since.was_logged(`joined room="tea" member="bob"`)
  })
}

test "a full disk is logged once in each minute, even by a member who has no lines left" {
  with_server(() => {
    enter("ann")
    set_disk_fault(:full)
    for _ in 0..2 {
      _ = send("ann", "\n".repeat(1_100))
      since = checkpoint()
      expect send("ann", "POST tea hi\n".repeat(5)) == refused(:not_saved).repeat(5)
      expect since.log_lines() == ["error: can't write to the log cause=the disk is full"]
      wait(1m)
      expect since.was_logged("left lines out of the log source=disk_writes count=4")
    }
  })
}

test "a member's lines are logged again a minute after a flood, with no count while under the limit" {
  with_server(() => {
    sign_in("ann")
    _ = send("ann", "\n".repeat(1_100))
    wait(1m)
    since = checkpoint()
    sign_in("ann again")
    _ = send("ann again", List.filled_by(256, index => "JOIN room-{index}\n").join(""))
    wait(2m)
    send_sigterm()
    anns = since.log_lines().filter(line => line.contains(`member="ann"`))
    expect anns.size == 257 and anns.count(line => line.starts_with("info: joined ")) == 256
    expect not since.was_logged("left lines out")
  })
}

// ## A plain model of numbers

type Device = phone | laptop
type SmallNumber = Int where 1 <= it <= 4
type Request = post | reply(MessageId) | rewrite(MessageId) | delete(MessageId) | cancel

// Most steps are from one sender, so that their numbers often meet.
type Origin = usual | other(Member, Device, Topic)

data Attempt { origin: Origin, number: SmallNumber, request: Request }

// How many later attempts a resend passes over.
type Age = Int where 0 <= it <= 5

type Move = attempt(Attempt) | resend(age: Age) | restart(Stop) | back_up | restore
type Moves = List<Move> where it.size <= 16

fn Attempt.sender(self) -> (Member, Device, Topic) {
  :other(member, device, topic) = @origin else return (:ann, :phone, :tea)
  (member, device, topic)
}

fn Attempt.line(self, text: Str) -> Text {
  (_, device, topic) = @sender()
  label = "{device.name} {@number}"
  match @request {
    :post => "ONCE {label} POST {topic.name} {text}"
    :reply(id) => "ONCE {label} REPLY {topic.name} {id} {text}"
    :rewrite(id) => "ONCE {label} EDIT {topic.name} {id} {text}"
    :delete(id) => "ONCE {label} DELETE {topic.name} {id}"
    :cancel => "CANCEL {topic.name} {label}"
  }
}

// The model keeps every attempt that made a change, with its id, and every cancel, and searches
// them.
data NumberModel {
  rooms: List<List<ModelChange>> = [[], []],
  made: List<(Attempt, Int)> = [],
  canceled: List<Attempt> = [],
}

fn NumberModel.reply(edit self, attempt: Attempt, text: Text) -> Text {
  made = @made.filter(((earlier, _)) => earlier.sender() == attempt.sender())
  if made.first_where(((earlier, _)) => earlier.number == attempt.number) is some((first, id)) {
    if attempt.request is :cancel { return "OK made {id}\n" }
    return if first.request == attempt.request {
      "OK {id} again\n"
    } else {
      refused(:number_reused)
    }
  }

  if attempt.request is :cancel {
    @canceled.push(attempt)
    return "OK canceled\n"
  }

  if made.any(((earlier, _)) => earlier.number > attempt.number)
      or @canceled.any(
        earlier => earlier.sender() == attempt.sender() and earlier.number >= attempt.number
      ) {
    return refused(:overtaken)
  }

  (author, _, topic) = attempt.sender()
  edit room = @rooms[Int(topic)]
  change = match attempt.request {
    :post | :cancel => ModelChange { message_id: room.size + 1, author, text }
    :reply(id) => ModelChange { message_id: room.size + 1, author, text, answers: id }
    :rewrite(id) => ModelChange { message_id: id, author, text }
    :delete(id) => ModelChange { message_id: id, author, text: none }
  }

  if attempt.request is not :post and model_refusal(room, change) is some(reason) {
    return refused(reason)
  }

  room.push(change)
  @made.push((attempt, room.size))
  "OK {room.size}\n"
}

fn check_attempt(edit model: NumberModel, attempt: Attempt, text: Text) {
  (member, _, topic) = attempt.sender()
  last_id = model.rooms[Int(topic)].size
  expect visit(member.name, "JOIN {topic.name}\n{attempt.line(text)}\nLEAVE {topic.name}")
    == "OK {last_id}\n{model.reply(attempt, text)}OK\n"
}

test "numbered changes and cancels agree with a plain model, through restarts and restores" (
  moves: Moves,
) {
  set_time_limit(120s)
  with_server(() => {
    var model = NumberModel {}
    var sent: List<Attempt> = [Attempt { origin: :usual, number: 1, request: :post }]
    check_attempt(edit model, sent[0], "first")
    var backup = (back_up(), model)
    for index, move in moves {
      match move {
        :attempt(attempt) => {
          check_attempt(edit model, attempt, "text {index}")
          sent.push(attempt)
        }
        :resend(age) => check_attempt(edit model, sent[max(sent.size - 1 - age, 0)], "text {index}")
        :restart(how) => restart(how)
        :back_up => backup = (back_up(), model)
        :restore => {
          send_sigterm()
          put_back(backup.0)
          model = copy backup.1
          start([])
        }
      }
    }

    // Everything arrives once more, after a replay of the log and then of a checkpoint.
    restart(:power_loss)
    restart(:sigterm)
    for attempt in sent { check_attempt(edit model, attempt, "late") }

    for topic in Topic.all {
      expect visit("bob", "JOIN {topic.name}")
        == model_resume(topic.name, model.rooms[Int(topic)], 0)
    }
  })
}
