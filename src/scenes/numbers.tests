// Numbered changes and cancels, which are ONCE and CANCEL.
import tasks
import server/scenarios {
  checkpoint, close, count_files_containing, kill, send_sigterm, set_disk_fault, start, wait,
  write_bytes,
}
import ./helpers {
  Stop, ask, back_up, cut_log_at, enter, note_lines, put_back, receive, refused, restart, send,
  sign_in, token, visit, with_server,
}
import ./room_model { Member, MessageId, ModelChange, Topic, model_refusal, model_resume }

with scenarios

test "a repeat changes nothing, and each member, device and room has its own numbers" {
  with_server(() => {
    for connection in ["ann", "ann again", "bob"] { enter(connection) }
    posted = "POSTED tea 1 ann at three?\n"
    expect send("ann", "ONCE phone 1 POST tea at three?\n") == "OK 1\n{posted}"
    expect receive("bob") == posted and receive("ann again") == posted
    expect send("ann again", "ONCE phone 1 POST tea at three?\n") == "OK 1 again\n"
    expect send("ann again", "ONCE phone 01 POST tea other words\n") == "OK 1 again\n"
    expect receive("bob") == "" and receive("ann") == ""

    expect ask("ann", "ONCE laptop 1 POST tea at three?") == "OK 2\n"
    expect ask("bob", "ONCE phone 1 POST tea yes") == "OK 3\n"
    expect ask("ann", "ONCE phone 1 POST cake hi") == refused(:not_joined)
    expect ask("ann", "JOIN cake\nONCE phone 1 POST cake hi") == "OK 0\nOK 1\n"
    expect ask("ann", "POST tea at three?\nPOST tea at three?") == "OK 4\nOK 5\n"
    expect ask("ann", "LEAVE tea\nONCE phone 1 POST tea hi") == "OK\n{refused(:not_joined)}"
  })
}

fn move_the_time_twice() {
  enter("ann")
  expect ask("ann", "ONCE phone 1 POST tea at two") == "OK 1\n"
  expect ask("ann", "ONCE phone 2 EDIT tea 1 at three") == "OK 2\n"
  expect ask("ann", "ONCE phone 5 EDIT tea 1 at four") == "OK 3\n"
}

test "a late edit can't undo a newer one, and a number can't be put to another use" {
  with_server(() => {
    move_the_time_twice()
    expect ask("ann", "ONCE phone 2 EDIT tea 1 at three") == "OK 2 again\n"
    expect ask("ann", "ONCE phone 4 EDIT tea 1 at noon") == refused(:overtaken)
    for command in ["DELETE tea 1", "EDIT tea 9 x", "POST tea x"] {
      expect ask("ann", "ONCE phone 2 {command}") == refused(:number_reused)
    }

    expect visit("bob", "JOIN tea")
      == "OK 3\nPOSTED tea 1 ann at four\nEDITED tea 2 1 ann at four\nEDITED tea 3 1 ann at four\n"
  })
}

fn repeat_changes_to_deleted_message(connection: Str) {
  expect ask(connection, "ONCE phone 6 DELETE tea 1") == "OK 4 again\n"
  expect ask(connection, "ONCE phone 1 POST tea at two") == "OK 1 again\n"
  expect ask(connection, "ONCE phone 5 EDIT tea 1 at four") == "OK 3 again\n"
  expect ask(connection, "ONCE phone 7 DELETE tea 1") == refused(:deleted)
}

test "numbers outlast their message and restarts, but its texts don't, and a refusal uses none" {
  with_server(() => {
    move_the_time_twice()
    expect ask("ann", "ONCE phone 9 DELETE tea 7") == refused(:no_such_message)
    expect ask("ann", "ONCE phone 6 DELETE tea 1") == "OK 4\n"
    repeat_changes_to_deleted_message("ann")
    for how in [Stop.kill, Stop.sigterm] {
      restart(how)
      close("ann")
      sign_in("ann")
      expect send("ann", "JOIN tea\n")
        == "OK 4\nDELETED tea 1 1\nDELETED tea 2 1\nDELETED tea 3 1\nDELETED tea 4 1\n"
      repeat_changes_to_deleted_message("ann")
    }

    for text in ["at two", "at three", "at four"] { expect count_files_containing(text) == 0 }

    expect ask("ann", "ONCE phone 9 POST tea bye") == "OK 5\n"
  })
}

test "the limit on a line counts its ONCE too, and the highest number works" {
  with_server(() => {
    enter("ann")
    opening = "ONCE phone 1 POST tea "
    text = "x".repeat(4_096 - opening.size)
    expect send("ann", "{opening}{text}x\n") == refused(:too_long)
    expect send("ann", "{opening}{text}\n") == "OK 1\nPOSTED tea 1 ann {text}\n"
    expect ask("ann", "ONCE phone 72057594037927936 POST tea x") == "OK 2\n"
  })
}

test "a canceled number never makes a change, and one that has made a change can't be canceled" {
  with_server(() => {
    enter("ann")
    expect ask("ann", "CANCEL cake phone 3") == refused(:not_joined)
    expect send("ann", "CANCEL tea phone 3\n") == "OK canceled\n"
    restart(:kill)
    restart(:sigterm)
    close("ann")
    for member in ["ann", "bob"] { enter(member) }
    expect ask("ann", "CANCEL tea phone 1") == "OK canceled\n"
    for number in [3, 2] {
      expect ask("ann", "ONCE phone {number} POST tea oops") == refused(:overtaken)
    }

    expect ask("ann", "ONCE phone 4 POST tea hi") == "OK 1\n"
    expect send("ann", "CANCEL tea phone 4\n") == "OK made 1\n"
    expect send("bob", "CANCEL tea phone 9\n") == "POSTED tea 1 ann hi\nOK canceled\n"
    expect ask("ann", "ONCE phone 5 POST tea ho") == "OK 2\n"
    expect ask("ann", "CANCEL tea phone 8") == "OK canceled\n"
    expect ask("ann", "ONCE phone 5 POST tea ho") == "OK 2 again\n"
    expect visit("cy", "JOIN tea") == "OK 2\nPOSTED tea 1 ann hi\nPOSTED tea 2 ann ho\n"
  })
}

test "on a full disk, settled numbers are still answered, and a refusal settles none" {
  with_server(() => {
    enter("ann")
    expect ask("ann", "ONCE phone 1 POST tea a\nCANCEL tea laptop 2") == "OK 1\nOK canceled\n"
    set_disk_fault(:full)
    for _ in 0..2 {
      expect ask("ann", "ONCE phone 1 POST tea a") == "OK 1 again\n"
      expect ask("ann", "CANCEL tea phone 1") == "OK made 1\n"
      expect ask("ann", "CANCEL tea laptop 2") == "OK canceled\n"
      expect ask("ann", "ONCE laptop 2 POST tea b") == refused(:overtaken)
      expect ask("ann", "ONCE phone 2 POST tea b") == refused(:not_saved)
      expect ask("ann", "CANCEL tea phone 3") == refused(:not_saved)
    }

    set_disk_fault(:ok)
    wait(2s)
    expect ask("ann", "ONCE phone 2 POST tea b") == "OK 2\n"
  })
}

test "a restore takes numbers and cancels back" {
  with_server(() => {
    enter("ann")
    expect ask("ann", "POST tea first\nPOST tea second") == "OK 1\nOK 2\n"
    expect ask("ann", "ONCE phone 1 POST tea one") == "OK 3\n"
    send_sigterm()
    backup = back_up()

    start([])
    close("ann")
    enter("ann", last_id: 3)
    expect ask("ann", "ONCE phone 2 POST tea two\nCANCEL tea phone 3") == "OK 4\nOK canceled\n"
    send_sigterm()
    put_back(backup)

    start([])
    close("ann")
    enter("ann", last_id: 3)
    enter("bob", last_id: 3)
    expect ask("bob", "POST tea hello") == "OK 4\n"
    expect ask("ann", "ONCE phone 1 POST tea one") == "OK 3 again\n"
    expect ask("ann", "ONCE phone 2 POST tea two") == "OK 5\n"
    expect ask("ann", "ONCE phone 3 POST tea three") == "OK 6\n"
  })
}

test "a change that was lost with the log's end can be sent again, and the others are repeats" {
  posts = List.filled_by(3, index => "ONCE phone {index + 1} POST tea note {index + 1}").join("\n")
  with_server(() => {
    enter("ann")
    expect ask("ann", "{posts}\nCANCEL tea phone 9") == "OK 1\nOK 2\nOK 3\nOK canceled\n"
    kill()
    cut_log_at("note 2")
    start([])
    close("ann")
    enter("ann", last_id: 1)
    expect ask("ann", posts) == "OK 1 again\nOK 2\nOK 3\n"
    expect visit("bob", "JOIN tea") == "OK 3\n{note_lines(1, 3)}"
  })
}

test "a post, its repeat and its cancel that race all get the same story" {
  with_server(() => {
    for connection in ["ann", "ann old", "ann new"] { enter(connection) }
    replies = simulate(
      only: [],
      () => tasks.all(
        () => ask("ann", "ONCE phone 1 POST tea hi"),
        () => ask("ann old", "ONCE phone 1 POST tea hi"),
        () => ask("ann new", "CANCEL tea phone 1"),
      ),
    )

    posting = [replies.0, replies.1].sorted()
    if replies.2 == "OK canceled\n" {
      expect posting == [refused(:overtaken), refused(:overtaken)]
      expect visit("bob", "JOIN tea") == "OK 0\n"
    } else {
      expect replies.2 == "OK made 1\n" and posting == ["OK 1\n", "OK 1 again\n"]
      expect visit("bob", "JOIN tea") == "OK 1\nPOSTED tea 1 ann hi\n"
    }
  })
}

test "whatever fails, a resent post is made once, and a cancel that was confirmed holds" {
  set_time_limit(120s)
  with_server(() => {
    enter("ann")
    heard = simulate(() => send("ann", "ONCE phone 1 POST tea one\nCANCEL tea laptop 1\n"))

    wait(10s)
    restart(:power_loss)
    was_kept = visit("bob", "JOIN tea") != "OK 0\n"
    expect was_kept or not heard.contains("1")
    close("ann")
    enter("ann", last_id: if was_kept { 1 } else { 0 })
    expect ask("ann", "ONCE phone 1 POST tea one")
      == if was_kept { "OK 1 again\n" } else { "OK 1\n" }
    expect visit("bob", "JOIN tea") == "OK 1\nPOSTED tea 1 ann one\n"
    if heard.contains("OK canceled") {
      expect ask("ann", "ONCE laptop 1 POST tea two") == refused(:overtaken)
    }
  })
}

test "a repeat isn't confirmed while its change can't be synced" {
  repeat = each("ONCE phone 1 POST tea one", "CANCEL tea phone 1")
  with_server(() => {
    enter("ann")
    set_disk_fault(:error)
    expect write_bytes("ann", "ONCE phone 1 POST tea one\n", 40s).bytes() == "BYE storage\n"
    expect send("ann again", "HELLO {token("ann")}\nJOIN tea\n{repeat}\n") == "BYE storage\n"
  })
}

test "no device or number reaches another member, or the server's own log" {
  with_server(() => {
    since = checkpoint()
    for member in ["ann", "bob"] { enter(member) }
    for command in ["POST tea hi", "EDIT tea 1 ho"] {
      _ = send("ann", "ONCE pixel 777001 {command}\nCANCEL tea pixel 777002\n")
    }

    expect receive("bob") == "POSTED tea 1 ann hi\n"
    expect ask("bob", "CANCEL tea pixel 777001") == "OK canceled\n"
    expect ask("bob", "ONCE pixel 777001 POST tea hi") == refused(:overtaken)
    expect not since.was_logged("pixel") and not since.was_logged("77700")
  })
}

fn repeat_numbered_reply() {
  expect ask("ann", "ONCE phone 2 REPLY tea 1 or four") == "OK 2 again\n"
  for command in ["REPLY tea 2 x", "POST tea x", "EDIT tea 1 x"] {
    expect ask("ann", "ONCE phone 2 {command}") == refused(:number_reused)
  }
}

test "a numbered reply is made once, even after restarts and its message's deletion" {
  with_server(() => {
    enter("ann")
    expect ask("ann", "ONCE phone 1 POST tea at three?") == "OK 1\n"
    expect send("ann", "ONCE phone 2 REPLY tea 1 or four\n")
      == "OK 2\nPOSTED tea 2 ann [re 1 ann: at three?] or four\n"
    repeat_numbered_reply()
    for how in [Stop.kill, Stop.sigterm] {
      restart(how)
      close("ann")
      enter("ann", last_id: 2)
      repeat_numbered_reply()
    }

    expect ask("ann", "DELETE tea 1") == "OK 3\n"
    repeat_numbered_reply()
  })
}

// ## Against a plain model

type Device = phone | laptop
type SmallNumber = Int where 1 <= it <= 4
type Request = post | reply(MessageId) | rewrite(MessageId) | delete(MessageId) | cancel

// Most steps are from one sender, so that their numbers often meet.
type Origin = usual | other(Member, Device, Topic)

data Attempt { origin: Origin, number: SmallNumber, request: Request }

// How many later attempts a resend passes over.
type Age = Int where 0 <= it <= 5

type Move = attempt(Attempt) | resend(age: Age) | restart(Stop) | back_up | restore
type Moves = List<Move> where it.size <= 16

fn Attempt.sender(self) -> (Member, Device, Topic) {
  :other(member, device, topic) = @origin else return (:ann, :phone, :tea)
  (member, device, topic)
}

fn Attempt.line(self, text: Str) -> Text {
  (_, device, topic) = @sender()
  label = "{device.name} {@number}"
  match @request {
    :post => "ONCE {label} POST {topic.name} {text}"
    :reply(id) => "ONCE {label} REPLY {topic.name} {id} {text}"
    :rewrite(id) => "ONCE {label} EDIT {topic.name} {id} {text}"
    :delete(id) => "ONCE {label} DELETE {topic.name} {id}"
    :cancel => "CANCEL {topic.name} {label}"
  }
}

// The model keeps every attempt that made a change, with its id, and every cancel, and searches
// them.
data NumberModel {
  rooms: List<List<ModelChange>> = [[], []],
  made: List<(Attempt, Int)> = [],
  canceled: List<Attempt> = [],
}

fn NumberModel.reply(edit self, attempt: Attempt, text: Text) -> Text {
  made = @made.filter(((earlier, _)) => earlier.sender() == attempt.sender())
  if made.first_where(((earlier, _)) => earlier.number == attempt.number) is some((first, id)) {
    if attempt.request is :cancel { return "OK made {id}\n" }
    return if first.request == attempt.request {
      "OK {id} again\n"
    } else {
      refused(:number_reused)
    }
  }

  if attempt.request is :cancel {
    @canceled.push(attempt)
    return "OK canceled\n"
  }

  if made.any(((earlier, _)) => earlier.number > attempt.number)
      or @canceled.any(
        earlier => earlier.sender() == attempt.sender() and earlier.number >= attempt.number
      ) {
    return refused(:overtaken)
  }

  (author, _, topic) = attempt.sender()
  edit room = @rooms[Int(topic)]
  change = match attempt.request {
    :post | :cancel => ModelChange { message_id: room.size + 1, author, text }
    :reply(id) => ModelChange { message_id: room.size + 1, author, text, answers: id }
    :rewrite(id) => ModelChange { message_id: id, author, text }
    :delete(id) => ModelChange { message_id: id, author, text: none }
  }

  if attempt.request is not :post and model_refusal(room, change) is some(reason) {
    return refused(reason)
  }

  room.push(change)
  @made.push((attempt, room.size))
  "OK {room.size}\n"
}

fn check_attempt(edit model: NumberModel, attempt: Attempt, text: Text) {
  (member, _, topic) = attempt.sender()
  last_id = model.rooms[Int(topic)].size
  expect visit(member.name, "JOIN {topic.name}\n{attempt.line(text)}\nLEAVE {topic.name}")
    == "OK {last_id}\n{model.reply(attempt, text)}OK\n"
}

test "numbered changes and cancels agree with a plain model, through restarts and restores" (
  moves: Moves,
) {
  set_time_limit(120s)
  with_server(() => {
    var model = NumberModel {}
    var sent: List<Attempt> = [Attempt { origin: :usual, number: 1, request: :post }]
    check_attempt(edit model, sent[0], "first")
    var backup = (back_up(), model)
    for index, move in moves {
      match move {
        :attempt(attempt) => {
          check_attempt(edit model, attempt, "text {index}")
          sent.push(attempt)
        }
        :resend(age) => check_attempt(edit model, sent[max(sent.size - 1 - age, 0)], "text {index}")
        :restart(how) => restart(how)
        :back_up => backup = (back_up(), model)
        :restore => {
          send_sigterm()
          put_back(backup.0)
          model = copy backup.1
          start([])
        }
      }
    }

    // Everything arrives once more, after a replay of the log and then of a checkpoint.
    restart(:power_loss)
    restart(:sigterm)
    for attempt in sent { check_attempt(edit model, attempt, "late") }

    for topic in Topic.all {
      expect visit("bob", "JOIN {topic.name}")
        == model_resume(topic.name, model.rooms[Int(topic)], 0)
    }
  })
}
