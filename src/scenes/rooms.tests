// Joining, posting, editing, deleting and resuming, while the server runs.
import tasks
import server/scenarios { checkpoint }
import ./helpers { Stop, ask, enter, receive, refused, restart, send, sign_in, visit, with_server }
import ./room_model { Member, MessageId, ModelChange, Topic, model_refusal, model_resume }

with scenarios

test "a post reaches everyone in its room until they leave, and nobody else" {
  with_server(() => {
    enter("ann")
    enter("bob")
    sign_in("cy")
    expect send("cy", "JOIN chess\nPOST chess e4\n") == "OK 0\nOK 1\nPOSTED chess 1 cy e4\n"
    expect send("ann", "POST tea hi all\n") == "OK 1\nPOSTED tea 1 ann hi all\n"
    expect send("bob", "LEAVE tea\n") == "POSTED tea 1 ann hi all\nOK\n"
    expect send("ann", "POST tea bye\n") == "OK 2\nPOSTED tea 2 ann bye\n"
    expect receive("bob") == "" and receive("cy") == ""
  })
}

test "LEAVE drops the lines that are still owed, even for one's own post, and a resume brings them" {
  with_server(() => {
    for member in ["ann", "bob"] { enter(member) }
    expect send("ann", "POST tea bye\nLEAVE tea\n") == "OK 1\nOK\n"
    expect receive("ann") == ""
    expect receive("bob") == "POSTED tea 1 ann bye\n"
    expect send("ann", "JOIN tea 0\n") == "OK 1\nPOSTED tea 1 ann bye\n"
  })
}

test "a client resumes each room from its own id, and that's logged" {
  with_server(() => {
    since = checkpoint()
    enter("ann")
    _ = send("ann", "JOIN chess\nPOST tea one\nPOST tea two\nPOST chess e4\n")
    sign_in("bob")
    expect send("bob", "JOIN tea 1\n") == "OK 2\nPOSTED tea 2 ann two\n"
    expect send("bob", "JOIN chess 1\n") == "OK 1\n"
    expect since.was_logged(`joined room="tea" member="ann"`)
    expect since.was_logged(`resumed room="tea" after=1 member="bob"`)
  })
}

test "a command in the wrong room or state is refused, and changes nothing" {
  with_server(() => {
    enter("ann")
    expect send("ann", "POST chess e4\n") == refused(:not_joined)
    expect send("ann", "LEAVE chess\n") == refused(:not_joined)
    expect send("ann", "JOIN tea\n") == refused(:already_joined)
    expect send("ann", "JOIN chess 1\n") == refused(:unknown_id)
    expect send("ann", "POST tea {"x".repeat(4_088)}\n") == refused(:too_long)
    expect send("ann", "JOIN chess\n") == "OK 0\n"
  })
}

test "a connection may be in 256 rooms" {
  with_server(() => {
    sign_in("ann")
    joins = List.filled_by(257, index => "JOIN room-{index}\n").join("")
    expect send("ann", joins) == "OK 0\n".repeat(256) + refused(:too_many_rooms)
  })
}

test "the limit on rooms comes before a mark's check, and only a room that's joined counts" {
  with_server(() => {
    sign_in("ann")
    joins = List.filled_by(256, index => "JOIN r{index + 1}").join("\n")
    expect ask("ann", joins) == "OK 0\n".repeat(256)
    expect ask("ann", "JOIN tea 1 0123456789abcdef") == refused(:too_many_rooms)
    expect ask("ann", "LEAVE r1") == "OK\n"
    expect ask("ann", "JOIN tea 1 0123456789abcdef") == refused(:history_changed)
    expect ask("ann", "JOIN tea") == "OK 0\n"
    expect ask("ann", "JOIN r1") == refused(:too_many_rooms)
  })
}

test "members who post at once get different ids, and all see the same order" {
  with_server(() => {
    members: List<Text> = ["ann", "bob", "cy"]
    for member in members { enter(member) }
    first_parts =
      simulate(only: [], () => tasks.map(members, member => send(member, "POST tea hi\n")))

    var views = List<List<Text>>()
    for index, member in members {
      received = first_parts[index] + receive(member)
      reply = received.lines().first_where(line => line.starts_with("OK ")) else panic("no reply")
      expect received.contains("POSTED tea {reply.trim_prefix("OK ")} {member} hi\n")
      views.push(received.lines().filter(line => line != reply).map(line => "{line}"))
    }

    expect views[0].map(line => "{line.first_bytes(12)}")
      == ["POSTED tea 1", "POSTED tea 2", "POSTED tea 3"]
    expect views[1] == views[0] and views[2] == views[0]
  })
}

// ## Edits and deletions

test "edits and deletions arrive live, and only the author's devices can make them" {
  with_server(() => {
    for connection in ["ann", "ann phone", "bob"] { enter(connection) }
    _ = send("ann", "POST tea helo\n")
    expect receive("bob") == "POSTED tea 1 ann helo\n"
    expect send("bob", "EDIT tea 1 mine\nDELETE tea 1\n") == refused(:not_author).repeat(2)

    _ = receive("ann phone")
    expect send("ann phone", "EDIT tea 1 hello\n") == "OK 2\nEDITED tea 2 1 ann hello\n"
    expect receive("bob") == "EDITED tea 2 1 ann hello\n"
    expect send("ann phone", "DELETE tea 1\n") == "OK 3\nDELETED tea 3 1\n"
    expect receive("bob") == "DELETED tea 3 1\n"
    expect send("ann phone", "EDIT tea 1 back\n") == refused(:deleted)
    expect send("ann phone", "EDIT tea 2 what\n") == refused(:no_such_message)
  })
}

test "a space is a text, and an edit that changes nothing takes an id, but a refused text doesn't" {
  with_server(() => {
    enter("ann")
    expect send("ann", "POST tea  \n") == "OK 1\nPOSTED tea 1 ann  \n"
    expect send("ann", "EDIT tea 1  \n") == "OK 2\nEDITED tea 2 1 ann  \n"
    expect send("ann", "POST tea a\u{2029}b\n")
      == "ERR control_char a line can't have control characters other than tab\n"
    expect ask("ann", "POST tea hi") == "OK 3\n"
  })
}

test "a resume has what's new, and what happened to older messages, but no old text" {
  with_server(() => {
    enter("ann")
    _ = send("ann", "POST tea one\nPOST tea two\nPOST tea three\nEDIT tea 3 THREE\n")
    _ = send("ann", "EDIT tea 1 ONE\nDELETE tea 2\n")
    _ = send("ann", "POST tea draft\nPOST tea secret\nEDIT tea 7 final\nDELETE tea 8\n")

    sign_in("bob")
    expect send("bob", "JOIN tea 4\n") == """
      OK 10
      EDITED tea 5 1 ann ONE
      DELETED tea 6 2
      POSTED tea 7 ann final
      DELETED tea 8 8
      EDITED tea 9 7 ann final
      DELETED tea 10 8

      """
  })
}

test "an edit that races a deletion never brings the message back" {
  with_server(() => {
    for connection in ["ann", "ann phone"] { enter(connection) }
    _ = send("ann", "POST tea oops\n")
    _ = simulate(
      only: [],
      () => tasks.all(
        () => send("ann", "DELETE tea 1\n"),
        () => send("ann phone", "EDIT tea 1 fixed\n"),
      ),
    )

    sign_in("bob")
    history = send("bob", "JOIN tea\n")
    tombstones = "DELETED tea 1 1\nDELETED tea 2 1\n"
    expect history == "OK 2\n{tombstones}" or history == "OK 3\n{tombstones}DELETED tea 3 1\n"
  })
}

// ## Against a plain model

type Step =
  | post(Topic, Member)
  | reply(Topic, Member, MessageId)
  | rewrite(Topic, Member, MessageId)
  | delete(Topic, Member, MessageId)
  | restart(Stop)

type Steps = List<Step> where it.size <= 12

// Each room starts with a message from each member, under ids that the other room gives the other.
const first_steps: List<Step> = [
  :post(:tea, :ann),
  :post(:chess, :bob),
  :post(:tea, :bob),
  :post(:chess, :ann),
]

test "replies, and resumes from every id of each room, agree with a plain model" (steps: Steps) {
  with_server(() => {
    var models = Topic.all.map(_ => List<ModelChange>())
    for index, step in first_steps + steps {
      text = "text {index} {"é".repeat(32 + index % 3)}"  // Some fit in a quote, and some don't.
      (topic, command, change) = match step {
        :post(room, author) => {
          message_id = models[Int(room)].size + 1
          (room, "POST {room.name} {text}", ModelChange { message_id, author, text })
        }
        :reply(room, author, id) => {
          message_id = models[Int(room)].size + 1
          reply = ModelChange { message_id, author, text, answers: id }
          (room, "REPLY {room.name} {id} {text}", reply)
        }
        :rewrite(room, author, id) =>
          (room, "EDIT {room.name} {id} {text}", ModelChange { message_id: id, author, text })
        :delete(room, author, id) =>
          (room, "DELETE {room.name} {id}", ModelChange { message_id: id, author, text: none })
        :restart(how) => {
          restart(how)
          continue
        }
      }

      edit model = models[Int(topic)]
      received = visit(change.author.name, "JOIN {topic.name}\n{command}\nLEAVE {topic.name}")
      if step is not :post(_, _) and model_refusal(model, change) is some(reason) {
        expect received == "OK {model.size}\n{refused(reason)}OK\n"
      } else {
        expect received == "OK {model.size}\nOK {model.size + 1}\nOK\n"
        model.push(change)
      }
    }

    sign_in("cy")
    for topic in Topic.all {
      model = models[Int(topic)]
      for seen in 0..=model.size {
        expect send("cy", "JOIN {topic.name} {seen}\n") == model_resume(topic.name, model, seen)
        expect send("cy", "LEAVE {topic.name}\n") == "OK\n"
      }
    }
  })
}
