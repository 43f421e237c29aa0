// Marks tell a client when the history has gone back, after a restore or a lost log end.
import tasks
import server/scenarios { kill, send_sigterm, set_disk_fault, start, wait }
import ./helpers {
  Backup, Stop, ask_mark, back_up, cut_log_at, enter, note_lines, post_notes, put_back, refused,
  restart, send, sign_in, start_on_full_disk, stop, token, visit, with_server,
}
import ./room_model { Topic }

with scenarios

fn is_told_to_start_over(arguments: Str) -> Bool {
  reply = visit("bob", "JOIN {arguments}")
  reply.starts_with("ERR history_changed ") and reply.lines().size == 1
}

test "a start has one mark, on every connection, and the next start has another" {
  how = each(Stop.all)
  with_server(() => {
    mark = ask_mark()
    expect visit("ann", "MARK\nMARK\nMARK now")
      == "OK {mark}\nOK {mark}\n{refused(:extra_argument)}"
    restart(how)
    expect ask_mark() != mark
  })
}

test "a mark that's saved is still given when the disk fills" {
  with_server(() => {
    set_disk_fault(:full)
    expect visit("ann", "JOIN tea\nPOST tea one") == "OK 0\n{refused(:not_saved)}"
    _ = ask_mark()
  })
}

test "a mark that can't be saved is refused until it can, and reading goes on" {
  with_server(() => {
    post_notes(1, 2)
    send_sigterm()
    set_disk_fault(:full)
    start([])
    sign_in("cy")
    expect send("cy", "MARK\nJOIN tea\n") == "{refused(:not_saved)}OK 2\n{note_lines(1, 2)}"
    expect send("cy", "POST tea lost\nMARK\n") == refused(:not_saved).repeat(2)

    set_disk_fault(:ok)
    wait(2s)
    expect send("cy", "MARK\n") == "OK {ask_mark()}\n"
  })
}

test "after a restore, a client that saw lost changes is told to start over, and no other is" {
  with_server(() => {
    _ = visit("ann", "JOIN tea\nPOST tea one\nPOST tea two")
    a = ask_mark()
    send_sigterm()
    backup = back_up()

    start([])
    _ = visit("ann", "JOIN tea\nPOST tea three\nPOST tea four")
    b = ask_mark()
    send_sigterm()
    put_back(backup)

    start([])
    c = ask_mark()
    expect a != b and b != c and c != a
    expect is_told_to_start_over("tea 4 {b}")
    _ = visit("ann", "JOIN tea\nPOST tea meeting moved\nDELETE tea 1\nPOST tea bye")
    expect visit("bob", "JOIN tea 4 {b}\nPOST tea hi")
      == visit("bob", "JOIN tea 4 {b}") + refused(:not_joined)

    older = "DELETED tea 1 1\nPOSTED tea 2 ann two\n"
    newer = "POSTED tea 3 ann meeting moved\nDELETED tea 4 1\nPOSTED tea 5 ann bye\n"
    expect visit("bob", "JOIN tea") == "OK 5\n{older}{newer}"
    expect visit("bob", "JOIN tea 2 {a}") == "OK 5\n{newer}"
    expect visit("bob", "JOIN tea 0 {b}") == "OK 5\n{older}{newer}"
    expect visit("bob", "JOIN tea 5 {c}") == "OK 5\n"
    for place in ["tea 4 {b}", "tea 3 {a}", "tea 2 {b}", "tea 6 {c}", "cake 1 {a}"] {
      expect is_told_to_start_over(place)
    }

    expect visit("bob", "JOIN tea 4") == "OK 5\nPOSTED tea 5 ann bye\n"
    expect visit("bob", "JOIN tea 6") == refused(:unknown_id)
  })
}

test "after a crash that lost the log's end, a client that saw the end is told to start over" {
  with_server(() => {
    d = ask_mark()
    post_notes(1, 20)
    kill()
    cut_log_at("note 11")
    start([])
    post_notes(11, 25)
    expect visit("bob", "JOIN tea 10 {d}") == "OK 25\n{note_lines(11, 25)}"
    expect is_told_to_start_over("tea 11 {d}") and is_told_to_start_over("tea 20 {d}")
  })
}

test "a mark outlasts fifty starts, even if its own changed nothing and was killed" {
  with_server(() => {
    post_notes(1, 2)
    restart(:sigterm)
    f = ask_mark()
    kill()
    for id in 3..=52 {
      start([])
      post_notes(id, id)
      stop(if id % 2 == 0 { :sigterm } else { :kill })
    }

    start([])
    expect visit("bob", "JOIN tea 2 {f}") == "OK 52\n{note_lines(3, 52)}"
    expect is_told_to_start_over("tea 3 {f}")
  })
}

test "a mark that no start gave is refused, and the client is told what to do" {
  with_server(() => {
    post_notes(1, 1)
    expect visit("bob", "JOIN tea 1 0123456789abcdef")
      == "ERR history_changed the history has changed, so drop your copy of the room and join from 0\n"
    expect visit("bob", "JOIN tea 0 0123456789abcdef") == "OK 1\n{note_lines(1, 1)}"
    expect visit("bob", "JOIN tea 1 abc") == refused(:bad_mark)
    expect visit("bob", "JOIN tea 1\nJOIN tea 1 0123456789abcdef")
      == "OK 1\n{refused(:already_joined)}"
  })
}

test "a start that couldn't save its mark at first never passes for the one before it" {
  with_server(() => {
    post_notes(1, 1)
    (mark, backup) = (ask_mark(), back_up())
    post_notes(2, 2)
    send_sigterm()
    put_back(backup)

    start_on_full_disk()
    post_notes(2, 2)
    own = ask_mark()
    restart(each(Stop.all))
    expect is_told_to_start_over("tea 2 {mark}")
    expect visit("bob", "JOIN tea 2 {own}") == "OK 2\n"
  })
}

test "members who post and ask for an unsaved mark at once all get one that covers their posts" {
  with_server(() => {
    send_sigterm()
    start_on_full_disk()
    members: List<Text> = ["ann", "bob", "cy"]
    for member in members { enter(member) }
    replies = simulate(
      only: [],
      () => tasks.map(
        members,
        member => send(
          member,
          if member == "ann" { "POST tea hi\nMARK\n" } else { "MARK\nPOST tea hi\n" },
        ),
      ),
    )

    mark = ask_mark()
    for reply in replies { expect reply.contains("OK {mark}\n") }

    restart(:power_loss)
    sign_in("cy again")
    expect send("cy again", "JOIN tea 3 {mark}\n") == "OK 3\n"
  })
}

test "whatever fails as the server starts, a mark that anyone heard of still works" {
  set_time_limit(120s)
  with_server(() => {
    post_notes(1, 1)
    earlier = ask_mark()
    send_sigterm()
    heard = simulate(() => {
      start([])
      send("cy", "HELLO {token("cy")}\nMARK\n")
    })

    wait(10s)
    restart(:power_loss)
    expect visit("bob", "JOIN tea 1 {earlier}") == "OK 1\n"
    if heard.strip_prefix("OK cy\nOK ") is some(rest) and rest.cut('\n') is (mark, some(_)) {
      expect visit("bob", "JOIN tea 1 {mark}") == "OK 1\n"
    }
  })
}

// ## Against a plain model

// The text of each room's posts, now and as each earlier start left them. Starts are counted from
// 0, and `start` is the last one that ran on this data.
data ModelData {
  start: Int = 0,
  rooms: List<List<Text>> = [[], []],
  left_by: Map<Int, List<List<Text>>> = Map(),
}

// What a client holds that read everything until a start ended.
data Witness { mark: Text, rooms: List<List<Text>> }

// How many later backups a restore passes over.
type Age = Int where 0 <= it <= 5

type Turn =
  | post(Topic)
  | copy_while_running  // Restoring this is like losing the log's end.
  | restart(Stop)
  | restart_on_full_disk
  | restore(Stop, age: Age)

type Turns = List<Turn> where it.size <= 12

test "whatever is restored, a mark lets in just the clients whose copy is still right" (
  turns: Turns,
) {
  set_time_limit(120s)
  with_server(() => {
    var model = ModelData {}, witnesses = List<Witness>(), backups = List<(Backup, ModelData)>()
    for index, turn in turns {
      if turn is :post(topic) {
        _ = visit("ann", "JOIN {topic.name}\nPOST {topic.name} text {index}")
        model.rooms[Int(topic)].push("text {index}")
        continue
      }

      mark = ask_mark()
      if turn is :restart(how) | :restore(how, _) { stop(how) }
      if turn is :restart_on_full_disk { send_sigterm() }
      backups.push((back_up(), model))
      if turn is :copy_while_running { continue }

      witnesses.push(Witness { mark, rooms: model.rooms })
      if turn is :restore(_, age) {
        (backup, restored) = backups[max(backups.size - 2 - age, 0)]
        put_back(backup)
        model = copy restored
      }

      model.left_by[model.start] = model.rooms
      model.start = witnesses.size
      if turn is :restart_on_full_disk { start_on_full_disk() } else { start([]) }
    }

    witnesses.push(Witness { mark: ask_mark(), rooms: model.rooms })
    model.left_by[model.start] = model.rooms
    expect Set.of(witnesses.map(witness => witness.mark)).size == witnesses.size
    for number, witness in witnesses {
      for topic in Topic.all {
        check_resumes(topic, witness, model, model.left_by.get(number))
      }
    }
  })
}

// Resumes from each id. `left` is what the witness's start left, if the data descends from it.
fn check_resumes(topic: Topic, witness: Witness, model: ModelData, left: List<List<Text>>?) {
  (held, posts) = (witness.rooms[Int(topic)], model.rooms[Int(topic)])
  reached = left.map(rooms => rooms[Int(topic)].size) else 0
  for seen in 0..=max(held.size, posts.size) + 1 {
    reply = visit("bob", "JOIN {topic.name} {seen} {witness.mark}")
    if reply.starts_with("OK ") {
      // Whatever the rule says, a client that's let in has missed nothing.
      expect seen <= min(held.size, posts.size) and held[..seen] == posts[..seen]
    }

    if seen <= reached {
      expect reply == visit("bob", "JOIN {topic.name} {seen}")
        and reply.starts_with("OK {posts.size}\n")
    } else {
      expect reply.starts_with("ERR history_changed ")
    }
  }
}
