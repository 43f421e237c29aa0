// REPLY, and the quote that it shows.
import tasks
import server/scenarios { count_files_containing, set_disk_fault, start, wait }
import ./helpers {
  Stop, ask, enter, receive, refused, restart, send, sign_in, token, visit, with_server,
}

with scenarios

const bobs_yes = "POSTED tea 2 bob [re 1 ann: at three?] yes\n"

// Both have read everything when this returns.
fn ask_and_answer() {
  for member in ["ann", "bob"] { enter(member) }
  expect ask("ann", "POST tea at three?") == "OK 1\n"
  _ = receive("bob")
  expect send("bob", "REPLY tea 1 yes\n") == "OK 2\n{bobs_yes}"
  expect receive("ann") == bobs_yes
}

test "a reply names the message that it answers, live and after restarts" {
  with_server(() => {
    ask_and_answer()
    good = "POSTED tea 3 ann [re 2 bob: yes] good\n"
    cake = "POSTED tea 4 ann [re 1 ann: at three?] bring cake\n"
    expect send("ann", "REPLY tea 2 good\n") == "OK 3\n{good}"
    expect send("ann", "REPLY tea 01 bring cake\n") == "OK 4\n{cake}"
    for how in [Stop.kill, Stop.sigterm] {
      restart(how)
      expect visit("cy", "JOIN tea 1") == "OK 4\n{bobs_yes}{good}{cake}"
    }
  })
}

test "a quote is cut at 40 characters, and nothing in it is escaped" {
  with_server(() => {
    for member in ["ann", "bob"] { enter(member) }
    forty = "é".repeat(40)
    _ = send("ann", "POST tea {forty}\nPOST tea {forty}é\nPOST tea [re 9 cy: hi] a]b\n")
    _ = receive("bob")
    expect send("bob", "REPLY tea 1 x\n") == "OK 4\nPOSTED tea 4 bob [re 1 ann: {forty}] x\n"
    expect send("bob", "REPLY tea 2 x\n") == "OK 5\nPOSTED tea 5 bob [re 2 ann: {forty}...] x\n"
    expect send("bob", "REPLY tea 3 x\n")
      == "OK 6\nPOSTED tea 6 bob [re 3 ann: [re 9 cy: hi] a]b] x\n"
  })
}

test "a reply is its author's to edit and delete, and a refused one takes no id" {
  with_server(() => {
    ask_and_answer()
    expect ask("ann", "EDIT tea 2 no") == refused(:not_author)
    edited = "EDITED tea 3 2 bob [re 1 ann: at three?] maybe\n"
    expect send("bob", "EDIT tea 2 maybe\n") == "OK 3\n{edited}"
    expect visit("cy", "JOIN tea 1")
      == "OK 3\nPOSTED tea 2 bob [re 1 ann: at three?] maybe\n{edited}"
    expect send("bob", "DELETE tea 2\n") == "OK 4\nDELETED tea 4 2\n"
    expect visit("cy", "JOIN tea")
      == "OK 4\nPOSTED tea 1 ann at three?\nDELETED tea 2 2\nDELETED tea 3 2\nDELETED tea 4 2\n"

    for id in [0, 3, 5] {
      expect ask("ann", "REPLY tea {id} x") == refused(:no_such_message)
    }

    expect ask("ann", "REPLY tea 2 x") == refused(:deleted)
    expect ask("ann", "REPLY cake 1 x") == refused(:not_joined)
    expect ask("ann", "REPLY") == refused(:missing_room)
    expect ask("ann", "REPLY tea") == refused(:missing_id)
    expect ask("ann", "REPLY tea yes") == refused(:bad_id)
    expect ask("ann", "REPLY tea 1") == refused(:missing_text)
    expect ask("ann", "POST tea hi") == "OK 5\n"
  })
}

test "the bracket doesn't count toward the limit on a line, and a reply's words are never cut" {
  with_server(() => {
    for member in ["ann", "bob"] { enter(member) }
    expect ask("ann", "POST tea at three?") == "OK 1\n"
    words = "x".repeat(4_084)
    expect ask("bob", "REPLY tea 1 {words}x") == refused(:too_long)
    expect ask("bob", "REPLY tea 1 {words}") == "OK 2\n"
    expect receive("ann") == "POSTED tea 2 bob [re 1 ann: at three?] {words}\n"
  })
}

test "a line has all of two names of 255 bytes, a full quote and the longest reply" {
  (asker, answerer, words) = ("a".repeat(255), "b".repeat(255), "x".repeat(4_086))
  with_server(() => {
    start(["TOKENS={asker}:{token(asker)},{answerer}:{token(answerer)}"])
    for member in [asker, answerer] {
      sign_in(member)
      expect ask(member, "JOIN t") == "OK 0\n"
    }

    expect ask(asker, "POST t {"🍵".repeat(41)}") == "OK 1\n"
    _ = receive(answerer)
    line = "POSTED t 2 {answerer} [re 1 {asker}: {"🍵".repeat(40)}...] {words}\n"
    expect send(answerer, "REPLY t 1 {words}\n") == "OK 2\n{line}"
    expect receive(asker) == line and line.size == 4_782
  })
}

test "a full disk refuses a reply, which can be sent again" {
  with_server(() => {
    ask_and_answer()
    set_disk_fault(:full)
    expect send("ann", "REPLY tea 2 good\n") == refused(:not_saved)
    set_disk_fault(:ok)
    wait(2s)
    expect send("ann", "REPLY tea 2 good\n") == "OK 3\nPOSTED tea 3 ann [re 2 bob: yes] good\n"
  })
}

test "no quote shows or keeps text that was edited away or deleted" {
  (command, change, shown) = each(
    ("EDIT tea 1 at four?", "EDITED tea 3 1 ann at four?", "[re 1 ann: at four?]"),
    ("DELETE tea 1", "DELETED tea 3 1", "[re 1 deleted]"),
  )
  with_server(() => {
    ask_and_answer()
    expect ask("ann", command) == "OK 3\n"
    expect receive("bob") == "{change}\n"
    edited = "EDITED tea 4 2 bob {shown} no\n"
    expect send("bob", "EDIT tea 2 no\n") == "OK 4\n{edited}"

    history = "OK 4\nPOSTED tea 2 bob {shown} no\n{change}\n{edited}"
    expect visit("cy", "JOIN tea 1") == history
    for how in [Stop.kill, Stop.sigterm] {
      restart(how)
      expect visit("cy", "JOIN tea 1") == history
      expect count_files_containing("at three") == 0
    }
  })
}

test "a reply that races its message's deletion is refused, or loses its quote" {
  with_server(() => {
    for member in ["ann", "bob"] { enter(member) }
    _ = send("ann", "POST tea oops\n")
    (_, reply) = simulate(
      only: [],
      () => tasks.all(() => ask("ann", "DELETE tea 1"), () => ask("bob", "REPLY tea 1 what")),
    )

    history = visit("cy", "JOIN tea")
    if reply == "OK 2\n" {
      expect history
        == "OK 3\nDELETED tea 1 1\nPOSTED tea 2 bob [re 1 deleted] what\nDELETED tea 3 1\n"
    } else {
      expect reply == refused(:deleted) and history == "OK 2\nDELETED tea 1 1\nDELETED tea 2 1\n"
    }
  })
}
