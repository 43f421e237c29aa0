# Resumable chat rooms

A line-based TCP chat server for a club or a small company. Rooms keep their history, with edits and
deletions, across restarts. A client that reconnects names the last id that it saw in each room, and
gets exactly what it missed.

## Running it

    stet build
    TOKENS=ann:ann-0123456789abcdef,bob:bob-0123456789abcdef tmp/main --listen 127.0.0.1:7000 --data data

`TOKENS` lists the members, as `name:token`. Make real tokens at random, as with
`openssl rand -hex 16`. To change the list, restart the server, which SIGTERM stops cleanly. There's
no TLS, so put it behind a tunnel or a TLS proxy on a network that you don't trust. The log goes to
standard error, and records sign-ins, joins, resumes and refused lines, but no token or message.

Connect with `nc 127.0.0.1 7000`. The lines that you type are marked with `>` here:

    > HELLO ann-0123456789abcdef
    OK ann
    > JOIN tea
    OK 0
    > POST tea at three?
    OK 1
    POSTED tea 1 ann at three?
    > POST tea wrong room
    OK 2
    POSTED tea 2 ann wrong room
    > EDIT tea 1 at four?
    OK 3
    EDITED tea 3 1 ann at four?
    > DELETE tea 2
    OK 4
    DELETED tea 4 2

If Bob lost his connection after id 1, he resumes like this:

    > HELLO bob-0123456789abcdef
    OK bob
    > JOIN tea 1
    OK 4
    DELETED tea 2 2
    EDITED tea 3 1 ann at four?
    DELETED tea 4 2

## The protocol

A line is UTF-8, has at most 4,096 bytes, and ends with LF or CR LF. One space comes before each
argument, and a text is the rest of the line. A room's name is 1 to 64 of `a-z`, `0-9`, `-` and `_`.

| Command | Reply | What it does |
|-|-|-|
| `HELLO token` | `OK name` | Signs in. It has to come first |
| `JOIN room [id]` | `OK last-id` | Sends the changes after `id`, or all of them, and then each new one |
| `LEAVE room` | `OK` | Stops the room's changes |
| `POST room text` | `OK id` | Posts to a room that you've joined |
| `EDIT room message-id text` | `OK id` | Replaces the text of your message |
| `DELETE room message-id` | `OK id` | Deletes your message for good |
| `PING` | `OK` | Shows that the connection works |

Each line gets one reply, in order. A refused line gets `ERR code explanation`, and changes nothing.
src/refusal.stet lists the codes. These lines can come between replies:

| Line | Meaning |
|-|-|
| `POSTED room id author text` | A new message, whose message id is `id` |
| `EDITED room id message-id author text` | A message has new text |
| `DELETED room id message-id` | A tombstone |
| `BYE shutdown`, `BYE storage` | The server is stopping, or its disk is failing. Reconnect later |

Every post, edit and deletion takes its room's next id, so a client sees 1, 2, 3 and so on with no
gaps, its own changes included. A line shows its message as it is when the line is sent. So a post
that has since been edited comes with its latest text, and any change to a message that has since
been deleted comes as a tombstone.

**To resume,** keep the `id` of the last whole `POSTED`, `EDITED` or `DELETED` line from each room, and
pass it to `JOIN`. Don't use the id in an `OK`, which can be ahead of those lines. If a connection
ends before a command's reply, the command may or may not have been carried out, so resume and look
before you send it again.

## What's proved

- A room gives each change the next id. A refused action leaves the room as it was.
- A room lets only the author edit or delete a message, and always lets them until it's deleted. No
  action loses a message, changes its author or brings a deleted one back.
- A feed that resumes from id k gives k + 1, k + 2 and so on, once each, and only runs dry at the
  room's last id. Each change shows what the room then holds for its message.
- A member's change is made only after a write to the log has succeeded, and no output is taken for
  sending until the log has been synced since.
- A line is passed on whole, or is refused for being over 4,096 bytes, however its bytes arrive.
- A line is only taken for the command and room that it names, and a post's text is all the rest of it.
- No index or conversion in the program's own code can fail.

## What's only tested

The tests cover how those parts are joined: that a session acts as the member who signed in, and
that each change is written correctly to the log and to the socket. They also cover which lines are
accepted, how ids and an edit's text are read, which error a bad line gets, the limits on
connections, and that history and ids are intact after a restart, a crash, a power failure or a
failing disk. One simulation checks resuming clients' views against the room at every step, on a
flaky network. test/run.py runs the built server with 100,000 messages and 2,048 clients.

At startup, the log's ids and authors are checked as it's replayed, and the server won't start on a
log that breaks the rules.

## The code

In src/, `lines` and `protocol` turn bytes into commands, `room` and `feed` have the rules, and
`history` keeps the rooms and their log. `session` is one client's conversation, and `server` is the
event loop that holds them all.
