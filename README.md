# Resumable chat rooms

This is a chat server for a club or a small company whose people are on flaky connections and mustn't
miss anything. Clients connect over TCP and speak in lines of text. Any member may join any room, read
all of its history, post, reply, and edit or delete their own messages. A room comes into being with its
first post, and its history outlasts restarts.

Every change in a room gets an id. A client that reconnects names the last id that it saw, and gets
exactly what it missed. It can also find out that the history has gone back, as after a restore from a
backup, and it can send a change again without making it twice.

The server is written in Stet. The rules of its parts are [proved](#whats-proved), such as that only a
message's author can change it. That the parts work together, through crashes, failing disks and bad
networks, is [only tested](#whats-only-tested).

## Trying it

Build the server, and start it with two members and a new folder for its data:

    stet build
    TOKENS=ann:ann-0123456789abcdef,bob:bob-0123456789abcdef tmp/main --listen 127.0.0.1:7000 --data data

In another terminal, connect with `nc 127.0.0.1 7000`. Type the lines that begin with `>`, one at a
time and without the `> `. The other lines are the server's.

    > HELLO ann-0123456789abcdef
    OK ann
    > MARK
    OK 5d1f0c9ab37e4862
    > JOIN tea
    OK 0
    > POST tea at three?
    OK 1
    POSTED tea 1 ann at three?
    > POST tea wrong room
    OK 2
    POSTED tea 2 ann wrong room
    > EDIT tea 1 at four?
    OK 3
    EDITED tea 3 1 ann at four?
    > DELETE tea 2
    OK 4
    DELETED tea 4 2

The reply to `MARK` is a random *mark* that stands for this start of the server, so yours will differ.
**Wherever this page has `5d1f0c9ab37e4862`, put your own mark in its place.**

Suppose that Bob was in the room too, and lost his connection after id 1. Connect again as Bob, and
resume from there. Your mark goes at the end of the `JOIN` line, or you'll get `ERR history_changed`.

    > HELLO bob-0123456789abcdef
    OK bob
    > MARK
    OK 5d1f0c9ab37e4862
    > JOIN tea 1 5d1f0c9ab37e4862
    OK 4
    DELETED tea 2 2
    EDITED tea 3 1 ann at four?
    DELETED tea 4 2

Bob gets each change that he missed, but never the words that Ann deleted. The later examples on this
page go on from here.

## Running a server

`--listen` gives the address that clients connect to, and `--data` gives the folder that holds the
history, which is `data` by default. There's no TLS, so put the server behind a tunnel or a TLS proxy on
a network that you don't trust. NOTES.md has its limits on connections and memory, and says what it does
when the disk fails and when it erases old text.

### Members

`TOKENS` lists the members, as `name:token` with commas between, or as JSON like `{"token":"name"}`.
The server won't start unless each name has 1 to 255 bytes, each token has 16 to 4,090, and neither has
a space or a control character. Length alone doesn't stop a guess, so make real tokens at random, as
with `openssl rand -hex 16`. To change the list, restart the server.

### Stopping

SIGTERM stops the server cleanly, and so does SIGINT, which Ctrl-C sends. The exit code says why the
server ended:

| Code | Meaning |
|-|-|
| 0 | It stopped cleanly. |
| 1 | It failed in some way that isn't listed here, such as that its port was in use. |
| 2 | An option or `TOKENS` is missing or bad. |
| 3 | Another server has the data open, or there's no descriptor left to listen with, as at `ulimit -n 10`. |
| 4 | The data is damaged. |

### Backing up and restoring

To back up, stop the server with SIGTERM, run this beside the data folder, and start it again. It packs
the whole folder, and only replaces the last `backup.tar` once the new one is whole and on disk. So it
needs room for both, and the last one is still good if it fails partway.

    (umask 077 && tar -cf backup.partial -C data . && sync backup.partial &&
      mv backup.partial backup.tar && sync .) || { rm -f backup.partial; false; }

To restore, stop the server, run this, and start it again once it has succeeded. It unpacks the backup
first, so with no backup or no room it fails and leaves `data` in place. The folder that it replaces is
kept as `data.before-restore.1`, or under the next free number, until you remove it.

    (rm -rf data.partial && mkdir data.partial &&
      tar -xf backup.tar -C data.partial && sync data.partial/* data.partial &&
      n=1 && while [ -e data.before-restore.$n ]; do n=$((n + 1)); done &&
      if [ -e data ]; then mv data data.before-restore.$n; fi &&
      mv data.partial data && sync .) || { rm -rf data.partial; false; }

Don't mix files from two folders, or copy any while the server is running. A restore only reads
`backup.tar`. If your backup is a folder, pack it first by the backup step, with its name in place of
`data`. If it has a folder `data` inside, that one is the newer copy.

Marks and numbers are in the folder, so there's nothing else to do. Clients whose marks are from after the
backup are told to start over. Messages that were deleted or edited since the backup come back as they
were, and a backup or a replaced folder can hold old text that the server has since erased.

Back up before you upgrade from a release without `REPLY`. Its data opens, but it can't read that
folder afterwards, even if nobody has replied, and exits with code 4. Each id also takes 16 bytes more
memory than it did there, which is about 15% more for short messages.

### Standard error

The server logs sign-ins, joins, resumes and refused lines to standard error, but no token or message.

Each member's connections together add at most 1,000 lines there in a minute, and all those that
haven't signed in share another 1,000. A disk that can't be written, or can't be synced, gets one line
a minute of its own, whoever runs into it. The rest are counted, and at the end of the minute or at a
clean stop, a line such as `warn: left lines out of the log member="ann" count=99001` says whose they
were. Clients get their replies all the same.

## The protocol

A client's line is UTF-8, has at most 4,096 bytes, and ends with LF or CR LF. One space comes before
each argument. A text is the rest of the line, and can't be empty. A room's name is 1 to 64 of `a-z`,
`0-9`, `-` and `_`. A line gets `ERR control_char` if it has a control character other than tab, and
also if it has U+2028 or U+2029, though the explanation doesn't name those two.

The server's lines end with LF. They add ids, an author and a reply's bracket to a text, so one can have
4,307 bytes, plus two members' names. A name has at most 255 bytes, so 4,900 bytes always holds a line.

| Command | Reply | What it does |
|-|-|-|
| `HELLO token` | `OK name` | Signs in. It has to come first |
| `MARK` | `OK mark` | Gives this start's mark, which is 16 of `0-9` and `a-f` |
| `JOIN room [id [mark]]` | `OK last-id` | Sends the changes after `id`, or all of them, and then each new one |
| `LEAVE room` | `OK` | Stops the room's changes |
| `POST room text` | `OK id` | Posts to a room that you've joined |
| `REPLY room message-id text` | `OK id` | Posts an answer to any message in that room that isn't deleted |
| `EDIT room message-id text` | `OK id` | Replaces the text of your message |
| `DELETE room message-id` | `OK id` | Deletes your message for good |
| `ONCE device number command` | `OK id`, `OK id again` | Carries a `POST`, `REPLY`, `EDIT` or `DELETE`, and makes it at most once |
| `CANCEL room device number` | `OK canceled`, `OK made id` | Calls off that number and those below it, unless they've made a change |
| `PING` | `OK` | Shows that the connection works |

Each line gets one reply, in order. A refused line gets `ERR code explanation`, and changes nothing.
src/refusal.stet lists the codes. These lines can come between replies:

| Line | Meaning |
|-|-|
| `POSTED room id author text` | A new message, whose message id is `id` |
| `EDITED room id message-id author text` | A message has new text |
| `DELETED room id message-id` | A tombstone |
| `BYE shutdown`, `BYE storage` | The server is stopping, or its disk is failing. Reconnect later |

Every post, edit and deletion takes its room's next id, so a client sees 1, 2, 3 and so on with no
gaps, its own changes included. A line shows its message as it is when the line is queued for
sending. So a post that has since been edited comes with its latest text, and any change to a message
that has since been deleted comes as a tombstone.

A connection may be in 256 rooms. It can't join one that it's already in, or name an id that the room
hasn't reached. `LEAVE` drops the room's lines that you're still owed, even the one for your own post.
A resume brings them.

A member may have 32 connections. When a 33rd signs in, the server resets the one of the others that has
gone longest without sending a line, or the oldest of those that tie. Any whole line counts, even a
refused one. The server can't tell a dead connection from one that only listens, so send a `PING` now
and then to keep your place.

### Replies

A reply comes as a `POSTED` line, whose text begins with the answered message's id, its author and a
quote. The quote is that message's first 40 Unicode code points, and then `...` if there are more.

    > REPLY tea 1 yes
    OK 5
    POSTED tea 5 bob [re 1 ann: at four?] yes

- A reply is its author's message like any other. `EDIT` replaces its own words, and the `EDITED` line
  has the bracket too. The bracket doesn't count toward the client's 4,096 bytes.
- A reply to a reply quotes only that reply's own words.
- The quote shows the answered message as it is when the line is queued. So it follows an edit, and
  after a deletion the bracket is just `[re 1 deleted]`. A line that was already sent isn't sent again.
- Nothing is trimmed or escaped, and a `POST` can begin with such a bracket too. So a bracket doesn't
  prove that anyone said what it quotes.

### Resuming

Each start of the server has its own random mark, which is the same on all of its connections.

1. Send `MARK` after `HELLO` on every connection, before any `JOIN`.
2. With each whole `POSTED`, `EDITED` or `DELETED` line, keep its `id` and this connection's mark for
   that room. Don't use the id in an `OK`, which can be ahead of those lines.
3. To resume, send `JOIN room id mark` with the pair that you kept, and not with the new mark.
4. If that gets `ERR history_changed`, you aren't in the room. Drop your copy of it, and join from 0.

The `JOIN` is accepted if today's data descends from the start with that mark, and in that data the
room had reached the id by the time that start ended, or by now if it's still running. Id 0 is
accepted with any well-formed mark. Marks never expire.

While the mark can't be saved, `MARK` gets `ERR not_saved`, and you can still read. Ask again later on
the same connection. Until you have its mark, keep your last pair and the copy that goes with it, as
an old mark doesn't cover newer ids.

### What a mark can't catch

- A `JOIN` with no mark is taken on trust. After a restore it gets `ERR unknown_id` until the room
  reaches its id, and then misses changes with no warning. A later mark doesn't mend that copy, and
  nor is a client caught that pairs an id with another connection's mark.
- A mark covers ids, and not the later edits and deletions that their lines already showed. If a
  client drops while catching up, and such a change is then lost with the log's end, it can be let in
  with a text, quote or tombstone that the room no longer has. A backup that was copied from a running
  server can do the same.
- It doesn't say what was lost, or bring it back. A client whose ids all survived isn't told, even if
  a later post of its own got `OK` and was lost.
- A snapshot of a running machine keeps the server's mark, so restart the server before clients
  reach one that's been restored. Nor does a mark show that the files were edited by hand.

### Resending

If a connection ends before a command's reply, the command may or may not have been carried out, and
may still arrive late. So put `ONCE device number` before each change. You pick the device, which is
spelled like a room's name. A number is 1 to 2^56, and may skip ahead. Each member's name, device and
room has its own numbers, whatever the connection, and other members never see them. The 4,096 bytes
count the whole line. The room has to be joined, and then the first row that fits decides:

| If | Reply |
|-|-|
| That number has made a change | `OK id again` with that change's id, and nothing is done. Texts aren't compared, but another verb or message id gets `ERR number_reused` |
| That number or a higher one is canceled, or a higher one has made a change | `ERR overtaken`, and nothing is done |
| Otherwise | The command runs as it would alone. If it's refused, its number isn't used up |

For each room, keep a counter and a queue of unanswered changes, where they'll outlast your program.

1. Give a new change the next number, and save the counter and the queue before you send it.
2. Send changes in the order of their numbers. You needn't wait for one's reply to send the next.
3. On `OK id` or `OK id again`, take the change off the queue.
4. After you reconnect and `JOIN`, send the whole queue again, lowest number first and with the same
   numbers, before anything new.
5. After `ERR not_saved` or `ERR full`, keep the change, and try it again later. A later change that
   gets through meanwhile overtakes it, so send one at a time if their order matters more than speed.
6. After `ERR overtaken`, that number will never make a change. If you still want the change, queue it
   under a new number. After any other error, `CANCEL` its number before you do that or drop it, if
   a copy may still be on its way on an old connection.

Here Bob numbers a post:

    > ONCE phone 1 POST tea bring cake
    OK 6
    POSTED tea 6 bob bring cake

Suppose that his connection had dropped before those lines came, and that his next post was lost on the
way. He connects again, and sends both:

    > HELLO bob-0123456789abcdef
    OK bob
    > MARK
    OK 5d1f0c9ab37e4862
    > JOIN tea 5 5d1f0c9ab37e4862
    OK 6
    POSTED tea 6 bob bring cake
    > ONCE phone 1 POST tea bring cake
    OK 6 again
    > ONCE phone 2 POST tea and cups
    OK 7
    POSTED tea 7 bob and cups

To give up on a change, send `CANCEL room device number` until it's answered. `OK canceled` means that
it hasn't been made and never will be. That goes for every lower number that hasn't made a change too,
so wait for the replies to those that you still want. `OK made id` means that it was too late, and the
change stays. A cancel that isn't already covered can get `ERR not_saved` or `ERR full`.

- **If you lose count, take a new device name.** Numbers and cancels never expire, so a new post under
  an old number would get `OK id again` and never be posted. Don't let two programs share a name either.
- **After `ERR history_changed`, a waiting `REPLY`, `EDIT` or `DELETE` may name another message.**
  Read the room again, and check each one before you send it. So wait for the `JOIN`'s reply first.
- A restore or a lost log end takes numbers and cancels back with the history. A change that was lost
  can be sent again, ahead of any higher number, and may get another id. One that survived is still a
  repeat.

## What's proved

Each rule here is proved for one part of the server, such as the rooms or a connection. That the parts
work together is only tested, and so are Stet's libraries, which keep the log's files, check tokens and
move bytes. So where a rule says what a command gets, that's the answer that the server decides on.
That the client is then sent that same `OK` or `ERR` is only tested. No rule here covers a restore, or a
disk that loses data.

**Rooms**
- A change is made in the room named, as the member named, and takes that room's next id. No other
  room changes, and a refused change leaves them all as they were.
- Only the author can edit or delete a message. No action loses a message, changes its author or
  brings a deleted one back.
- Anyone may post. Until a message is deleted, anyone may reply to it, and its author may edit or
  delete it. Such a change is only refused if its text or name would break a line, its number is settled
  (see below), the log can't be written or memory is full. A deletion is never refused for memory.
- A reply keeps its whole text and the id that it answers, which is an earlier message's in its room.
  Only deleting the reply drops that id.
- Once a message is edited or deleted, the room keeps nothing of its old text. Erasing that from the
  disk is only tested.

**Numbers**
- A number is settled once it has made a change, or is canceled or overtaken. A numbered change is only
  made if its number isn't settled, and then settles it and those below it. A refused one settles none.
- A settled number stays as it is, whatever is asked later. So it makes at most one change, and none
  after it's canceled or overtaken.
- A repeat gets its first id, or `number_reused` for another verb or message id. A change whose number
  is canceled or overtaken gets `overtaken`. These change nothing, and need no room on disk or in memory.
- `CANCEL` gives the id if the number has made a change, and otherwise leaves it unable to make one.
  It changes no room. It's only refused if the number isn't settled, and for want of disk or memory.
- A change or a cancel leaves the numbers of every other member, device and room as they were.

**Saving to the history's log on disk**
- A change or a cancel is made only after the log has taken a record of exactly that, with its number
  if it has one. Nobody is told of it until the log has been synced to disk.
- A *checkpoint*, which begins a new log, has every mark, room and number. Replaying it, and then each
  later change and cancel, rebuilds them all exactly.
- A replay only takes a change if it has its room's next id and the room allows it. It never settles a
  number twice.

**Marks**
- A mark is only given once the log has taken it, and isn't sent until the log has been synced.
  It's only refused if the log can't be written. No change is logged ahead of its start's mark.
- A `JOIN` is refused if its mark doesn't cover its id. An unknown mark covers only id 0. The running
  server's mark, once it's saved, covers every id that the room has reached.
- An earlier start's mark goes on covering the same ids, through new changes and restarts that lose
  nothing. This assumes that no two starts draw the same 64 random bits.

**Reading lines**
- A line is passed on whole, or is refused for being over 4,096 bytes, however its bytes arrive.
- A line is accepted if, and only if, it's a command as src/grammar.stet defines them, and it's read
  as that command, with its own room, id, device, number and whole text. Otherwise the error names
  something that's wrong with it.
- Until a connection begins to close, each of its lines is run once and gets one line in reply. Lines
  only wait while many of the client's replies are unsent. When a connection closes is only tested.
- A connection only becomes a member when the token check names that member, and then stays so. It
  only makes the changes and cancels that its lines ask for, as that member, in rooms it has joined.

**Sending lines**
- A member's `JOIN` starts a *feed* of the room's changes, from the id that it names. It's only refused
  if the connection is already in that room or in 256 others, the room hasn't reached that id, or its
  mark doesn't cover it. No command but that room's `LEAVE` ends the feed.
- A feed from id k gives k + 1, k + 2 and so on, once each, up to the room's last id. Each change shows
  its message as it is then.
- Each change that a feed gives is exactly one line of the connection's output, with its own room and
  id. A tombstone has no text. No text or name can add a line, or change a line's room, ids or author,
  though a text can imitate a reply's bracket.
- A reply's line has its bracket and then all of its own words. The bracket has the answered id, and
  the author and the start of the text that the room then holds for it, or neither if it's deleted.
- Output is queued in whole batches of lines. That each batch reaches its client, and just once, is only
  tested.

**The log on standard error**
- The event loop only logs a line if the limit has let it through. That leaves out what Stet's
  libraries log as they check tokens and keep the history's files.
- Until its allowances are renewed, the limit lets through just the first 1,000 lines of each member
  and of the strangers, and the first of each kind of disk failure. None uses up another's.

No index in the program's own code can be out of range. It checks four assumptions as it runs, and stops if
one is false, such as that there have been fewer than 2^32 starts.

## What's checked as it runs

At startup, each record's id and each change's author are checked as the log is replayed, and the
server won't start on a log that breaks the rules. A checkpoint's authors and texts are taken as
given if they fit a line, and so is the start that made each change, if its mark is in the log, and
which change each number made, if the room has that id.
Members' names and tokens are checked at startup too. A room checks that each new text and its author's
name fit one line, though it's proved that the parser gives it no other text.

Each `HELLO` checks its token's length, and it's proved that no token under 16 bytes gets past that.

## What's only tested

Nothing in this section is proved. Most of it is tested in *scenes*, which run the real server on a
simulated network, disk and clock. Some scenes draw their steps at random, and compare the server with a
short, plain model of the rules.

**Saving and restoring**
- The log's records reach the replay in order, and a refused record or a damaged file stops the server
  with exit code 4. After a crash, damage at the log's end isn't refused (see NOTES.md).
- Several rooms' history and ids are intact after a restart, a crash, a power failure or a failing disk.
  Old text is erased from the disk in time, also after drawn runs of those.
- A restore brings back the latest finished backup. test/readme.py runs the commands above as they're
  written, in drawn orders, and has them fail at any step or for want of room. It doesn't cut the power.
- A client who's let in with a mark has missed nothing, across restores and lost log ends. A plain model
  checks every id with every mark after drawn runs of those. Different starts get different marks.
- Numbers and cancels outlast real restarts, crashes and failing disks, and go back with a restore or a
  lost log end. A plain model checks their replies, and test/big_histories.py has four members resend
  4,000 posts through drops and kills.
- Replies outlast real restarts. The plain models draw replies too.
- Data from before there were marks, numbers or replies still opens.

**Connections**
- The examples on this page get the lines that they show.
- The event loop gives each connection its own bytes, comes back to lines that were left for later, and
  goes on sending until the connection is owed nothing.
- A connection keeps its place in each feed from one change to the next. One simulation checks resuming
  clients' views against the room at every step, on a flaky network, and a plain model checks replies
  and resumes in two rooms.
- `JOIN` replies with the room's last id, and an error names a line's leftmost problem. Except as said
  above, it's also only tested which error a well-formed command gets when it's refused.
- The longest that a server's line can be is worked out by hand. A test sends one of 4,782 bytes.
- The right tokens sign in, and a bad token or name stops the server from starting.
- No token, message, device or number goes to standard error, and no device or number to another member.

**Limits and stopping**
- Each line on standard error is charged to the right member, the allowances are renewed once a minute
  and no sooner, and what's left out is counted.
- A member's quietest connection makes way for a 33rd. A plain model checks that after drawn lines.
- The limits on connections, rooms, slow readers and wrong tokens hold, and a crowd of connections can't
  use up the server's descriptors or memory.
- Memory counts as full when it should. test/limits.py fills the built server's, and other scripts run
  it with 100,000 messages and 2,048 clients.
- SIGTERM and SIGINT stop the server cleanly. Each exit code is tested, though 3 only for data that's
  in use.

## The code

`stet prove` proves the claims, and `stet test --scripts` runs all of the tests.

| In src/ | What it does |
|-|-|
| `main` | It starts the parts, and stops them in order. |
| `server`, `seats` | The event loop holds every connection, and `seats` limits each member's to 32. |
| `session` | It carries on one client's conversation. |
| `lines`, `protocol`, `refusal` | They turn bytes into commands, and changes and errors into lines. |
| `room`, `feed`, `ledger` | They have the rules for a room, a client's place in it, and a sender's numbers. |
| `history` | It keeps all the rooms, numbers and marks. Its parts `history_log`, `history_replay` and `history_checkpoint` keep them on disk. |
| `erasing` | It asks for the checkpoints that erase old text. |
| `members`, `marks`, `log_limit` | They read `TOKENS`, draw a start's mark, and limit what goes to standard error. |
| `grammar`, `history_specs`, `history_proofs`, `room_proofs` | They're only for the prover. |

A module's own tests are beside it, in a `.tests` file. The scenes are in src/scenes/, which has a file
for each subject and their helpers in `helpers.tests`, and those on stopping are in src/main.tests. The
scripts in test/ run the built server, and each begins by saying what it checks.
