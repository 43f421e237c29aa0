# Notes

## Open questions
None.

## What must always hold
1. An id in a room means one thing forever. Ids only go up, even after a restart. Only a restore or
   a disk that loses data can undo this or rule 5, and then rule 9 holds.
2. When I resume from an id, I get every later change once, in order.
3. I'm only sent a message's latest text, and only a tombstone once it's deleted. That goes for a
   reply's quote of it too.
4. Nobody else can edit or delete my messages.
5. Whatever the server has confirmed or shown to anyone is still there after a restart or a crash.
6. Each line that I send is one command, or gets an error that names the problem.
7. A line that's too long is refused whole. No part of a line is ever run as a command.
8. No token under 16 bytes signs anyone in.
9. If my `JOIN` with an id and its mark is accepted, every id up to mine is the same change as when I
   saw it, so I miss nothing.
10. Restarts, upgrades and crashes that lose no data never make me start over.
11. However often or late I send a numbered change, it's made at most once, and never after it's
    canceled or overtaken.
12. Once I'm told that a number made a change or is canceled, that's still so after a restart or a
    crash. A restore or a disk that loses data takes numbers and cancels back with the history, so a
    lost change can be sent again, and one that survived is still a repeat.
13. Other members never see my devices or numbers.
14. A reply always names the message that I answered, also after a restart.
15. My own words in a reply are never cut.
16. A restore by README.md's steps brings back my latest finished backup.
17. Given room for a copy of the log, old text leaves the data folder within about an hour, whatever
    failed before.
18. However much a client sends, it adds only a bounded amount to standard error each minute.

## Other rules
- Edits and deletions take ids, as posts do. A resume sends one line for each id and merges nothing,
  so a message that was posted and then deleted comes as a tombstone at both ids.
- Editing or deleting a message sends no new line for its replies, so a client keeps the quote that it
  was already sent. The replies stay, and their authors can still edit them.
- A reply's bracket doesn't say whether the message that it quotes was edited.
- Members come from `TOKENS`, and every member may join every room.
- A client's line has at most 4,096 bytes.
- A repeated command without `ONCE` isn't noticed. One that's held up on a dead connection can post
  twice, or undo a newer edit.
- Numbers and cancels belong to a member's name, a device and a room, and never expire.
- `ERR overtaken` comes before any refusal of the command itself. A `CANCEL` that gets `OK made id`
  cancels no lower number, but those that made no change are overtaken already.
- A mark covers ids only, and not the later edits and deletions that their lines already showed, in
  a text or a quote.
- A slow reader can get text that was replaced after it was queued. The edit or tombstone follows.
- A room comes into being with its first post. A member who joins later can read all of its history.
- A message belongs to a name, so it stays its author's when their token changes, and passes to
  whoever is given that name next.
- A text can't be empty, or have a control character other than tab, or U+2028 or U+2029. Those two
  get `ERR control_char` too, though its explanation only speaks of control characters.
- An id may have leading zeros. One over 2^56 gets `ERR bad_id`.
- The message for a bad `TOKENS` names the rule that was broken, and shows no token or name. A tab in
  a token is refused too, with the general message on the setting's form.
- A public address that has sent 30 wrong tokens of under 16 bytes gets `ERR too_many_tries`, with one
  more try every 2 s. Longer tokens are always checked, and local or private addresses aren't limited.
- A last line with no LF may have been cut, so it's refused. A client that has finished sending
  still gets all that it's owed before the connection closes.
- A refused line closes the connection only if it hasn't signed in.
- Joining a room twice on one connection is refused, and so is an id that the room hasn't reached.
- `ERR already_joined` and `ERR too_many_rooms` come before `ERR history_changed`. A space after a
  `JOIN`'s id with nothing after it gets `ERR bad_mark`.
- A start saves its mark as it begins. If it can't, each `MARK` and each change tries again, and gets
  `ERR not_saved` until that works. Full memory doesn't stop it.
- A connection may be in 256 rooms. The server holds 2,048 connections, and another resets the oldest
  that hasn't signed in, which may be the new one.
- For the rule on a member's 33rd connection, a line counts from when the server reads its LF, and lines
  that are read together are a tie. Nothing is read from a client while its earlier lines are waiting.
- The server holds fewer connections, and logs how many, if its limits are low: at most three quarters
  of `ulimit -n`, and one for each 512 KB of its memory limit. So 2,048 need 1 GB.
- A quiet client stays connected. One that reads none of its waiting output for 60 s is reset, and
  one that reads only a KB or two a second may be. One that's far behind may not get a `BYE`.
- While 16 KB of a client's replies are waiting, its next lines wait too. They're dropped if the
  connection is lost meanwhile.
- If the log can't be written, as on a full disk, changes get `ERR not_saved` and reading goes on.
  If it can't be synced, every client gets `BYE storage` until it can. All clients wait for a slow disk.
- After a crash on a full disk, everyone gets `BYE storage` until there's room for a copy of the log.
  A restart after a write has failed does the same.
- All history is held in memory and never expires, and members have no quotas, so one can fill the
  memory or the disk for everyone. At 70% of the memory limit (`STET_MEMORY`), posts, replies, edits
  and new cancels get `ERR full`, but deletions still work, numbered or not. Each takes an id and so a
  little memory, and more if it's numbered, above all from a new device. So deleting very many short
  messages can take the server past its limit.
- Text that was edited away or deleted stays in the data folder until the log is next rewritten,
  which is within about an hour, and at each start. Clients wait during part of a rewrite.
- Nothing is erased while there's no room for a copy of the log, even if changes are still taken. If a
  start's rewrite or the hourly one fails, that's logged, and it's tried again every five minutes.
- The minutes of the limit on standard error are fixed, and counted from the start. The line for a reset
  connection counts as that connection's. A crash loses the counts of what the last minute left out.
- If the log's end is found cut or damaged after a crash, the server starts without it.
- The exit code is 2 for a bad option or `TOKENS`, 3 if another server has the data open or there's no
  descriptor left to listen with, as at `ulimit -n 10`, 4 if the data is damaged, and 1 for any other failure.
