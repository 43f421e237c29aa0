# Notes

## Open questions
None.

## What must always hold
1. An id in a room means one thing forever. Ids only go up, even after a restart. Only a restore or
   a disk that loses data can undo this or rule 5, and then rule 8 holds.
2. When I resume from an id, I get every later change once, in order.
3. I'm only sent a message's latest text, and only a tombstone once it's deleted. That goes for a
   reply's quote of it too. If I read slowly, a text may be replaced after it was queued for me, and
   then the edit or tombstone follows.
4. Nobody else can edit or delete my messages.
5. Whatever the server has confirmed or shown to anyone is still there after a restart or a crash,
   including that a number made a change or is canceled. A restore or a disk that loses data takes
   numbers and cancels back with the history, so a lost change can be sent again, and one that
   survived is still a repeat.
6. Each line that I send is one command, or gets an error that names the problem. One that's too long
   is refused whole, and no part of a line is ever run as a command.
7. No token under 16 bytes signs anyone in.
8. If my `JOIN` with an id and its mark is accepted, every id up to mine is the same change as when I
   saw it, so I miss nothing.
9. Restarts, upgrades and crashes that lose no data never make me start over.
10. However often or late I send a numbered change, it's made at most once, and never after it's
    canceled or overtaken.
11. Other members never see my devices or numbers.
12. A reply always names the message that I answered, also after a restart, and my own words in it are
    never cut.
13. A restore by README.md's steps brings back my latest finished backup.
14. Text that was edited away or deleted leaves the data folder at each start and within about an hour,
    whatever failed before. That takes a checkpoint, during part of which clients wait, and room for a
    copy of the log. Without that room nothing is erased, even if changes are still taken. A checkpoint
    that fails is logged, and tried again every five minutes.
15. However much a client sends, it adds only a bounded amount to standard error each minute.

## Other rules

### Messages and commands
- A message belongs to a name, so it stays its author's when their token changes, and passes to
  whoever is given that name next.
- When a message is edited or deleted, its replies stay, and their authors can still edit them. Their
  brackets don't say that it was edited.
- A repeated command without `ONCE` isn't noticed. One that's held up on a dead connection can post
  twice, or undo a newer edit.
- An id may have leading zeros. One over 2^56 gets `ERR bad_id`.
- `ERR already_joined` and `ERR too_many_rooms` come before `ERR history_changed`. A space after a
  `JOIN`'s id with nothing after it gets `ERR bad_mark`.

### Signing in
- A refused line closes the connection only if it hasn't signed in.
- A public address that has sent 30 wrong tokens of under 16 bytes gets `ERR too_many_tries`, with one
  more try every 2 s. Longer tokens are always checked, and local or private addresses aren't limited.
- The message for a bad `TOKENS` names the rule that was broken, and shows no token or name. A tab in
  a token gets the general message on the setting's form.

### Connections
- The server holds 2,048 connections, and another resets the oldest that hasn't signed in, which may be
  the new one. It holds fewer, and logs how many, if its limits are low: at most three quarters of
  `ulimit -n`, and one for each 512 KB of its memory limit. So 2,048 need 1 GB.
- For the rule on a member's 33rd connection, a line counts from when the server reads its LF, and lines
  that are read together are a tie.
- A last line with no LF may have been cut, so it's refused. A client that has finished sending
  still gets all that it's owed before the connection closes.
- A quiet client stays connected. One that reads none of its waiting output for 60 s is reset, and
  one that reads only a KB or two a second may be. One that's far behind may not get a `BYE`.
- While 16 KB of a client's replies are waiting, its next lines wait too, and nothing more is read from
  it. They're dropped if the connection is lost meanwhile.

### Disk, memory and standard error
- A full or failing disk stops changes, and all clients wait for a slow one. While the log can't be
  written, changes get `ERR not_saved` and reading goes on. If a start couldn't save its mark as it
  began, each `MARK` and each change tries again, and gets the same error until that works. While the
  log can't be synced, every client gets `BYE storage`. So they do after a crash on a full disk, or a
  restart after a write has failed, until there's room for a copy of the log.
- If the log's end is found cut or damaged after a crash, the server starts without it.
- All history is held in memory and never expires, and members have no quotas, so one can fill the
  memory or the disk for everyone. At 70% of the memory limit (`STET_MEMORY`), posts, replies, edits
  and new cancels get `ERR full`, but a start still saves its mark, and deletions still work, numbered
  or not. Each deletion takes an id and so a little memory, and more if it's numbered, above all from a
  new device. So deleting very many short messages can take the server past its limit.
- The minutes of the limit on standard error are fixed, and counted from the start. The line for a reset
  connection counts as that connection's. A crash loses the counts of what the last minute left out.
