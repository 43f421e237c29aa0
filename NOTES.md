# Notes

## Open questions
- **Do edits and deletions get ids?** A message id alone can't say which later edits a client has
  seen, so "exactly once" couldn't hold. Here every change takes its room's next id, and a message's
  id is that of its post. A client resumes from the last id that it saw, of either kind.
- **Does a resume merge the changes to one message?** No. "Every change exactly once" is taken
  literally, so a client gets one line for each id, with no gaps. Each line shows its message as it
  is now, so a message that was posted and then deleted comes as a tombstone at both ids.
- **Who is an author?** The spec has no sign-in, but its rule about authors needs one. Whoever runs
  the server gives each member a name and a token. Every member may join every room.
- **What is the length limit?** The spec gives no number. It's 4,096 bytes.
- **Should clients be told when history has gone back?** If an older backup is restored, or the log's
  end is found cut or damaged after a crash, the lost ids are used again. A client that had seen them
  gets `ERR unknown_id` until the room catches up, and after that misses changes with no warning.
  Telling it would need `JOIN` to name a version of the history.
- **Should a repeated command be noticed?** One that's held up on a dead connection can arrive after
  the client has reconnected, and post twice or undo a newer edit. Stopping that would need a key on
  each command.
- **May a slow reader get text that has since been replaced?** It does if the line was already queued,
  and the edit or tombstone follows. Stopping that would mean resetting its connection.
- **Should members have quotas, or history expire?** Neither does. One member can fill the memory or
  the disk for everyone, and deleting short messages frees no memory, so only a higher limit helps.
- **Should reading go on after a crash on a full disk?** Until there's room for a copy of the log,
  everyone gets `BYE storage`, since a change that was shown could still be lost. A restart after a
  write has failed does the same.

## What must always hold
1. An id in a room means one thing forever. Ids only go up, even after a restart.
2. When I resume from an id, I get every later change once, in order.
3. I'm only sent a message's latest text, and only a tombstone once it's deleted.
4. Nobody else can edit or delete my messages.
5. Whatever the server has confirmed or shown to anyone is still there after a restart or a crash.
6. Each line that I send is one command, or gets an error that names the problem.
7. A line that's too long is refused whole. No part of a line is ever run as a command.
8. No token under 16 bytes signs anyone in.

## Other rules
- A room comes into being with its first post. A member who joins later can read all of its history.
- A message belongs to a name, so it stays its author's when their token changes, and passes to
  whoever is given that name next.
- A text can't be empty, or have a control character other than tab, or U+2028 or U+2029.
- An id may have leading zeros. One over 2^56 gets `ERR bad_id`.
- The message for a bad `TOKENS` names the rule that was broken, and shows no token or name. A tab in
  a token is refused too, with the general message on the setting's form.
- A public address that has sent 30 wrong tokens of under 16 bytes gets `ERR too_many_tries`, with one
  more try every 2 s. Longer tokens are always checked, and local or private addresses aren't limited.
- A last line with no LF may have been cut, so it's refused. A client that has finished sending
  still gets all that it's owed before the connection closes.
- A refused line closes the connection only if it hasn't signed in.
- Joining a room twice on one connection is refused, and so is an id that the room hasn't reached.
- A connection may be in 256 rooms. A member may have 32 connections, and another resets their
  oldest. The server holds 2,048, and another resets the oldest that hasn't signed in, which may be
  the new one.
- The server holds fewer connections, and logs how many, if its limits are low: at most three quarters
  of `ulimit -n`, and one for each 512 KB of its memory limit. So 2,048 need 1 GB.
- A quiet client stays connected. One that reads none of its waiting output for 60 s is reset, and
  one that reads only a KB or two a second may be. One that's far behind may not get a `BYE`.
- While 16 KB of a client's replies are waiting, its next lines wait too. They're dropped if the
  connection is lost meanwhile.
- If the log can't be written, as on a full disk, changes get `ERR not_saved` and reading goes on.
  If it can't be synced, every client gets `BYE storage` until it can. All clients wait for a slow disk.
- All history is held in memory, and members have no quotas. At 70% of the memory limit
  (`STET_MEMORY`), posts and edits get `ERR full`, but deletions still work. Each takes an id and so a
  little memory, and deleting very many short messages can take the server past its limit.
- Text that was edited away or deleted stays in the data folder until the log is next rewritten,
  which is within about an hour, and at each start. Clients wait during part of a rewrite.
- The exit code is 2 for a bad option or `TOKENS`, 3 if another server has the data open, 4 if the
  data is damaged, and 1 for any other failure.
