# Notes

## Open questions
- **Do edits and deletions get ids?** A message id alone can't say which later edits a client has
  seen, so "exactly once" couldn't hold. Here every change takes its room's next id, and a message's
  id is that of its post. A client resumes from the last id that it saw, of either kind.
- **Does a resume merge the changes to one message?** No. "Every change exactly once" is taken
  literally, so a client gets one line for each id, with no gaps. Each line shows its message as it
  is now, so a message that was posted and then deleted comes as a tombstone at both ids.
- **Who is an author?** The spec has no sign-in, but its rule about authors needs one. Whoever runs
  the server gives each member a name and a token. Every member may join every room.
- **What is the length limit?** The spec gives no number. It's 4,096 bytes.

## What must always hold
1. An id in a room means one thing forever. Ids only go up, even after a restart.
2. When I resume from an id, I get every later change once, in order.
3. I'm only sent a message's latest text, and only a tombstone once it's deleted.
4. Nobody else can edit or delete my messages.
5. Whatever the server has confirmed or shown to anyone is still there after a restart or a crash.
6. Each line that I send is one command, or gets an error that names the problem.
7. A line that's too long is refused whole. No part of a line is ever run as a command.
