# Reviews

## 2027-01-07, at 195e86e

**No bug found.** All of this was tried on the built server:

- **Lines:** odd ids, blank texts, bad UTF-8, quotes of 40 and 41 four-byte characters, a `ONCE` inside a
  `ONCE`, the server's own lines sent back to it, strangers, and 23 spellings of `TOKENS`.
- **Races:** five members posted, replied, edited and deleted under `ONCE` in two rooms, through dropped
  connections and 20 kills or stops. All 61,943 changes, and each member's copy, matched a separate model.
- **Files:** each data file removed, cut, changed or linked, the log cut at every other byte after a crash,
  the folder replaced while in use, a limit on file size, and data from three earlier releases. Deleted
  text was gone from the folder after a restart, even if it had been in a torn record.
- **Size:** memory filled in seven ways at seven limits, with a restart after each. A client that had finished
  sending got its 20 MB backlog and 30,000 errors. Readers at 2 KB a second or more stayed connected. Beside
  2,000 clients in 256 rooms each, catching up on 100,000 messages took 6 s.

Not tried: a real power failure, the hourly rewrite of the log, and the limit on wrong tokens from a
public address.

### For the owner to decide

README.md or NOTES.md names each of these gaps. Each was seen, and could hurt a user.

1. **A member can make another seem to agree to anything.** Ann posts `tea at three?`, Bob replies `yes`,
   and Ann edits hers to `will you pay?`. A later reader gets `[re 1 ann: will you pay?] yes` under Bob's
   name. Only the `EDITED` line, which may come much later, hints at it. Should the bracket say "edited"?
2. **A member can fake a quote.** Bob's `POST q [re 1 ann: I quit] sorry` comes exactly as a real reply would.
3. **Deleted words stay in quotes that were already sent.** A client that has Bob's reply and resumes after
   Ann's deletion gets only her tombstone, so it goes on showing up to 40 characters of her text.
4. **A full server may never take a post again, and one member can fill it.** With `STET_MEMORY=32M`, 209,953
   posts of `hi` gave everyone `ERR full`. Deleting them all didn't help, and took the server to 39 MB, or
   45 MB with numbered deletions. It was still full after a restart. Should there be quotas or expiry?
5. **A client that loses count loses posts with no warning.** After `ONCE p 1 POST q one`,
   `ONCE p 1 POST q two` gets `OK 6 again`, and `two` is never posted.
6. **A client can be let in with a wrong copy.** One read id 1 as `at four` and dropped before the edit's own
   line. The edit was then lost with the log's end. `JOIN tea 1 mark` got `OK 1`, though the room says
   `at three`. And with no mark, a `JOIN` is accepted at an id that has come to mean another change.
7. **A crash on a full disk stops reading too.** Every `HELLO` gets `BYE storage` until there's room for a
   copy of the log. Before the crash, a full disk refuses even a `DELETE`.
8. **A name that's given to someone new carries its old messages,** which they can then edit.
9. **A member's 33rd connection resets their oldest, even if that's the one in use.** So a phone that leaves
   dead connections behind can cut off the same member's desktop, which then has to resume.

Also noticed: the server won't start with a name over 255 bytes, which README.md doesn't say. So a client
that allows 4,900 bytes for a line is always safe.

## 2027-01-07, at e548b82

A second review of the same code, which looked where the first didn't. **Two bugs found.** Neither is in the
protocol, and the first is in README.md's steps.

### Bugs

1. **After a second backup, a restore brings back the first, with no warning.**
   - Input: `POST tea monday`, stop, and run README.md's `cp -a data backup`. Start, `POST tea tuesday`, stop,
     and run it again. Then run its `mv data data.before-restore && cp -a backup data`, start, and `JOIN tea`.
   - Right answer: both posts, since both were there at the last backup. Or the second backup should fail.
   - What happened: each command succeeded, and the room had only `monday`. The newer copy was in
     `backup/data`, which the server ignores. A third use of the restore line fails, with "Directory not empty".
2. **After a start on a full disk, deleted text stays there for longer than the hour that's promised.**
   - Input: `POST t SECRET`, `DELETE t 1`, and stop. Start with no room for a copy of the log, so that it logs
     "can't compact the history". Free the room at once, and let members only read. I gave the disk's errors by
     `strace -e inject=pwrite64:error=ENOSPC`, and then detached it. A soft `ulimit -f` that's under the log's
     size, and is then lifted by `prlimit`, also makes the start's rewrite fail.
   - Right answer: no `SECRET` in the data folder after about an hour, as NOTES.md says. The server's own log
     says that the rewrite "will be retried later".
   - What happened: after 65 minutes it was still in `history.1`, and no retry had been logged. That was so
     whether or not the start had saved its mark. A restart erased it, and in a shorter run so did 11,000 posts.

### What else was tried

All on the built server, with nothing lost or wrong:

- **Timed rewrites:** deleted text was gone after 60 s with 11,000 changes, 5 minutes with 150, and an hour
  with a handful. Marks, numbers and cancels outlasted that and a kill. A client that was quiet for the hour
  got the next post.
- **Failing disks:** 56 runs with errors or kills put into real writes, reads and syncs, while three members
  resent under `ONCE`. A write that stalled for 90 s, a sync for 45 s and a rewrite for 105 s.
- **Power failures:** 791 states of the log's two files, rebuilt from a trace of system calls with unsynced
  writes dropped at random. Each opened, with every confirmed post.
- **Size:** with 10 million short posts, or 2.3 GB of long ones, nobody waited over 1.3 s, and a restart took
  10 s. 60,000 reset connections leaked no memory or descriptors. A history of three times `STET_MEMORY` opened.
- **Surroundings:** standard error closed, full or unread, odd `--data` and `--listen`, a port in use, signals,
  and a 70 s freeze. The limit on wrong tokens held for loopback clients that were made to look public.

Not tried: a real power failure, a real full disk or a real network.

### For the owner to decide

These go on from the list above. Each was seen, and README.md or NOTES.md names all but 10 and 11.

10. **While the disk has room for posts but not for a copy of the log, nothing is erased.** Posts get `OK`, and
    only the server's log tells. NOTES.md's "within about an hour" makes no exception for this.
11. **A member can fill the disk without posting.** Each empty line is logged as refused, and 32 connections
    made 213 MB of standard error in 6 s.
12. **A restore undoes deletions and cancels.** Ann's deleted `my pin is 1234` was shown to everyone again, and
    a number that had got `OK canceled` made a post. Should deletions be kept apart from backups?
13. **A stranger can keep out members on slow links.** Beside 4,000 silent connections a second, 10 of 10 members
    got in if their `HELLO` took 0.3 s, and none if it took 1 s. A member who was already in stayed in.
14. **Without `ONCE`, an edit that's held up on an old connection undoes a newer one,** and both get `OK`.

Also noticed: with `ulimit -n` at 8 or 10, the server exits with code 3, though no other server has the data open.

### What the owner decided

Both bugs were to be fixed, and so were gaps 9 and 11, and they have been. NOTES.md now names gap 10. The
other gaps are accepted as they are.
