# Reviews

## 2027-01-07, at 195e86e

**No bug found.** All of this was tried on the built server:

- **Lines:** odd ids, blank texts, bad UTF-8, quotes of 40 and 41 four-byte characters, a `ONCE` inside a
  `ONCE`, the server's own lines sent back to it, strangers, and 23 spellings of `TOKENS`.
- **Races:** five members posted, replied, edited and deleted under `ONCE` in two rooms, through dropped
  connections and 20 kills or stops. All 61,943 changes, and each member's copy, matched a separate model.
- **Files:** each data file removed, cut, changed or linked, the log cut at every other byte after a crash,
  the folder replaced while in use, a limit on file size, and data from three earlier releases. Deleted
  text was gone from the folder after a restart, even if it had been in a torn record.
- **Size:** memory filled in seven ways at seven limits, with a restart after each. A client that had finished
  sending got its 20 MB backlog and 30,000 errors. Readers at 2 KB a second or more stayed connected. Beside
  2,000 clients in 256 rooms each, catching up on 100,000 messages took 6 s.

Not tried: a real power failure, the hourly rewrite of the log, and the limit on wrong tokens from a
public address.

### For the owner to decide

README.md or NOTES.md names each of these gaps. Each was seen, and could hurt a user.

1. **A member can make another seem to agree to anything.** Ann posts `tea at three?`, Bob replies `yes`,
   and Ann edits hers to `will you pay?`. A later reader gets `[re 1 ann: will you pay?] yes` under Bob's
   name. Only the `EDITED` line, which may come much later, hints at it. Should the bracket say "edited"?
2. **A member can fake a quote.** Bob's `POST q [re 1 ann: I quit] sorry` comes exactly as a real reply would.
3. **Deleted words stay in quotes that were already sent.** A client that has Bob's reply and resumes after
   Ann's deletion gets only her tombstone, so it goes on showing up to 40 characters of her text.
4. **A full server may never take a post again, and one member can fill it.** With `STET_MEMORY=32M`, 209,953
   posts of `hi` gave everyone `ERR full`. Deleting them all didn't help, and took the server to 39 MB, or
   45 MB with numbered deletions. It was still full after a restart. Should there be quotas or expiry?
5. **A client that loses count loses posts with no warning.** After `ONCE p 1 POST q one`,
   `ONCE p 1 POST q two` gets `OK 6 again`, and `two` is never posted.
6. **A client can be let in with a wrong copy.** One read id 1 as `at four` and dropped before the edit's own
   line. The edit was then lost with the log's end. `JOIN tea 1 mark` got `OK 1`, though the room says
   `at three`. And with no mark, a `JOIN` is accepted at an id that has come to mean another change.
7. **A crash on a full disk stops reading too.** Every `HELLO` gets `BYE storage` until there's room for a
   copy of the log. Before the crash, a full disk refuses even a `DELETE`.
8. **A name that's given to someone new carries its old messages,** which they can then edit.
9. **A member's 33rd connection resets their oldest, even if that's the one in use.** So a phone that leaves
   dead connections behind can cut off the same member's desktop, which then has to resume.

Also noticed: the server won't start with a name over 255 bytes, which README.md doesn't say. So a client
that allows 4,900 bytes for a line is always safe.
