# Reviews

## 2027-01-06, at 85c4a52 (a second look at the same code)

**One minor bug found.** It loses no data, and does nothing twice.

### Bug: once memory is half full, a retried large proposal gets 409 and not its first reply
- **Input:** start the server with `STET_MEMORY=256M`. To build up history, Ann claims 1,900 lines with 64-character names, and 550 times proposes a red V1 on them all and withdraws it. Bo claims `cave-0` to `cave-59`, and proposes a red V1 on each under an `Idempotency-Key`: 201. He at once repeats that request under the same key.
- **Right answer:** the same 201, with the reset's id. README.md says that "a repeat gets the first reply", and its one exception is `POST /setters`.
- **What it did:** 409 `already_done`, with no id. The reset is pending, once, so if Bo lost the first reply he has to look for it in `GET /resets`. A new proposal after a restart went the same way.
- **Extent:** a proposal of 40 lines (a reply of 1,582 bytes, against 2,302) was repeated rightly, and so were both with `STET_MEMORY=1G`. It begins at about 450 of Ann's resets, well before the 700 or so at which writes are refused.

### Tried, on the built server
- **Repeats:** a proposal of the whole wall, keys that are empty, doubled, not ASCII or 5,000 bytes long, one key used by two setters, and a repeat under a new `HEAD_TOKEN`. A setter's 100,001st key got 429, before and after a restart, while their old keys and their writes without one still worked.
- **Races with a day's approval:** 1,000, each with its repeat, a reader, and two of these: a new link, a raised minimum, a cancellation, a reset put in, taken out or withdrawn, and a setter's removal. The day always went up whole or not at all.
- **Raw HTTP:** chunked and cut-off bodies, pipelined requests, a request inside another's body, two tokens, a token in a cookie, query or trailer, and a token's hash in its place.
- **Near misses:** `{}`, `[]`, `false`, `"null"` and half a route are refused, and never strip a line. Paging skipped no pending reset when the last one shown was approved between pages.
- **Load:** in the largest gym, a day of 2,000 resets was approved in 0.4 s among 63 readers, and none saw it half up.
- **Restarts and deploys:** 10 kills while the journal was being rewritten, 10 takeovers by a new process during 13,500 writes, and a restart with memory nearly full all lost nothing. The build from before setting days refused data that had a day, and left it usable.

### Tried, in uncommitted scenes with a simulated clock and disk
- **Time:** a key held for 23 h 59 min and through a power cut, and was free after 24 h. With the clock moved by up to a year either way, a day's resets stayed oldest first, and a new key still worked.
- **A full or failing disk during a day's approval:** it was refused with the wall unchanged, and its retry went through once the disk worked, with or without a restart.

### For the owner to decide
Nothing new. The three points in the review below are still open.

## 2027-01-06, at 9f3df77 (after setting days and handovers)

**No bug found.**

### Tried, on the built server
- **The rules, and where they meet:** about 39,000 random writes of every kind, with repeats and restarts, against a separate model. Refusals, the wall, obstacles, previews and paged lists all matched.
- **Odd input and strangers:** malformed bodies, repeated JSON keys, extreme numbers, escaped and overlong paths, names such as `head`, `null` and `claim`, and missing or revoked tokens.
- **Callers at once:** 300 races of two handovers, a repeat, a proposal, a claim and a recipient's removal. A slow handover by a setter who was removed and added again meanwhile got 401.
- **Restarts:** 40 kills while busy lost no approved day, and left none half up. Data from the build before setting days opened, and its pending reset went up in a day.
- **The largest gym:** 2,000 lines with 64-character names and 32 neighbors each. Resetting the whole wall, previewing, cancelling or approving a day of 2,000 resets, and removing their setter each took under 0.1 s.
- **The data folder:** opened twice, reached through a link, replaced while in use, and with each data file cut, altered or removed. The server kept the data, refused writes or refused to start, with one exception. When the last change was cut off the journal after a kill, it started without that change, and logged an incomplete line.

### For the owner to decide
- **A line in a pending reset can't be handed over.** This is the open question in NOTES.md. Ann claims a, proposes a reset of it, and hands it to Bo: 409 `in_pending_reset`, which the ticket doesn't list. To pass on that one line, she has to withdraw her whole reset, which also takes it out of its day.
- **A retry can be done twice once a token is replaced,** as NOTES.md says. Ann hands a to Bo under a key, and is removed and added again. Bo hands it back. Her repeat under that key, with her new token, gives it to Bo again.
- **A `from` that isn't a page's `next` is ignored without warning.** `GET /days?from=` with a day's name gives the first page, and not a 400 or the days from that one on.

Two gaps that the owner has already accepted are still there. A removed setter's begun read is answered. And about 700 withdrawn resets of the whole wall filled a server of 256 MB, after which another setter's claim got 507.

### What's called proved
In a scratch copy with all four of these slips, `stet prove` still passed its 113 claims. None of them is in the program.
- Adding a setter erases a minimum, in the separate change that frees the name's idempotency keys.
- A handover by the head setter erases a minimum.
- Rejecting a reset also releases an unrelated line.
- Showing an approved day always gives 404.
