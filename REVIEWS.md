# Reviews

## 2027-01-06, at 9f3df77 (after setting days and handovers)

**No bug found.**

### Tried, on the built server
- **The rules, and where they meet:** about 39,000 random writes of every kind, with repeats and restarts, against a separate model. Refusals, the wall, obstacles, previews and paged lists all matched.
- **Odd input and strangers:** malformed bodies, repeated JSON keys, extreme numbers, escaped and overlong paths, names such as `head`, `null` and `claim`, and missing or revoked tokens.
- **Callers at once:** 300 races of two handovers, a repeat, a proposal, a claim and a recipient's removal. A slow handover by a setter who was removed and added again meanwhile got 401.
- **Restarts:** 40 kills while busy lost no approved day, and left none half up. Data from the build before setting days opened, and its pending reset went up in a day.
- **The largest gym:** 2,000 lines with 64-character names and 32 neighbors each. Resetting the whole wall, previewing, cancelling or approving a day of 2,000 resets, and removing their setter each took under 0.1 s.
- **The data folder:** opened twice, reached through a link, replaced while in use, and with each data file cut, altered or removed. The server kept the data, refused writes or refused to start, with one exception. When the last change was cut off the journal after a kill, it started without that change, and logged an incomplete line.

### For the owner to decide
- **A line in a pending reset can't be handed over.** This is the open question in NOTES.md. Ann claims a, proposes a reset of it, and hands it to Bo: 409 `in_pending_reset`, which the ticket doesn't list. To pass on that one line, she has to withdraw her whole reset, which also takes it out of its day.
- **A retry can be done twice once a token is replaced,** as NOTES.md says. Ann hands a to Bo under a key, and is removed and added again. Bo hands it back. Her repeat under that key, with her new token, gives it to Bo again.
- **A `from` that isn't a page's `next` is ignored without warning.** `GET /days?from=` with a day's name gives the first page, and not a 400 or the days from that one on.

Two gaps that the owner has already accepted are still there. A removed setter's begun read is answered. And about 700 withdrawn resets of the whole wall filled a server of 256 MB, after which another setter's claim got 507.

### What's called proved
In a scratch copy with all four of these slips, `stet prove` still passed its 113 claims. None of them is in the program.
- Adding a setter erases a minimum, in the separate change that frees the name's idempotency keys.
- A handover by the head setter erases a minimum.
- Rejecting a reset also releases an unrelated line.
- Showing an approved day always gives 404.
