# Notes

## Open questions
- **What if a band is already under its minimum,** as in a new gym, or after the head setter raises one? SPEC.md refuses a reset that would "drop a band below its minimum". We refuse a reset that leaves a band both under its minimum and with fewer routes than it had. So a short band can't lose a route, but it doesn't block resets that leave it alone or only partly fill it.
- **May the head setter approve their own reset?** We say yes, since nobody else could.
- **Should the history of resets have a limit?** We trust setters, give them no quota, and keep every reset in memory for good. So a runaway client that keeps proposing and withdrawing can fill it: on the largest wall, 650 rounds filled a server of 256 MB in under a minute. Setters' writes are then refused. The head setter can still remove that setter, but no route deletes the resets. The alternatives are a daily quota, or deleting old withdrawn and rejected resets.
- **Must a removed setter's reads stop at once?** Their writes and new requests do. A read that had begun, and whose body is sent slowly, can still be answered for up to about 3 seconds, with the data as it is then. The alternative is to refuse any read that has a body.
- **Should the server refuse to start with a `HEAD_TOKEN` that no client could send,** such as one that ends in a line break? It starts, and the head setter gets 401. The runtime holds that token and the program can't look at it. The alternative is to read it as an ordinary setting, which gives up that protection.

## What must always hold
1. Neighboring routes never have the same hold color.
2. A reset never drops a band below its minimum, going by the wall and the minimums at the moment of approval.
3. The wall changes only when a reset is approved, and then all of that reset goes up at once.
4. Only the head setter approves a reset or chooses a minimum.
5. A line is claimed by one setter at a time, and nobody can take over another's claim.
6. A reset changes only lines that its setter has claimed.
7. Every claim and every pending reset belongs to a setter who still exists.
8. No other setter has the head setter's name.

## Other rules
- Colors and minimums are judged at approval, and not when a reset is proposed. A reset whose approval is refused stays pending, and can be approved later.
- A line is in at most one pending reset. To change a reset, its setter withdraws it and proposes another.
- A setter keeps their claims when their reset is rejected or withdrawn. Claims don't expire.
- A minimum may be set higher than the number of routes on the wall.
- Two lines can't be made neighbors while their routes share a color. Removing a line doesn't make its neighbors into neighbors of each other.
- Claiming a line that you hold, linking lines that are neighbors, and parting lines that aren't, all succeed and change nothing.
- A lost token is replaced by removing the setter and adding them again, which releases their claims. The head setter's is replaced by restarting with a new `HEAD_TOKEN`.
- A setter who is added under a removed setter's name starts with no idempotency keys, so a write that they repeat from before is done afresh.
- Decided resets are kept for good, under their setter's name. Setters are trusted staff, and have no quota on claims or resets.
- A gym has at most 2,000 lines, a line at most 32 neighbors, and a request's body at most 1 MiB.
