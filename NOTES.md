# Notes

## Open questions
None.

## What must always hold
1. Neighboring routes never have the same hold color.
2. A reset, or a day of them, never drops a band below its minimum, going by the wall and the minimums at the moment of approval. A day is judged on the wall as the whole of it leaves it.
3. The wall changes only when a reset is approved, and then all of that reset goes up at once.
4. Only the head setter approves a reset or a day, or chooses a minimum.
5. A line is claimed by one setter at a time, and nobody can take over another's claim. Only its holder can hand it over, and it goes straight to the setter whom they named, with no moment when it's unclaimed.
6. A reset changes only lines that its setter has claimed.
7. Every claim and every pending reset belongs to a setter who still exists.
8. No other setter has the head setter's name.
9. A day goes up whole or not at all, with exactly the resets that the head setter named.
10. A reset is in at most one open day, and an open day holds only pending resets.
11. A day's preview tells the truth: a nonempty open day, named rightly, is approved exactly when it shows no clash and no blocking band.
12. A handover changes no route, and no other line's holder.
13. A setter who repeats an accepted proposal under its key learns that reset's id, and no second reset is made.
14. A page carries on from where the caller's `next` left off, or is refused. Paging shows, exactly once, each item that stays in the list throughout.

## Other rules
- A band that's already under its minimum blocks only a reset or a day that leaves it with fewer routes than it had.
- The head setter may approve their own reset.
- Colors and minimums are judged at approval, and not when a reset is proposed. A reset whose approval is refused stays pending, and can be approved later.
- A line is in at most one pending reset. To change a reset, its setter withdraws it and proposes another. They also have to withdraw it before they hand one of its lines to another setter, since a handover that did so unasked would drop its other lines and change its day.
- Rejecting a reset, withdrawing it or removing its setter takes it out of its day. A day that's left empty stays open.
- A request about a day is refused first for an unknown day or reset (404), then for being about another setter's reset (403 `not_yours`), and then for a day that isn't open, whether or not the day holds that reset. On the head setter's routes, 403 for anyone else and 400 for a bad body come before those.
- An id in a day's approval that isn't any reset's gets `day_changed`, like any other that isn't in the day.
- A setter keeps their claims when their reset is rejected or withdrawn. Claims don't expire.
- A minimum may be set higher than the number of routes on the wall.
- Two lines can't be made neighbors while their routes share a color. Removing a line doesn't make its neighbors into neighbors of each other.
- Claiming a line that you hold, linking lines that are neighbors, and parting lines that aren't, all succeed and change nothing.
- A lost token is replaced by removing the setter and adding them again, which releases their claims. The head setter's is replaced by restarting with a new `HEAD_TOKEN`.
- A removed setter's writes and new requests stop at once, but a read that had begun may finish.
- A page's `next` doesn't expire, and any setter may use it. The server doesn't record which it gave, so it takes one that's rightly formed for any item that has ever been in that list.
- Days and decided resets are kept for good, with no limit, and a reset stays under its setter's name. Setters are trusted staff, and have no quota on claims or resets.
- A gym has at most 2,000 lines, a line at most 32 neighbors, and a request's body at most 1 MiB.
