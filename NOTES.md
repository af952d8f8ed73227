# Notes

## What must always hold
1. Neighboring routes never have the same hold color.
2. A reset, or a day of them, never drops a band below its minimum, going by the wall and the minimums at the moment of approval. A day is judged on the wall as the whole of it leaves it.
3. The wall changes only when a reset or a day is approved, and then all of it goes up at once. A day goes up with exactly the resets that the head setter named.
4. Only the head setter approves a reset or a day, or chooses a minimum.
5. A line is claimed by one setter at a time, and nobody can take over another's claim. Only its holder can hand it over. It goes straight to the setter whom they named, with no moment when it's unclaimed, and the handover changes no route and no other line's holder.
6. A reset changes only lines that its setter has claimed.
7. Every claim and every pending reset belongs to a setter who still exists, and no other setter has the head setter's name.
8. A reset is in at most one open day, and an open day holds only pending resets.
9. A day's preview tells the truth: a nonempty open day, named rightly, is approved exactly when it shows no clash and no blocking band.
10. A setter who repeats an accepted proposal under its key learns that reset's id, and no second reset is made.
11. A page carries on from where the caller's `next` left off, or is refused. Paging shows, exactly once, each item that stays in the list throughout.

## Other rules
- The head setter may approve their own reset.
- Claims don't expire.
- Rejecting a reset, withdrawing it or removing its setter takes it out of its day. A day that's left empty stays open.
- A request about a day is refused first for an unknown day or reset (404), then for being about another setter's reset (403 `not_yours`), and then for a day that isn't open, whether or not the day holds that reset. On the head setter's routes, 403 for anyone else and 400 for a bad body come before those.
- An id in a day's approval that isn't any reset's gets `day_changed`, like any other that isn't in the day.
- A lost token is replaced by removing the setter and adding them again, which releases their claims. The head setter's is replaced by restarting with a new `HEAD_TOKEN`.
- A removed setter's writes and new requests stop at once, but a read that had begun may finish. Their past resets are still shown under their name.
- A page's `next` doesn't expire, and any setter may use it. The server doesn't record which it gave, so it takes one that's rightly formed for any item that has ever been in that list.
