# Notes

## Open questions
- **What if a band is already under its minimum,** as in a new gym, or after the head setter raises one? SPEC.md refuses a reset that would "drop a band below its minimum". We refuse a reset that leaves a band both under its minimum and with fewer routes than it had. So a short band can't lose a route, but it doesn't block resets that leave it alone or only partly fill it.
- **May the head setter approve their own reset?** We say yes, since nobody else could.

## What must always hold
1. Neighboring routes never have the same hold color.
2. A reset never drops a band below its minimum, going by the wall and the minimums at the moment of approval.
3. The wall changes only when a reset is approved, and then all of that reset goes up at once.
4. Only the head setter approves a reset or chooses a minimum.
5. A line is claimed by one setter at a time, and nobody can take over another's claim.
6. A reset changes only lines that its setter has claimed.
