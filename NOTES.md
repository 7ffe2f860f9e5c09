# Notes

## Open questions
- **Should one stranded pair stop everyone's bookings?** SPEC.md confirms a choice only with a
  timetable for *every* unfinished pair, so it does. Until the instructor makes room, the only choice
  that's confirmed is one that leaves nobody stranded.
- **What becomes of a chosen session whose bench breaks?** It can't go ahead, and it mustn't be moved.
  So it stays where it is, suspended, and the fallback timetable holds a make-up session.
- **When is an experiment complete?** Only when the instructor signs it off. A booking that isn't
  signed off by midnight counts as missed, and the pair needs another afternoon until it is.

## Rules that must always hold
1. Our choice is confirmed only when there's a timetable in which every unfinished pair finishes.
2. A session that we chose is never moved, except by us.
3. We're never timetabled for an experiment before its prerequisite.
4. We never find another pair at our bench, and are never due at two benches at once.
5. We're never timetabled at a broken bench, on an afternoon that we don't attend, or in the past.
6. If we can't finish, the instructor sees that we're stranded.
7. An alternative that we're offered is confirmed if we choose it before anything else changes.
