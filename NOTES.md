# Notes

## Rules that must always hold
These are in the words of a pair of students.

1. Our choice is confirmed, or a rescue is saved, only when there's a timetable in which every
   unfinished pair finishes.
2. A session that we chose is moved only when we choose another date for it. It goes only when it's
   cancelled or signed off, or we're withdrawn. So no repair, rescue or request for the rest of a
   fallback ever moves or removes one.
3. We're never timetabled for an experiment before its prerequisite. Our upcoming bookings are in
   order along every chain of prerequisites, even if the experiments between them aren't booked.
4. We never find another pair at our bench, and are never due at two benches at once. Bookings keep
   to this and to rule 3 even while they're suspended, or we're stranded.
5. We're never timetabled at a broken bench, on an afternoon that we don't attend, or in the past.
6. If we can't finish, the instructor sees that we're stranded. A change's reply and the timetable
   agree on who is, and why, unless something else has changed, an afternoon has started or a day has
   ended.
7. An alternative that we're offered is confirmed if we choose it before anything else changes.
8. While nobody is stranded, each fallback session of ours that hasn't started is among that
   experiment's safe dates exactly when its `move_first` is empty. If we cancel the bookings that it
   names, and nothing else changes, we can then book that session.
9. When we book the rest of our fallback, we get each session on the date that it showed just before,
   or else we're refused and nothing changes.
10. Planning a rescue changes nothing. If the instructor cancels what a plan names and then sends it,
    it's accepted, so long as nothing else has changed and no afternoon has started or day ended.
11. A bench's outages last until the instructor replaces them, whatever happens to the term.
12. Once a new instructor is added, no earlier one can read or change the course.

Rule 8 has one limit: it can fail for a pair whose bookings are already out of order with each other.
No request can make them so, but an early version could save them, and a clock that's set back past
midnight can revive a missed one. The pair's choices then get `out_of_order` until it moves or cancels
one of the two, and `move_first` leaves them out unless they clash with the fallback date.

## Other rules

### Bookings
- A pair books only experiments that it still needs.
- Once an afternoon starts, it can't be booked or used as a fallback. A pair can't cancel that session
  either, unless it's suspended. It may move it to a safe date, and may then cancel the new booking.
- A suspended booking keeps its bench, and its pair can't book another for that afternoon, though the
  pair's fallback may use that afternoon. It stands again when the obstacle goes, even if that strands
  a pair.
- `move_first` is sorted, has no repeats, and counts a booking until midnight on its day. It doesn't
  depend on which date was refused, which are safe, whether other pairs are stranded, or who asks.
- With nothing to book, a request for the rest of a fallback gets an empty `booked` and changes
  nothing, whoever else is stranded. A pair that's stranded itself is still refused.
- That request's faults are reported in this order: the pair is stranded, its own bookings are in the
  way, and another pair couldn't finish.

### Stranded pairs
- A pair that lets too many afternoons go by is stranded.
- When not everyone fits, pairs whose plans still work come first, then those whose plans were
  disturbed, and then those that had none. Ties go by name. That needn't strand the fewest pairs.
- For that order, a change goes by the plans that pairs are shown just before it. When only time has
  passed, the plans that count are those of the last change. Having less to do, as after a sign-off,
  doesn't disturb a plan. A pair that was stranded for want of a sign-off counts as having no plan
  when it gets one.

### The instructor's changes
- A change is saved even if it strands a pair, unless it's a rescue. It gets 409 if it contradicts a
  pair's record, as by dropping an experiment that's booked, or putting bookings or sign-offs out of
  order. Two bookings that were already out of order don't count against it.
- A pair's required set has to include each prerequisite that it hasn't done.
- A sign-off needs no booking, and removes any that there is. Taking it back doesn't restore that.
- An experiment that's out of the term keeps its sign-offs for when it comes back. Meanwhile its bench
  isn't listed, and setting its outages gets 404.
- Withdrawing a pair deletes its account, its bookings and its sign-offs.

### Rescues
- A plan allows for each suspended booking that its steps make stand again, whoever holds it. So there
  may be a plan even though taking every allowed step would strand a pair.
- A plan's lists are sorted. It's `minimal` unless the search gave up before it was sure of that, but
  needn't have the fewest steps.
- In planning a rescue, only stranded pairs' `extra` lists count towards the limit of 256. Every
  offered date counts for each of them, even one that it attends anyway.
- A rescue's faults are reported in this order: an unknown pair, a date that has started, and too many
  dates. A date that has started gets `too_late` even if it's already there.
- A date that's repeated in a rescue or an offer counts once. A rescue's body may be up to 2 MB.
