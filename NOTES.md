# Notes

## Open questions
None.

## Rules that must always hold
1. Our choice is confirmed only when there's a timetable in which every unfinished pair finishes.
2. A session that we chose is never moved, except by us. It goes only when it's cancelled or signed
   off, or we're withdrawn.
3. We're never timetabled for an experiment before its prerequisite, and our upcoming bookings are in
   order.
4. We never find another pair at our bench, and are never due at two benches at once. Bookings keep
   to this and to rule 3 even while they're suspended, or we're stranded.
5. We're never timetabled at a broken bench, on an afternoon that we don't attend, or in the past.
6. If we can't finish, the instructor sees that we're stranded.
7. An alternative that we're offered is confirmed if we choose it before anything else changes.
8. While nobody is stranded, each fallback session of ours that hasn't started is among that
   experiment's safe dates exactly when its `move_first` is empty.
9. While nobody is stranded, if we cancel the bookings that `move_first` names, and nothing else
   changes, we can then book that fallback session.
10. A rescue is saved only with a timetable in which every pair finishes.
11. If the instructor cancels what a plan names and then sends it, it's accepted, so long as nothing
    else has changed and no afternoon has started or day ended.
12. Neither planning a rescue nor carrying it out moves or removes a booking, and planning changes
    nothing.
13. When we book the rest of our fallback, each booking is on the date that it showed just before.
14. That request makes all of those bookings or none, and a refusal changes nothing.
15. It never moves or removes a booking, ours or anyone's.
16. A change's reply and the timetable agree on who is stranded, and why, unless something else has
    changed, an afternoon has started or a day has ended.
17. A bench's outages last until the instructor replaces them, whatever happens to the term.
18. Once a new instructor is added, no earlier one can read or change the course.

Rules 8 and 9 have one limit: they can fail for a pair whose bookings are already out of order with
each other. No request can make them so, but an early version could save them, and a clock that's set
back past midnight can revive a missed one. The pair's choices then get `out_of_order` until it moves
or cancels one of the two, and `move_first` leaves them out unless they clash with the fallback date.

## Other rules
- An experiment takes one pair one whole afternoon. A pair books only experiments that it still needs.
- Only the instructor's sign-off completes an experiment. A booking that isn't signed off by midnight
  counts as missed, and the pair needs another afternoon until it is.
- Once an afternoon starts, it can't be booked or used as a fallback. A pair can't cancel that
  session either, unless it's suspended. It may move it to a safe date, and may then cancel the new
  booking. Bookings aren't a record of attendance.
- The instructor may cancel a pair's booking, but can't make or move one.
- One stranded pair stops every choice that leaves anyone stranded.
- A fallback session isn't a booking, and any change may move it. A pair that lets too many afternoons
  go by is stranded.
- A booking is suspended if its bench breaks, its afternoon is dropped from the term, or its pair
  stops attending then. It stays in place, and the fallback holds a make-up session. It keeps its
  bench, and its pair can't book another for that afternoon, though the pair's fallback may use that
  afternoon. It stands again when the obstacle goes, even if that strands a pair.
- `move_first` names, once each and sorted, just the pair's bookings for other experiments that are on
  the fallback date or out of order with it, in either direction and along any chain. That holds
  whether or not other dates are safe or other pairs are stranded. A booking whose day has gone by
  bars nothing, but today's does until midnight. The instructor sees the same list.
- A stranded pair keeps its bookings, and has no fallback.
- Booking the rest of a fallback makes ordinary bookings, and passes over each experiment that has
  one, even if that's missed or suspended. A stranded pair is refused even with nothing to book. Any
  other pair with nothing to book gets an empty `booked`, whoever is stranded, and nothing changes.
- That request is refused, and books nothing, where it would break rule 1, 3 or 4. Its faults are
  reported in this order: the pair is stranded, its own bookings are in the way, and another pair
  couldn't finish.
- When not everyone fits, pairs whose plans still work come first, then those whose plans were
  disturbed, and then those that had none. Ties go by name. That needn't strand the fewest pairs.
  Having less to do, as after a sign-off, doesn't disturb a plan.
  A change goes by the plans that pairs are shown just before it. When only time has passed, the
  plans that count are those of the last change. A pair that was stranded for want of a sign-off
  counts as having no plan when it gets one.
- The instructor's change is saved even if it strands a pair, unless it's a rescue. It gets 409 if it
  contradicts a pair's record, as by dropping an experiment that's booked, or putting bookings or
  sign-offs out of order. Two bookings that were already out of order don't count against it.
- Upcoming bookings stay in order along a whole chain of prerequisites, even if they're suspended, or
  the experiments between them aren't booked.
- A pair's required set has to include each prerequisite that it hasn't done.
- A sign-off needs no booking, and removes any that there is. Taking it back doesn't restore that.
- An experiment that's out of the term keeps its outages and sign-offs for when it comes back.
  Meanwhile its bench isn't listed, and setting its outages gets 404.
- Withdrawing a pair deletes its account, its bookings and its sign-offs.
- Searches aren't rationed, for one pair or for all.
- A rescue plan opens only offered dates. It gives `extra` dates to, and cancels bookings of, only the
  pairs that are stranded now. It never cancels a session that has started, even a suspended one.
- A plan allows for each suspended booking that its steps make stand again, whoever holds it. So there
  may be a plan even though taking every allowed step would strand a pair.
- Nothing can be left out of a `minimal` plan, and none of its cancellations could be avoided with
  other offered dates. It needn't have the fewest steps.
- The `stranded` of `no_plan` is as it would be with every offered date opened and given to each
  stranded pair, and all of those pairs' bookings that haven't started cancelled.
- In planning a rescue, only stranded pairs' `extra` lists count towards the limit of 256. Every
  offered date counts for each of them, even one that it attends anyway.
- A rescue's faults are reported in this order: an unknown pair, a date that has started, and too many
  dates. A date that has started gets `too_late` even if it's already there.
- A date that's repeated in a rescue or an offer counts once. A rescue's body may be up to 2 MB.
