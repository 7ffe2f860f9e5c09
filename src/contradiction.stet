// The ways in which a pair's record can contradict itself or the term.
import time { Date }
import ./booking_order
import ./course { Course, Pair }
import ./promises
import ./term { Name, Now, Term }

pub type Contradiction =
  | unknown_experiment
  | prerequisite_not_required
  | prerequisite_not_done
  | booking_not_needed
  | out_of_order
  | pair_busy

// What bars a pair's own choice, given its record with that choice booked.
pub fn in_record(term: Term, now: Now, pair: Pair) -> Contradiction? {
  claim if result is none { promises.books_one_bench_a_day(pair) }
  claim if result is none { promises.books_in_order(term, now, pair) }

  if apart_from_order(term, pair) is some(found) { return found }
  if booking_order.has_bookings_in_order(term, now, pair) { none } else { :out_of_order }
}

// What in this pair's record bars one of the instructor's changes. Bookings that were already out
// of order don't, since the change didn't put them so.
pub fn in_change(before: Course, then: Now, after: Course, now: Now, name: Name) -> Contradiction? {
  require after.pairs.has(name)
  claim if result is some(:out_of_order) { promises.adds_disorder(before, then, after, now, name) }
  claim if result is none { not promises.adds_disorder(before, then, after, now, name) }

  if apart_from_order(after.term, after.pairs[name]) is some(found) { return found }
  if booking_order.adds_disorder(before, then, after, now, name) { :out_of_order } else { none }
}

fn apart_from_order(term: Term, pair: Pair) -> Contradiction? {
  if pair.enrolment.required is some(required)
      and not required.all(name => term.experiments.has(name)) {
    return :unknown_experiment
  }

  if not pair.bookings.all((name, _) => term.experiments.has(name) and pair.needs(name)) {
    return :booking_not_needed
  }

  if pair.bookings.any((name, date) => has_other_booking(pair, name, date)) { return :pair_busy }

  for name, experiment in term.experiments {
    for prerequisite in experiment.after {
      if pair.done.has(prerequisite) { continue }
      if pair.done.has(name) { return :prerequisite_not_done }
      if pair.needs(name) and not pair.needs(prerequisite) { return :prerequisite_not_required }
    }
  }

  none
}

fn has_other_booking(pair: Pair, experiment: Name, date: Date) -> Bool {
  pair.bookings.any((other, other_date) => other_date == date and other != experiment)
}
