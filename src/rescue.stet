// Adds make-up dates to the term and to pairs' enrolments, if that lets every pair finish.
import time { Date }
import ./budget { max_effort }
import ./choices { Confirmation }
import ./course { Course, Enrolment, Pair }
import ./planner { Planner, Proposal }
import ./promises
import ./repair { Stranding, repair }
import ./term { Dates, Name, Now, Term }
import ./timetable { Timetable, assert_full }

// The dates to add to the term, and to some pairs' `extra`.
pub data Additions { open: List<Date>, extra: Map<Name, List<Date>> }

pub type Refusal =
  | too_late
  | too_many_dates
  | would_strand(Map<Name, Stranding>)
  | no_plan(Map<Name, Stranding>)
  | undecided

// Returns the course with the dates added and a full timetable for it, or fails with a Refusal.
pub fn carry_out(
  course: Course,
  now: Now,
  held: Timetable,
  additions: Additions,
  effort: Int = max_effort,
) -> Confirmation {
  claim if succeeds { promises.is_sound(result.course, now, result.timetable) }
  claim if succeeds {
    every name, _ in course.pairs { promises.finishes(result.course, result.timetable, name) }
  }

  claim if succeeds { only_adds(additions, course, result.course) }

  rescued = widen(course, now, additions)
  repaired = repair(rescued, now, held, effort)
  if repaired.stranded.is_empty() {
    return Confirmation { course: rescued, timetable: repaired.timetable }
  }

  proposal = propose_afresh(rescued, now, effort)
  :found(timetable) = proposal else {
    is_certain = proposal is :impossible
      or repaired.stranded.any((_, stranding) => stranding.reason is not :undecided)
    fail if is_certain { Refusal.would_strand(repaired.stranded) } else { Refusal.undecided }
  }

  assert_full(rescued, now, timetable)
  Confirmation { course: rescued, timetable }
}

// A rescue's last resort. Each cancellation changes the held timetable, and this search doesn't
// depend on that. So a plan can be tried against it before its bookings are cancelled.
pub fn propose_afresh(course: Course, now: Now, effort: Int = max_effort) -> Proposal {
  var effort_left = 2 * effort
  Planner(course, now).try_search_then_auction(course.pairs.keys(), Map(), effort, edit effort_left)
}

fn Additions.has_started(self, now: Now) -> Bool {
  @open.any(date => not now.is_before(date))
    or @extra.any((_, dates) => dates.any(date => not now.is_before(date)))
}

// Adds the dates, unless they're wrong for a reason that takes no search to see.
pub fn widen(course: Course, now: Now, additions: Additions) -> Course {
  claim if succeeds { only_adds(additions, course, result) }

  if additions.has_started(now) { fail Refusal.too_late }
  var widened = course
  widened.term.afternoons = joined(course.term.afternoons, additions.open)
  spec term = widened.term
  for name, dates in additions.extra {
    invariant identical(widened.term, term) and identical(widened.outages, course.outages)
    invariant every other: Name { widened.pairs.has(other) == course.pairs.has(other) }
    invariant every other, was in course.pairs {
      if additions.extra.has(other) and not _rest.has(other) {
        gains_extra(was, widened.pairs[other], additions.extra[other])
      } else {
        identical(widened.pairs[other], was)
      }
    }

    widened.pairs[name].enrolment.extra = joined(course.pairs[name].enrolment.extra, dates)
  }

  widened
}

// The new dates go at the end, in order.
fn joined(listed: Dates, dates: [Date]) -> Dates {
  claim if succeeds {
    every date: Date { result.has(date) == (listed.has(date) or dates.has(date)) }
  }

  var all: Set<Date> = copy listed
  all.extend(dates.sorted())
  Dates.of(all) else fail Refusal.too_many_dates
}

// Just these dates are added, and everything else is as it was, including every booking.
spec fn only_adds(additions: Additions, before: Course, after: Course) -> Bool {
  identical(after.term, Term { ..before.term, afternoons: after.term.afternoons })
    and identical(after.outages, before.outages)
    and (every date: Date {
      after.term.afternoons.has(date)
        == (before.term.afternoons.has(date) or additions.open.has(date))
    })
    and (every name: Name { after.pairs.has(name) == before.pairs.has(name) })
    and every name, was in before.pairs {
      after.pairs.get(name) is some(pair)
        and gains_extra(was, pair, additions.extra.get(name) else [])
    }
}

spec fn gains_extra(before: Pair, after: Pair, dates: [Date]) -> Bool {
  extra = after.enrolment.extra
  identical(after, Pair { ..before, enrolment: Enrolment { ..before.enrolment, extra } })
    and every date: Date {
      extra.has(date) == (before.enrolment.extra.has(date) or dates.has(date))
    }
}
