// Adds make-up dates to the term and to pairs' enrolments, if that lets every pair finish.
import time { Date }
import ./choices { Confirmation }
import ./course { Course }
import ./planner { Planner, Proposal, max_effort }
import ./repair { Stranding, repair }
import ./term { Dates, Name, Now }
import ./timetable { Timetable, passes_check }

// The dates to add to the term, and to some pairs' `extra`.
pub data Additions { open: List<Date>, extra: Map<Name, List<Date>> }

pub type Refusal =
  | too_late
  | too_many_dates
  | would_strand(Map<Name, Stranding>)
  | no_plan(Map<Name, Stranding>)
  | undecided

// Returns the course with the dates added and a full timetable for it, or fails with a Refusal.
pub fn carry_out(
  course: Course,
  now: Now,
  held: Timetable,
  additions: Additions,
  effort: Int = max_effort,
) -> Confirmation {
  rescued = widen(course, now, additions)
  repaired = repair(rescued, now, held, effort)
  if repaired.stranded.is_empty() {
    return Confirmation { course: rescued, timetable: repaired.timetable }
  }

  proposal = propose_afresh(rescued, now, effort)
  :found(timetable) = proposal else {
    is_certain = proposal is :impossible
      or repaired.stranded.any((_, stranding) => stranding.reason is not :undecided)
    fail if is_certain { Refusal.would_strand(repaired.stranded) } else { Refusal.undecided }
  }

  is_full = rescued.pairs.all((name, _) => timetable.has(name))
  if not (is_full and passes_check(rescued, now, timetable)) {
    panic("the search proposed a bad timetable")
  }

  Confirmation { course: rescued, timetable }
}

// A rescue's last resort. Each cancellation changes the held timetable, and this search doesn't
// depend on that. So a plan can be tried against it before its bookings are cancelled.
pub fn propose_afresh(course: Course, now: Now, effort: Int = max_effort) -> Proposal {
  var effort_left = 2 * effort
  Planner(course, now).decide(course.pairs.keys(), Map(), effort, edit effort_left)
}

fn Additions.has_started(self, now: Now) -> Bool {
  @open.any(date => not now.is_before(date))
    or @extra.any((_, dates) => dates.any(date => not now.is_before(date)))
}

// Adds the dates, unless they're wrong for a reason that takes no search to see.
pub fn widen(course: Course, now: Now, additions: Additions) -> Course {
  if additions.has_started(now) { fail Refusal.too_late }
  var widened = course
  widened.term.afternoons = joined(course.term.afternoons, additions.open)
  for name, dates in additions.extra {
    widened.pairs[name].enrolment.extra = joined(course.pairs[name].enrolment.extra, dates)
  }

  widened
}

// The new dates go at the end, in order.
fn joined(listed: Dates, dates: [Date]) -> Dates {
  var all: Set<Date> = copy listed
  all.extend(dates.sorted())
  Dates.of(all) else fail Refusal.too_many_dates
}
