// Works out which of the offered dates, and which cancellations, would let every pair finish.
import json { Json }
import time { Date }
import ./budget { max_effort }
import ./course { Course, Pair }
import ./repair { Repair, repair }
import ./rescue { Additions, Refusal }
import ./steps { Cure, Step }
import ./term { Name, Now }
import ./timetable { Timetable }

pub data Plan is Json {
  open: List<Date>,
  extra: Map<Name, List<Date>>,
  cancel: Map<Name, List<Name>>,
  minimal: Bool,
}

pub fn Plan.additions(self) -> Additions { Additions { open: @open, extra: @extra } }

// Fails with a Refusal if it finds no plan. `shown` is what the pairs are shown now. A plan takes
// many searches, but no other request has to wait for them.
pub fn plan(
  course: Course,
  now: Now,
  shown: Repair,
  offered: [Date],
  effort: Int = 6 * max_effort,
) -> Plan {
  claim if succeeds {
    every step: Step {
      if result.takes(step) {
        is_allowed(course, now, shown.stranded.keys(), offered, step)
      }
    }
  }

  // Cancellations may leave any timetable held.
  claim every held: Timetable {
    if succeeds and (not result.cancel.is_empty() or identical(held, shown.timetable)) {
      rescue.carry_out(cancelled(course, result.cancel), now, held, result.additions()) never fails
    }
  }

  (stranded, dates) = (shown.stranded.keys().sorted(), Set.of(offered).keys().sorted())
  check_offer(course, now, stranded, dates)
  allowed = allowed_steps(course, now, stranded, dates)

  // The claim about a plan's steps is proved without this, but only by a long search.
  prove every step in allowed {
    is_allowed(course, now, shown.stranded.keys(), offered, step)
  }

  cures = match steps.find_cures(course, now, shown.timetable, allowed, effort) {
    :found(found) => found
    :impossible =>
      fail Refusal.no_plan(repair(steps.take_all(course, allowed), now, shown.timetable).stranded)
    :undecided => fail Refusal.undecided
  }

  for cure in cures {
    proposed = write_out(cure, allowed)
    if will_be_accepted(course, now, shown.timetable, proposed) { return proposed }
  }

  fail Refusal.undecided
}

// An offer is refused as `too_late` or `too_many_dates` if a rescue that used all of it would be.
// Only that failure matters here, so the widened course isn't kept.
fn check_offer(course: Course, now: Now, stranded: [Name], dates: [Date]) {
  everything = Additions { open: dates, extra: Map.of(stranded, name => (name, copy dates)) }
  _ = rescue.widen(course, now, everything)
}

spec fn Plan.takes(self, step: Step) -> Bool {
  match step {
    :open(date) => @open.has(date)
    :extra(name, date) => @extra.get(name) is some(dates) and dates.has(date)
    :cancel(name, experiment) =>
      @cancel.get(name) is some(experiments) and experiments.has(experiment)
  }
}

spec fn is_allowed(
  course: Course,
  now: Now,
  stranded: [Name],
  offered: [Date],
  step: Step,
) -> Bool {
  match step {
    :open(date) => offered.has(date)
    :extra(name, date) => stranded.has(name) and offered.has(date)
    :cancel(name, experiment) => stranded.has(name)
      and course.pairs.get(name)?.bookings.get(experiment) is some(date)
      and (now.today < date or (now.today == date and not now.has_started))
  }
}

// In the order that a plan lists them. It leaves out those that would change nothing.
fn allowed_steps(course: Course, now: Now, stranded: [Name], dates: [Date]) -> Set<Step> {
  claim every step in result { is_allowed(course, now, stranded, dates, step) }

  var allowed = Set<Step>()
  for date in dates {
    if not course.term.afternoons.has(date) { allowed.add(:open(date)) }
  }

  for name in stranded {
    pair = course.pairs[name]
    for date in dates {
      is_of_use = not pair.enrolment.attends(date) and not pair.enrolment.absent.has(date)
      if is_of_use { allowed.add(:extra(name, date)) }
    }

    for experiment in pair.bookings.keys().sorted() {
      if now.is_before(pair.bookings[experiment]) { allowed.add(:cancel(name, experiment)) }
    }
  }

  allowed
}

fn write_out(cure: Cure, allowed: Set<Step>) -> Plan {
  claim every step: Step {
    if result.takes(step) { allowed.has(step) }
  }

  var written = Plan { open: [], extra: Map(), cancel: Map(), minimal: cure.is_minimal }
  for step in allowed {
    if not cure.steps.has(step) { continue }
    match step {
      :open(date) => written.open.push(date)
      :extra(name, date) => written.extra.get_or_insert(name, []).push(date)
      :cancel(name, experiment) => written.cancel.get_or_insert(name, []).push(experiment)
    }
  }

  written
}

// Nothing is saved of the timetable that a plan was found with, so a rescue has to find another.
// This makes the searches that the rescue is sure to make.
fn will_be_accepted(course: Course, now: Now, held: Timetable, proposed: Plan) -> Bool {
  rescued = rescue.widen(cancelled(course, proposed.cancel), now, proposed.additions())
  (proposed.cancel.is_empty() and repair(rescued, now, held).stranded.is_empty())
    or rescue.propose_afresh(rescued, now) is :found(_)
}

fn cancelled(course: Course, bookings: Map<Name, List<Name>>) -> Course {
  claim identical(result.term, course.term) and identical(result.outages, course.outages)
  claim every name: Name { result.pairs.has(name) == course.pairs.has(name) }
  claim every name, was in course.pairs {
    loses_only(was, result.pairs[name], bookings.get(name) else [])
  }

  var after = course
  for name, experiments in bookings {
    invariant identical(after.term, course.term) and identical(after.outages, course.outages)
    invariant every other: Name { after.pairs.has(other) == course.pairs.has(other) }
    invariant every other, was in course.pairs {
      if bookings.has(other) and not _rest.has(other) {
        loses_only(was, after.pairs[other], bookings[other])
      } else {
        identical(after.pairs[other], was)
      }
    }

    after.pairs[name].bookings.retain((experiment, _) => not experiments.has(experiment))
  }

  after
}

spec fn loses_only(before: Pair, after: Pair, experiments: [Name]) -> Bool {
  identical(after, Pair { ..before, bookings: after.bookings }) and every experiment: Name {
    after.bookings.get(experiment)
      == if experiments.has(experiment) { none } else { before.bookings.get(experiment) }
  }
}
