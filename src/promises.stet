// What the service promises of a timetable and of the bookings, for claims to name. These are
// written from the stored facts alone, and call none of the code that they judge.
import time { Date }
import ./course { Course, Pair }
import ./term { Name, Now, Term }
import ./timetable { Timetable }

pub spec fn is_outstanding(pair: Pair, experiment: Name) -> Bool {
  is_required = match pair.enrolment.required {
    some(required) => required.has(experiment)
    none => true
  }

  is_required and not pair.done.has(experiment)
}

pub spec fn can_take_place(course: Course, pair: Pair, experiment: Name, date: Date) -> Bool {
  enrolment = pair.enrolment
  is_out_of_use = course.outages.get(experiment) is some(outages) and any outage in outages {
    outage.from <= date and not (outage.through is some(last) and last < date)
  }

  course.term.afternoons.has(date)
    and (enrolment.extra.has(date) or enrolment.weekdays.any(day => day.number == date.weekday()))
    and not enrolment.absent.has(date)
    and not is_out_of_use
}

// The pair has a session for each required experiment that it hasn't done.
pub spec fn finishes(course: Course, timetable: Timetable, name: Name) -> Bool {
  course.pairs.get(name) is some(pair)
    and timetable.get(name) is some(plan)
    and every experiment, _ in course.term.experiments {
      if is_outstanding(pair, experiment) { plan.has(experiment) }
    }
}

// A pair's plan has each session that it chose on the date that it chose, unless that date is past
// or the session can't take place.
pub spec fn keeps_choices(course: Course, now: Now, timetable: Timetable) -> Bool {
  every name, plan in timetable {
    course.pairs.get(name) is some(pair) and every experiment, date in pair.bookings {
      if now.today <= date and can_take_place(course, pair, experiment, date) {
        plan.get(experiment) == date
      }
    }
  }
}

// Each prerequisite of a session is done, or has a session on an earlier date.
pub spec fn puts_prerequisites_first(course: Course, timetable: Timetable) -> Bool {
  every name, plan in timetable {
    course.pairs.get(name) is some(pair) and every bench, date in plan {
      course.term.experiments.get(bench) is some(experiment) and every earlier in experiment.after {
        pair.done.has(earlier) or (plan.get(earlier) is some(first) and first < date)
      }
    }
  }
}

// No other pair has a session's bench on that date, either in its plan or by a booking.
pub spec fn shares_no_bench(course: Course, timetable: Timetable) -> Bool {
  every name, plan in timetable {
    every bench, date in plan {
      (every other, theirs in timetable { other == name or theirs.get(bench) != date })
        and (every other, pair in course.pairs {
          other == name or pair.bookings.get(bench) != date
        })
    }
  }
}

pub spec fn has_one_bench_at_a_time(timetable: Timetable) -> Bool {
  every _, plan in timetable {
    every bench, date in plan {
      every other, other_date in plan { other == bench or other_date != date }
    }
  }
}

// Each session can take place. It has yet to start, unless it's one that was booked for today.
pub spec fn can_be_attended(course: Course, now: Now, timetable: Timetable) -> Bool {
  every name, plan in timetable {
    course.pairs.get(name) is some(pair) and every bench, date in plan {
      can_take_place(course, pair, bench, date)
        and now.today <= date
        and (now.today < date or not now.has_started or pair.bookings.get(bench) == date)
    }
  }
}

// All of the above, for the pairs that the timetable includes.
pub spec fn is_sound(course: Course, now: Now, timetable: Timetable) -> Bool {
  (every name, _ in timetable { finishes(course, timetable, name) })
    and keeps_choices(course, now, timetable)
    and puts_prerequisites_first(course, timetable)
    and shares_no_bench(course, timetable)
    and has_one_bench_at_a_time(timetable)
    and can_be_attended(course, now, timetable)
}

// The rest are about bookings, whether or not they're suspended, or their pair is stranded.

pub spec fn share_no_booking(pair: Pair, rival: Pair) -> Bool {
  every bench, date in pair.bookings { rival.bookings.get(bench) != date }
}

pub spec fn books_one_bench_a_day(pair: Pair) -> Bool {
  every bench, date in pair.bookings {
    every other, other_date in pair.bookings { other == bench or other_date != date }
  }
}

// Whether a chain of at most this many prerequisites leads back from one experiment to the other.
pub spec fn follows(term: Term, later: Name, earlier: Name, steps: Int) -> Bool {
  steps > 0 and term.experiments.get(later) is some(experiment) and any before in experiment.after {
    before == earlier or follows(term, before, earlier, steps - 1)
  }
}

// A chain's length, with no limit.
pub spec data Steps { count: Int }

pub spec fn must_follow(term: Term, later: Name, earlier: Name) -> Bool {
  any steps: Steps { follows(term, later, earlier, steps.count) }
}

pub proof fn order_ignores_afternoons(term: Term, other: Term) {
  require identical(term.experiments, other.experiments)
  claim every later: Name, earlier: Name {
    must_follow(term, later, earlier) == must_follow(other, later, earlier)
  }

  prove every steps: Steps, later: Name, earlier: Name {
    follows(term, later, earlier, steps.count) == follows(other, later, earlier, steps.count)
  } by {
    chains_ignore_afternoons(term, other, steps.count)
  }
}

proof fn chains_ignore_afternoons(term: Term, other: Term, steps: Int) {
  require identical(term.experiments, other.experiments)
  claim every later: Name, earlier: Name {
    follows(term, later, earlier, steps) == follows(other, later, earlier, steps)
  }

  if steps > 0 { chains_ignore_afternoons(term, other, steps - 1) }
}

// No upcoming booking comes before that of a prerequisite, or of a prerequisite's prerequisite.
pub spec fn books_in_order(term: Term, now: Now, pair: Pair) -> Bool {
  every later, date in pair.bookings {
    every earlier, first in pair.bookings {
      if now.today <= date and must_follow(term, later, earlier) { first <= date }
    }
  }
}

// The pair's upcoming booking for the later experiment comes before that for the earlier.
pub spec fn is_out_of_order(term: Term, now: Now, pair: Pair, later: Name, earlier: Name) -> Bool {
  pair.bookings.get(later) is some(date)
    and pair.bookings.get(earlier) is some(first)
    and now.today <= date < first
    and must_follow(term, later, earlier)
}

// A change has put two of the pair's bookings out of order that weren't before. It may have changed
// the time zone, so each course has its own time.
pub spec fn adds_disorder(before: Course, then: Now, after: Course, now: Now, name: Name) -> Bool {
  after.pairs.get(name) is some(pair) and any later, _ in pair.bookings {
    any earlier, _ in pair.bookings {
      is_out_of_order(after.term, now, pair, later, earlier)
        and not (before.pairs.get(name) is some(was)
          and is_out_of_order(before.term, then, was, later, earlier))
    }
  }
}

// The pair has an upcoming booking for the other experiment, which is on that date or would be out
// of order with a booking of this one then.
pub spec fn is_in_the_way(
  term: Term,
  now: Now,
  pair: Pair,
  other: Name,
  experiment: Name,
  date: Date,
) -> Bool {
  other != experiment
    and pair.bookings.get(other) is some(booked)
    and now.today <= booked
    and (booked == date
      or (booked < date and must_follow(term, other, experiment))
      or (date < booked and must_follow(term, experiment, other)))
}
