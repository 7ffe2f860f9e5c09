// Decides whether a pair may have the sessions that it picks, and which others it could have.
import time { Date }
import ./budget { max_effort }
import ./contradiction { Contradiction }
import ./course { Course, Obstacle, Pair, Sessions }
import ./planner { Planner }
import ./promises
import ./term { Name, Now }
import ./timetable { Timetable, assert_full }

pub data Choice { pair: Name, experiment: Name, date: Date }

pub type Refusal =
  | stranded
  | too_late
  | bench_taken
  | obstacle(Obstacle)
  | contradiction(Contradiction)
  | would_strand
  | undecided

// The course with the choice booked, and a timetable in which every pair finishes it.
pub data Confirmation { course: Course, timetable: Timetable }

// Books a session, in place of any that the pair had for that experiment, or fails with a Refusal.
pub fn choose(
  course: Course,
  now: Now,
  held: Timetable,
  choice: Choice,
  effort: Int = max_effort,
) -> Confirmation {
  require course.pairs.has(choice.pair)
  claim if succeeds { promises.is_sound(result.course, now, result.timetable) }
  claim if succeeds {
    every name, _ in course.pairs { promises.finishes(result.course, result.timetable, name) }
  }

  claim if succeeds { only_adds(choice, course, result.course) }
  claim if succeeds { fits_the_other_bookings(choice, result.course, now) }
  claim if succeeds {
    result.timetable.get(choice.pair)?.get(choice.experiment) == choice.date
  }

  booked = with_booking(course, now, choice)
  timetable = full_timetable(booked, now, held, effort)
  prove timetable.has(choice.pair)
  prove promises.keeps_choices(booked, now, timetable)
  Confirmation { course: booked, timetable }
}

// The sessions of the pair's fallback whose experiments it has no booking for.
pub fn rest_of_fallback(course: Course, shown: Timetable, name: Name) -> Sessions {
  require course.pairs.has(name)
  claim succeeds == shown.has(name)
  claim if succeeds {
    every experiment: Name {
      result.get(experiment)
        == if course.pairs[name].bookings.has(experiment) {
          none
        } else {
          shown[name].get(experiment)
        }
    }
  }

  fallback = shown.get(name) else fail Refusal.stranded
  fallback.filter((experiment, _) => not course.pairs[name].bookings.has(experiment))
}

// Books all of those sessions together, or fails with a Refusal.
pub fn choose_the_rest(
  course: Course,
  now: Now,
  shown: Timetable,
  name: Name,
  effort: Int = max_effort,
) -> Confirmation {
  require course.pairs.has(name)
  claim if succeeds { promises.is_sound(result.course, now, result.timetable) }
  claim if succeeds {
    every other, _ in course.pairs { promises.finishes(result.course, result.timetable, other) }
  }

  claim if succeeds {
    shown.get(name) is some(fallback) and only_fills_in(name, fallback, course, result.course)
  }

  claim if succeeds {
    promises.books_one_bench_a_day(result.course.pairs[name])
      and promises.books_in_order(course.term, now, result.course.pairs[name])
  }

  var pair = course.pairs[name]
  sessions = rest_of_fallback(course, shown, name)
  for experiment, date in sessions {
    invariant every bench: Name {
      pair.bookings.get(bench)
        == if sessions.has(bench) and not _rest.has(bench) {
          sessions.get(bench)
        } else {
          course.pairs[name].bookings.get(bench)
        }
    }

    pair.bookings[experiment] = date
  }

  // A fallback keeps clear of everything but the pair's own suspended bookings.
  if contradiction.in_record(course.term, now, pair) is some(found) {
    fail Refusal.contradiction(found)
  }

  var booked = course
  booked.pairs[name] = pair
  Confirmation { course: booked, timetable: full_timetable(booked, now, shown, effort) }
}

// The pair keeps its bookings, and has the fallback's dates for the rest. All else is as it was.
spec fn only_fills_in(name: Name, fallback: Sessions, before: Course, after: Course) -> Bool {
  identical(after.term, before.term)
    and identical(after.outages, before.outages)
    and (every other: Name {
      other == name or identical(after.pairs.get(other), before.pairs.get(other))
    })
    and before.pairs.get(name) is some(was)
    and after.pairs.get(name) is some(pair)
    and identical(pair, Pair { ..was, bookings: pair.bookings })
    and every experiment: Name {
      pair.bookings.get(experiment) == (was.bookings.get(experiment) else fallback.get(experiment))
    }
}

// A timetable in which every pair finishes. If the held one is that already, it takes no effort.
fn full_timetable(course: Course, now: Now, held: Timetable, effort: Int) -> Timetable {
  var effort_left = effort
  timetable = match Planner(course, now).try_search(course.pairs.keys(), held, edit effort_left) {
    :found(proposed) => proposed
    :impossible => fail Refusal.would_strand
    :undecided => fail Refusal.undecided
  }

  assert_full(course, now, timetable)
  timetable
}

// Makes the booking, unless it's wrong for a reason that takes no search to see.
fn with_booking(course: Course, now: Now, choice: Choice) -> Course {
  require course.pairs.has(choice.pair)
  claim if succeeds { only_adds(choice, course, result) }
  claim if succeeds { fits_the_other_bookings(choice, result, now) }
  claim if succeeds {
    now.today <= choice.date
      and promises.can_take_place(result, result.pairs[choice.pair], choice.experiment, choice.date)
  }

  Choice { pair: name, experiment, date } = choice
  var pair = course.pairs[name]
  if not now.is_before(date) { fail Refusal.too_late }
  if course.obstacle(pair, experiment, date) is some(obstacle) { fail Refusal.obstacle(obstacle) }

  pair.bookings[experiment] = date
  if contradiction.in_record(course.term, now, pair) is some(found) {
    fail Refusal.contradiction(found)
  }

  if course.pairs.any((other, rival) => other != name and rival.bookings.get(experiment) == date) {
    fail Refusal.bench_taken
  }

  var booked = course
  booked.pairs[name] = pair
  booked
}

// The choice is booked, and everything else is as it was, including every other booking.
spec fn only_adds(choice: Choice, before: Course, after: Course) -> Bool {
  identical(after.term, before.term)
    and identical(after.outages, before.outages)
    and (every name: Name {
      name == choice.pair or identical(after.pairs.get(name), before.pairs.get(name))
    })
    and before.pairs.get(choice.pair) is some(was)
    and after.pairs.get(choice.pair) is some(pair)
    and identical(pair.enrolment, was.enrolment)
    and identical(pair.done, was.done)
    and pair.bookings.get(choice.experiment) == choice.date
    and every other: Name {
      other == choice.experiment or pair.bookings.get(other) == was.bookings.get(other)
    }
}

spec fn fits_the_other_bookings(choice: Choice, course: Course, now: Now) -> Bool {
  course.pairs.get(choice.pair) is some(pair)
    and promises.books_one_bench_a_day(pair)
    and promises.books_in_order(course.term, now, pair)
    and every name, rival in course.pairs {
      name == choice.pair or rival.bookings.get(choice.experiment) != choice.date
    }
}

// The dates, in order, on which a choice of this experiment would be confirmed. They share a few
// choices' worth of effort, so one that takes a very long search may be left out.
pub fn safe_dates(
  course: Course,
  now: Now,
  held: Timetable,
  pair: Name,
  experiment: Name,
) -> List<Date> {
  require course.pairs.has(pair)
  claim every date in result {
    choose(course, now, held, Choice { pair, experiment, date }) never fails
  }

  dates = course.term.afternoons.keys().sorted().filter(date => {
    now.is_before(date) and course.obstacle(course.pairs[pair], experiment, date) is none
  })

  effort = 4 * max_effort / max(dates.size, 4)
  dates.filter(date => {
    _ = choose(course, now, held, Choice { pair, experiment, date }, effort) catch _ {
      return false
    }

    true
  })
}
