// A timetable, and the check that each one passes before it's used. The search is only trusted to
// propose one.
import time { Date }
import ./course { Course, Pair, Sessions }
import ./promises
import ./term { Name, Now }

// Each pair's plan for the rest of the term. A stranded pair has none.
pub type Timetable = Map<Name, Sessions>

pub fn passes_check(course: Course, now: Now, timetable: Timetable) -> Bool {
  claim if result { promises.is_sound(course, now, timetable) }

  benches_are_unshared(course, timetable) and timetable.all((name, plan) => {
    course.pairs.get(name) is some(pair) and plan_works(course, now, pair, plan)
  })
}

// Whether it passes the check, and leaves no pair out.
pub fn is_full(course: Course, now: Now, timetable: Timetable) -> Bool {
  course.pairs.all((name, _) => timetable.has(name)) and passes_check(course, now, timetable)
}

// For a timetable that was proposed for every pair. If it isn't full, the search has a bug.
pub fn assert_full(course: Course, now: Now, timetable: Timetable) {
  if not is_full(course, now, timetable) { panic("the search proposed a bad timetable") }
}

// Whether a plan would see a pair through if there were no other pairs.
pub fn plan_works(course: Course, now: Now, pair: Pair, plan: Sessions) -> Bool {
  course.term.experiments.all((experiment, _) => pair.needs(experiment) == plan.has(experiment))
    and pair.bookings.all((experiment, date) => {
      not course.stands(now, pair, experiment, date) or plan.get(experiment) == date
    })
    and plan.all((experiment, date) => {
      course.stands(now, pair, experiment, date)
        and (now.is_before(date) or pair.bookings.get(experiment) == date)
        and is_prepared(course, pair, plan, experiment, date)
        and plan.all((other, other_date) => other_date != date or other == experiment)
    })
}

fn is_prepared(course: Course, pair: Pair, plan: Sessions, name: Name, date: Date) -> Bool {
  course.term.experiments.get(name) is some(experiment) and experiment.after.all(earlier => {
    pair.done.has(earlier) or (plan.get(earlier) is some(first) and first < date)
  })
}

// If the plans and the bookings all agree with one list of occupants, no two of them can clash.
fn benches_are_unshared(course: Course, timetable: Timetable) -> Bool {
  claim if result { promises.shares_no_bench(course, timetable) }

  var occupants = Map<Name, Map<Date, Name>>()
  for name, plan in timetable {
    for bench, date in plan { occupants.get_or_insert(bench, Map())[date] = name }
  }

  timetable.all((name, plan) => plan.all((bench, date) => occupants.get(bench)?.get(date) == name))
    and course.pairs.all((name, pair) => {
      pair.bookings.all((bench, date) => (occupants.get(bench)?.get(date) else name) == name)
    })
}
