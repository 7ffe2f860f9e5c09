// Courses for the other tests. They're in March 2027, which begins on a Monday.
import time { Date }
import ./course { Course, Enrolment, Pair, Weekday }
import ./term { Experiment, Name, Now, Term, max_afternoons }

pub fn march(day: Int) -> Date { Date.of(2027, 3, day) else panic("March has that day") }

pub fn morning_of(day: Int) -> Now { Now { today: march(day), has_started: false } }

pub fn pair_on(weekdays: [Weekday]) -> Pair {
  Pair { account: "", enrolment: Enrolment { weekdays: Set.of(weekdays) } }
}

// Ann's pair and Bo's come on Mondays, and have to do lenses and then michelson.
pub fn two_pairs(afternoons: [Int]) -> Course {
  var term = Term { afternoons: Set.of(afternoons.map(march)), experiments: Map() }
  term.experiments["michelson"] = Experiment { after: Set.of([Name("lenses")]) }
  term.experiments["lenses"] = Experiment {}

  var course = Course { term }
  course.pairs["ann"] = pair_on([:monday])
  course.pairs["bo"] = pair_on([:monday])
  course
}

// The longest term. Its pairs attend on every afternoon, and have to do 16 basic experiments before
// any of 16 more.
pub fn long_course(pair_count: Size) -> Course {
  var course = Course { term: Term { afternoons: Set(), experiments: Map() } }
  for day in 0..max_afternoons {
    course.term.afternoons.add(march(1).plus_days(day) else panic("that's within a year"))
  }

  basics = Set.of(List.filled_by(16, number => Name("basic-{number}")))
  for name in basics { course.term.experiments[name] = Experiment {} }
  for number in 0..16 {
    course.term.experiments[Name("more-{number}")] = Experiment { after: basics }
  }

  for number in 0..pair_count { course.pairs[Name("pair-{number}")] = pair_on(Weekday.all) }
  course
}
