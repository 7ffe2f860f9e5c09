// Small courses for the other tests. They're in March 2027, which begins on a Monday.
import time { Date }
import ./course { Course, Enrolment, Pair, Weekday }
import ./term { Experiment, Name, Now, Term }

pub fn march(day: Int) -> Date { Date.of(2027, 3, day) else panic("March has that day") }

pub fn morning_of(day: Int) -> Now { Now { today: march(day), has_started: false } }

pub fn pair_on(weekdays: [Weekday]) -> Pair {
  Pair { account: "", enrolment: Enrolment { weekdays: Set.of(weekdays) } }
}

// Ann's pair and Bo's come on Mondays, and have to do lenses and then michelson.
pub fn two_pairs(afternoons: [Int]) -> Course {
  var term = Term { afternoons: Set.of(afternoons.map(march)), experiments: Map() }
  term.experiments["michelson"] = Experiment { after: Set.of([Name("lenses")]) }
  term.experiments["lenses"] = Experiment {}

  var course = Course { term }
  course.pairs["ann"] = pair_on([:monday])
  course.pairs["bo"] = pair_on([:monday])
  course
}
