// Courses that meet on Monday to Friday, and whose hundred pairs each attend on one of those. Week
// 1 starts on 2032-03-01.
import time { Date }
import ./course { Weekday }
import ./term { Experiment, Name, Term }

pub const pair_count = 100

// Monday is weekday 0.
pub fn day_of(week: Int, weekday: Int) -> Date {
  Date.of(2032, 3, 1)?.plus_days(7 * (week - 1) + weekday) else panic("that's within a year")
}

pub fn bench(number: Int) -> Name { Name("e{number}") }

pub fn pair(number: Int) -> Name { Name("p{number.zero_pad(2)}") }

pub fn weekday_of(pair_number: Int) -> Weekday { Weekday.all[pair_number % 5] }

// Each of `after` is an experiment and its prerequisites.
pub fn term_of(first_week: Int, last_week: Int, benches: Int, after: [(Int, List<Int>)]) -> Term {
  var term = Term { afternoons: Set(), experiments: Map() }
  for week in first_week..=last_week {
    for weekday in 0..5 { term.afternoons.add(day_of(week, weekday)) }
  }

  for number in 0..benches { term.experiments[bench(number)] = Experiment {} }
  for (later, earlier) in after {
    term.experiments[bench(later)].after = Set.of(earlier.map(bench))
  }

  term
}

// The hundred pairs can finish this in 30 weeks, and it ends with week 37.
pub fn large_term(first_week: Int = 1) -> Term {
  term_of(first_week, 37, 24, [
    (8, [0, 4, 6]),
    (9, [8]),
    (11, [8]),
    (12, [1]),
    (13, [3, 6]),
    (14, [5]),
    (15, [12]),
    (16, [8]),
    (18, [16]),
    (20, [15, 17]),
    (21, [10, 16]),
    (22, [1, 4, 9]),
    (23, [5, 22]),
  ])
}
