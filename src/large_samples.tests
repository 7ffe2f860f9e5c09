// Names, dates and terms for the tests of large courses. Their terms start on Monday 2027-03-01.
import time { Date }
import ./course { Course, Weekday }
import ./samples { march, pair_on }
import ./term { Experiment, Name, Term, max_afternoons }

pub fn bench_name(number: Int) -> Name { Name("e{number}") }

pub fn pair_name(number: Int) -> Name { Name("p{number.zero_pad(2)}") }

pub fn days_after_start(days: Int) -> Date {
  march(1).plus_days(days) else panic("that's within a year")
}

// The first week is week 1.
pub fn day_of(week: Int, weekday: Weekday) -> Date {
  days_after_start(7 * (week - 1) + weekday.number - 1)
}

pub const working_days: List<Weekday> = [:monday, :tuesday, :wednesday, :thursday, :friday]

pub fn working_dates(first_week: Int, last_week: Int) -> List<Date> {
  var dates = List<Date>()
  for week in first_week..=last_week { dates += working_days.map(weekday => day_of(week, weekday)) }
  dates
}

// Spreads pairs evenly over Monday to Friday.
pub fn weekday_of(pair_number: Int) -> Weekday { working_days[pair_number % working_days.size] }

// A term that meets on Monday to Friday. Each of `after` is an experiment and its prerequisites.
pub fn weekly_term(
  first_week: Int,
  last_week: Int,
  benches: Int,
  after: [(Int, List<Int>)],
) -> Term {
  var term = Term { afternoons: Set.of(working_dates(first_week, last_week)), experiments: Map() }
  for number in 0..benches { term.experiments[bench_name(number)] = Experiment {} }
  for (later, earlier) in after {
    term.experiments[bench_name(later)].after = Set.of(earlier.map(bench_name))
  }

  term
}

// A hundred pairs, spread evenly, can finish this in 30 weeks. It ends with week 37.
pub fn large_term(first_week: Int = 1) -> Term {
  weekly_term(first_week, 37, 24, [
    (8, [0, 4, 6]),
    (9, [8]),
    (11, [8]),
    (12, [1]),
    (13, [3, 6]),
    (14, [5]),
    (15, [12]),
    (16, [8]),
    (18, [16]),
    (20, [15, 17]),
    (21, [10, 16]),
    (22, [1, 4, 9]),
    (23, [5, 22]),
  ])
}

// The longest term. Its pairs attend on every afternoon, and have to do 16 basic experiments before
// any of 16 more.
pub fn long_course(pair_count: Size) -> Course {
  afternoons = Set.of(List.filled_by(max_afternoons, days_after_start))
  var course = Course { term: Term { afternoons, experiments: Map() } }

  basics = Set.of(List.filled_by(16, number => Name("basic-{number}")))
  for name in basics { course.term.experiments[name] = Experiment {} }
  for number in 0..16 {
    course.term.experiments[Name("more-{number}")] = Experiment { after: basics }
  }

  for number in 0..pair_count { course.pairs[pair_name(number)] = pair_on(Weekday.all) }
  course
}
