// Drawn courses that meet on Monday to Friday, and whose hundred pairs each attend on one of those.
import random
import ./budget { max_effort }
import ./course { Course }
import ./draws { one_of }
import ./large_samples { pair_name, weekday_of, weekly_term }
import ./planner { Planner }
import ./repair { repair }
import ./samples { morning_of, pair_on }
import ./term { max_afternoons, max_experiments }
import ./timetable { passes_check }

const now = morning_of(1)
const pair_count = 100
const max_weeks = max_afternoons / 5

data Syllabus { benches: Int, after: List<(Int, List<Int>)> }

// The prerequisites are scattered, or come in stages, or are a few for each experiment.
fn draw_syllabus(edit rng: random.Rng) -> Syllabus {
  (benches, shape) = (rng.between(8, max_experiments), rng.below(4))
  scatter = one_of(edit rng, [0.03, 0.06, 0.1, 0.15, 0.25, 0.5])
  (stage_size, chance) = (rng.between(2, 9), one_of(edit rng, [0.3, 0.7, 1.0]))
  after = List.filled_by(benches, later => {
    earlier = List.filled_by(later, number => number).filter(number => match shape {
      0 | 1 => rng.chance(scatter)
      2 => number / stage_size + 1 == later / stage_size and rng.chance(chance)
      else => rng.below(later) == 0
    })

    (later, earlier)
  })

  Syllabus { benches, after }
}

fn Syllabus.course(self, first_week: Int, last_week: Int) -> Course {
  var course = Course { term: weekly_term(first_week, last_week, @benches, @after) }
  for number in 0..pair_count {
    course.pairs[pair_name(number)] = pair_on([weekday_of(number)])
  }

  course
}

// No term can be shorter. A bench takes a weekday's pairs one a week, and the first of them has the
// prerequisites to do before it, and the last has what follows.
fn Syllabus.fewest_weeks(self) -> Int {
  var chains = List<Set<Int>>()
  for (_, earlier) in @after {
    chains.push(Set.of(earlier + earlier.flat_map(number => chains[number].keys())))
  }

  var weeks = @benches
  for number, chain in chains {
    weeks = max(weeks, chain.size + pair_count / 5 + chains.count(other => other.has(number)))
  }

  weeks
}

// The shortest term in which Monday's pairs are found to fit, when they have the search to
// themselves. The other weekdays could copy that timetable.
fn Syllabus.known_weeks(self, effort: Int = max_effort) -> Int? {
  for weeks in @fewest_weeks()..=max_weeks {
    course = @course(1, weeks)
    mondays = course.pairs.filter((_, it) => it.enrolment.weekdays.has(:monday)).keys()
    var effort_left = effort
    if Planner(course, now).try_search(mondays, Map(), edit effort_left) is :found(timetable) {
      expect passes_check(course, now, timetable)
      return weeks
    }
  }

  none
}

const weeks_to_spare = 2  // README.md gives this limit.

test "with two weeks to spare, nobody is stranded by a new term, or by losing its first weeks" {
  set_time_limit(5m)
  var rng = random.new(each(0..24))
  syllabus = draw_syllabus(edit rng)
  known = syllabus.known_weeks() else return

  // Otherwise a weaker search would only be given longer terms.
  expect known <= syllabus.fewest_weeks() + 3

  weeks = known + weeks_to_spare
  if weeks > max_weeks { return }
  expect repair(syllabus.course(1, weeks), now, Map()).stranded.keys() == []

  lost_weeks = min(3, max_weeks - weeks)
  held = repair(syllabus.course(1, weeks + lost_weeks), now, Map()).timetable
  shortened = syllabus.course(1 + lost_weeks, weeks + lost_weeks)
  expect repair(shortened, now, held).stranded.keys() == []
}

// Monday's pairs come first by name, and there are too many of them.
test "an overfull weekday strands no pair that has room on another" {
  set_time_limit(5m)
  var rng = random.new(each(0..8))
  syllabus = draw_syllabus(edit rng)
  weeks = (syllabus.known_weeks() else return) + weeks_to_spare
  if weeks > max_weeks { return }

  var course = syllabus.course(1, weeks)
  (mondays, others) = (course.pairs.keys()[..80], course.pairs.keys()[80..])
  for name in mondays { course.pairs[name] = pair_on([:monday]) }
  for name in others { course.pairs[name] = pair_on([:tuesday]) }

  // One of Tuesday's pairs may come on Mondays too, which ties them all to the crowd.
  if each(false, true) {
    course.pairs[others[each(0, 19)]] = pair_on([:monday, :tuesday])
  }

  stranded = repair(course, now, Map()).stranded.keys()
  expect not stranded.is_empty() and stranded.filter(name => others.has(name)) == []
}
