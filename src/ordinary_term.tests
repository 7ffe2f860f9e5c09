// Terms of 45 pairs and 8 benches, in which pairs have been booking and a bench breaks for two
// weeks. They're too large for the model, and have so little room that many searches are hard.
import random
import ./choices { Choice, choose }
import ./course { Course, Outage }
import ./draws { one_of }
import ./large_samples { bench_name, day_of, pair_name, weekday_of, working_dates, working_days }
import ./repair { repair }
import ./rescue { carry_out }
import ./rescue_model { steps_of }
import ./rescue_plan { Plan, plan }
import ./samples { morning_of, pair_on }
import ./term { Experiment, Term }
import ./timetable { Timetable }

const now = morning_of(1)
const quick = 1_000_000  // the effort for the repairs that only set the scene

// Nine pairs come on each weekday, and in some terms a few have a second weekday.
fn draw_course(edit rng: random.Rng, weeks: Size) -> Course {
  var course = Course {
    term: Term { afternoons: Set.of(working_dates(1, weeks)), experiments: Map() },
  }

  for number in 0..8 {
    earlier = List.filled_by(number, bench_name).filter(_ => rng.chance(0.15))
    course.term.experiments[bench_name(number)] = Experiment { after: Set.of(earlier) }
  }

  chance_of_two = one_of(edit rng, [0.0, 0.3])
  for number in 0..45 {
    var pair = pair_on([weekday_of(number)])
    if rng.chance(chance_of_two) { pair.enrolment.weekdays.add(one_of(edit rng, working_days)) }
    course.pairs[pair_name(number)] = pair
  }

  course
}

// Cancels the bookings as the route does, one at a time, and then sends the plan.
fn follow(edit rng: random.Rng, take course: Course, take held: Timetable, proposed: Plan) {
  var steps = steps_of(proposed)
  rng.shuffle(edit steps)
  for step in steps {
    :cancel(name, experiment) = step else continue
    course.pairs[name].bookings.swap_remove(experiment)
    held = repair(course, now, held, quick).timetable
  }

  expect carry_out(course, now, held, proposed.additions()).timetable.size == 45
}

// Returns a word for what came of it, unless nobody was stranded.
fn play(edit rng: random.Rng) -> Text? {
  weeks = Size(rng.between(11, 13))
  var course = draw_course(edit rng, weeks), held = repair(course, now, Map(), quick).timetable
  if held.size < 45 { return none }

  for _ in 0..one_of(edit rng, [50, 200, 400]) {
    who = rng.below(45)
    date = day_of(1 + rng.below(weeks), weekday_of(who))
    choice = Choice { pair: pair_name(who), experiment: bench_name(rng.below(8)), date }
    confirmation = choose(course, now, held, choice, effort: 50_000) catch _ { continue }
    course = confirmation.course
    held = confirmation.timetable
  }

  week = 1 + rng.below(weeks - 1)
  course.outages[bench_name(rng.below(8))] = [
    Outage { from: day_of(week, :monday), through: day_of(week + 1, :friday) },
  ]
  shown = repair(course, now, held)
  if shown.stranded.is_empty() { return none }

  offered = working_dates(weeks + 1, weeks + 3)
  proposed = plan(course, now, shown, offered) catch _ { return "refused" }
  follow(edit rng, course, shown.timetable, proposed)
  if not proposed.minimal { return "not minimal" }
  if proposed.cancel.is_empty() { "dates" } else { "cancellations" }
}

test "in an ordinary term, a plan is accepted, and is nearly always minimal" {
  set_time_limit(5m)
  var rng = random.new(1), seen = Map<Text, Int>()
  for _ in 0..120 {
    if play(edit rng) is some(outcome) { seen.increment(outcome) }
  }

  expect seen["dates"] >= 15 and seen["cancellations"] >= 4  // Both were well tried.
  expect not seen.has("refused") and (seen.get("not minimal") else 0) <= 2
}
