// Terms that are far too large for the model, but are drawn around a timetable that's known to
// work. The service is never told of it, and nothing that happens gets in its way. So every choice
// is safe, and nobody has to be stranded.
import random
import ./choices { Choice, choose }
import ./course { Course, Outage, Weekday }
import ./draws
import ./large_samples { bench_name, days_after_start, pair_name }
import ./repair { repair }
import ./samples { march, morning_of, pair_on }
import ./term { Experiment, Term, max_afternoons, max_experiments }
import ./timetable { Timetable }

const lost_days = 21  // The planted timetable starts after these.

// The experiments come in stages, and each has some or all of the stage before as prerequisites.
fn draw_course(edit rng: random.Rng) -> Course {
  (pair_count, bench_count) = (rng.between(30, 100), rng.between(16, max_experiments))
  day_count = min(lost_days + bench_count + 2 * pair_count, max_afternoons)
  afternoons = Set.of(List.filled_by(day_count, days_after_start))
  var course = Course { term: Term { afternoons, experiments: Map() } }

  (stage_size, chance) = (rng.between(1, 16), draws.one_of(edit rng, [0.3, 0.7, 1.0]))
  for number in 0..bench_count {
    var experiment = Experiment {}
    for earlier in 0..number {
      is_in_stage_before = earlier / stage_size + 1 == number / stage_size
      if is_in_stage_before and rng.chance(chance) { experiment.after.add(bench_name(earlier)) }
    }

    course.term.experiments[bench_name(number)] = experiment
  }

  for number in 0..pair_count { course.pairs[pair_name(number)] = pair_on(Weekday.all) }
  course
}

fn play(edit rng: random.Rng) {
  var course = draw_course(edit rng), held: Timetable = Map(), today = 1

  // In the planted timetable each pair does one experiment a day, from a first day of its own.
  last_start = course.term.afternoons.size - course.term.experiments.size
  var starts = List.filled_by(last_start + 1 - lost_days, at => lost_days + at)
  rng.shuffle(edit starts)

  for _ in 0..12 {
    repaired = repair(course, morning_of(today), held)
    expect repaired.stranded.is_empty()
    held = repaired.timetable

    (who, what) = (rng.below(course.pairs.size), rng.below(course.term.experiments.size))
    match rng.below(4) {
      0 => today = rng.between(today, lost_days + 1)
      1 => course.outages[bench_name(what)] = [
        Outage { from: march(1), through: days_after_start(rng.below(lost_days)) },
      ]
      else => {
        date = days_after_start(starts[who] + what)
        choice = Choice { pair: pair_name(who), experiment: bench_name(what), date }
        confirmation = choose(course, morning_of(today), held, choice)
        course = confirmation.course
        held = confirmation.timetable
      }
    }
  }
}

test "in a large term with room to spare, safe choices are confirmed and nobody is stranded" {
  set_time_limit(120s)
  var rng = random.new(each(0..30))
  play(edit rng)
}
