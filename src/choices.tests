import random
import ./course { Outage }
import ./model { benches, pair_names }
import ./repair { repair }
import ./samples { march, morning_of, pair_on, two_pairs }
import ./term { Experiment, Term }

fn pick(course: Course, pair: Name, experiment: Name, day: Int) -> Confirmation {
  choose(course, morning_of(1), Map(), Choice { pair, experiment, date: march(day) })
}

test "a pair can't take the only afternoon that lets another finish" {
  var course = two_pairs([1, 2, 8, 9])
  course.pairs["ann"] = pair_on([:monday, :tuesday])
  expect pick(course, "ann", "lenses", 1) fails Refusal.would_strand
  expect safe_dates(course, morning_of(1), Map(), "ann", "lenses") == [march(2), march(8)]
}

test "a choice moves another pair's fallback, but never its booking" {
  course = two_pairs([1, 8, 15])
  (ours, theirs) = each((1, 8), (8, 1))
  confirmed = pick(course, "ann", "lenses", ours)
  expect confirmed.timetable["bo"]["lenses"] == march(theirs)
  expect pick(confirmed.course, "bo", "lenses", ours) fails Refusal.bench_taken
  expect pick(confirmed.course, "bo", "michelson", ours + 7) fails Refusal.would_strand
  expect pick(confirmed.course, "ann", "lenses", theirs).timetable["bo"]["lenses"] == march(ours)
}

test "a choice isn't confirmed if the search gives up" {
  choice = Choice { pair: "ann", experiment: "lenses", date: march(1) }
  expect choose(two_pairs([1, 8, 15, 22]), morning_of(1), Map(), choice, 0) fails Refusal.undecided
}

// The rest compares whole terms with the plain model.

fn random_course(edit rng: random.Rng) -> Course {
  var dates = march(1).through(march(7))
  rng.shuffle(edit dates)
  var course = Course { term: Term { afternoons: Set.of(dates), experiments: Map() } }
  for at in reverse 0..benches.size {
    after = Set.of(benches[..at].filter(_ => rng.chance(0.4)))
    course.term.experiments[benches[at]] = Experiment { after }
  }

  for name in pair_names {
    course.pairs[name] = pair_on([])
    course.pairs[name].enrolment.extra = Set.of(dates.filter(_ => rng.chance(0.75)))
  }

  course
}

test "through a term of mishaps, choices and strandings agree with the model" {
  var rng = random.new(3), confirmed = 0, stranded = 0
  for _ in 0..200 {
    var course = random_course(edit rng), held: Timetable = Map(), half_days = 0
    for _ in 0..12 {
      now = Now { today: march(1 + half_days / 2), has_started: half_days % 2 == 1 }
      repaired = repair(course, now, held)
      held = repaired.timetable
      expect repaired.stranded.is_empty() == model.can_finish(course, now, pair_names)
      for name, _ in repaired.stranded {
        expect not model.can_finish(course, now, held.keys() + [name])
        stranded += 1
      }

      (pair, experiment) = (pair_names[rng.below(3)], benches[rng.below(3)])
      safe = safe_dates(course, now, held, pair, experiment)
      expect safe == march(1).through(march(8)).filter(date => {
        model.objections(course, now, Choice { pair, experiment, date }).is_empty()
      })

      if rng.choice(safe) is some(date) {
        confirmation = choose(course, now, held, Choice { pair, experiment, date })
        course = confirmation.course
        held = confirmation.timetable
        confirmed += 1
      }

      match rng.below(6) {
        0 => half_days += 1
        1 => {
          date = march(rng.between(1, 7))
          course.outages.get_or_insert(experiment, []).push(Outage { from: date, through: date })
        }
        2 if course.pairs[pair].done.has_all(course.term.experiments[experiment].after) => {
          course.pairs[pair].sign_off(experiment)
        }
        else => {}
      }
    }
  }

  expect confirmed > 500 and stranded > 500  // Both were well tried.
}
