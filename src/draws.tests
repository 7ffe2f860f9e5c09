// Random parts of a course that's small enough for the model.
import random
import ./course { Enrolment, Outage, Outages, Weekday }
import ./model { benches }
import ./samples { march }
import ./term { Experiment, Term }

// The term can have a second Monday and Tuesday.
pub const dates = march(1).through(march(9))

// How many hours each is ahead of UTC in March.
pub const zones: List<(Text, Int)> = [
  ("UTC", 0),
  ("Pacific/Auckland", 13),
  ("Pacific/Honolulu", -10),
]

fn some_of<T: Key + Copy>(edit rng: random.Rng, items: [T], chance: F64) -> Set<T> {
  var drawn = items.filter(_ => rng.chance(chance))
  rng.shuffle(edit drawn)
  Set.of(drawn)
}

pub fn one_of<T: Copy>(edit rng: random.Rng, items: [T]) -> T { items[rng.below(items.size)] }

pub fn term(edit rng: random.Rng) -> Term {
  var drawn = Term { afternoons: some_of(edit rng, dates, 0.9), experiments: Map() }
  for name in some_of(edit rng, benches, 0.95) { drawn.experiments[name] = Experiment {} }
  for name in drawn.experiments.keys() {
    earlier = drawn.experiments.keys().filter(other => other < name)
    drawn.experiments[name].after = some_of(edit rng, earlier, 0.5)
  }

  if rng.chance(0.2) {
    drawn.time_zone = one_of(edit rng, zones).0
    drawn.starts_at.hour = one_of(edit rng, [9, 22])
  }

  drawn
}

pub fn enrolment(edit rng: random.Rng) -> Enrolment {
  Enrolment {
    weekdays: some_of(edit rng, Weekday.all, 0.75),
    extra: some_of(edit rng, dates, 0.2),
    absent: some_of(edit rng, dates, 0.1),
    required: if rng.chance(0.3) { some_of(edit rng, benches, 0.7) } else { none },
  }
}

pub fn outage(edit rng: random.Rng) -> Outage {
  first = rng.between(1, 9)
  Outage {
    from: march(first),
    through: if rng.chance(0.8) { march(first + rng.below(4)) } else { none },
  }
}

pub fn outages(edit rng: random.Rng) -> Outages {
  List.filled_by(rng.below(3), _ => outage(edit rng))
}
