// Whether a pair's upcoming bookings are in order, along every chain of prerequisites. An
// experiment that isn't booked still ties together those before and after it.
import time { Date }
import ./course { Course, Pair, Sessions }
import ./promises { Steps }
import ./term { Name, Now, Term }

pub fn has_bookings_in_order(term: Term, now: Now, pair: Pair) -> Bool {
  claim result == promises.books_in_order(term, now, pair)

  upcoming = pair.bookings.filter((_, date) => now.today <= date)
  earliest = carry_forward(term, upcoming)
  upcoming.all((name, date) => earliest.get(name) == date)
}

// Whether a change has put two of this pair's bookings out of order that weren't before.
pub fn adds_disorder(before: Course, then: Now, after: Course, now: Now, name: Name) -> Bool {
  require after.pairs.has(name)
  claim result == promises.adds_disorder(before, then, after, now, name)

  // Asking about every two bookings is slow, and seldom needed.
  pair = after.pairs[name]
  if has_bookings_in_order(after.term, now, pair) { return false }

  for later, _ in pair.bookings {
    for earlier, _ in pair.bookings {
      if not is_out_of_order(after.term, now, pair, later, earlier) { continue }
      was = before.pairs.get(name) else return true
      if not is_out_of_order(before.term, then, was, later, earlier) { return true }
    }
  }

  false
}

fn is_out_of_order(term: Term, now: Now, pair: Pair, later: Name, earlier: Name) -> Bool {
  claim result == promises.is_out_of_order(term, now, pair, later, earlier)

  date = pair.bookings.get(later) else return false
  first = pair.bookings.get(earlier) else return false
  now.today <= date and is_too_soon(term, later, date, earlier, first)
}

// The other experiments whose bookings bar the pair from booking this one on that date, sorted.
pub fn bookings_in_the_way(
  term: Term,
  now: Now,
  pair: Pair,
  experiment: Name,
  date: Date,
) -> List<Name> {
  claim every other: Name {
    result.has(other) == promises.is_in_the_way(term, now, pair, other, experiment, date)
  }

  var barring = List<Name>()
  for other, booked in pair.bookings {
    if other == experiment or booked < now.today { continue }
    is_in_the_way = booked == date
      or is_too_soon(term, other, booked, experiment, date)
      or is_too_soon(term, experiment, date, other, booked)
    if is_in_the_way { barring.push(other) }
  }

  barring.sorted()
}

// Whether a session would come before another that it has to follow.
fn is_too_soon(term: Term, experiment: Name, date: Date, other: Name, other_date: Date) -> Bool {
  claim result
    == (experiment != other and date < other_date and promises.must_follow(term, experiment, other))

  if experiment == other or other_date <= date { return false }
  var sessions: Sessions = Map()
  sessions[other] = other_date
  carry_forward(term, sessions).has(experiment)
}

// Carries each session's date forward, as the earliest that whatever follows it could have.
fn carry_forward(term: Term, sessions: Sessions) -> Sessions {
  claim accounts_for(term, sessions, result)
  claim every later: Name, earlier: Name {
    if promises.must_follow(term, later, earlier) { is_no_sooner(result, later, earlier) }
  }

  var earliest = sessions
  while not is_carried_forward(term, earliest) {
    invariant accounts_for(term, sessions, earliest)

    for name, experiment in term.experiments {
      invariant accounts_for(term, sessions, earliest)

      for prerequisite in experiment.after {
        invariant accounts_for(term, sessions, earliest)

        if not is_no_sooner(earliest, name, prerequisite) {
          proof chains_grow(term, name, prerequisite)
          earliest[name] = earliest[prerequisite]
        }
      }
    }
  }

  prove every steps: Steps, later: Name, earlier: Name {
    if promises.follows(term, later, earlier, steps.count) {
      is_no_sooner(earliest, later, earlier)
    }
  } by {
    order_carries_through(term, earliest, steps.count)
  }

  earliest
}

// No session has got an earlier date than its own, and each date is that of a session, for the same
// experiment or for one that it follows.
spec fn accounts_for(term: Term, sessions: Sessions, dates: Sessions) -> Bool {
  (every name, own in sessions { dates.get(name) is some(date) and own <= date })
    and every name, date in dates {
      any source, own in sessions {
        own == date and (source == name or promises.must_follow(term, name, source))
      }
    }
}

fn is_carried_forward(term: Term, dates: Sessions) -> Bool {
  term.experiments.all((name, experiment) => {
    experiment.after.all(prerequisite => is_no_sooner(dates, name, prerequisite))
  })
}

fn is_no_sooner(dates: Sessions, experiment: Name, prerequisite: Name) -> Bool {
  first = dates.get(prerequisite) else return true
  dates.get(experiment) is some(date) and first <= date
}

proof fn order_carries_through(term: Term, dates: Sessions, steps: Int) {
  require is_carried_forward(term, dates)
  claim every later: Name, earlier: Name {
    if promises.follows(term, later, earlier, steps) { is_no_sooner(dates, later, earlier) }
  }

  if steps > 0 { order_carries_through(term, dates, steps - 1) }
}

proof fn chains_grow(term: Term, name: Name, prerequisite: Name) {
  require term.experiments.get(name) is some(experiment) and experiment.after.has(prerequisite)
  claim promises.must_follow(term, name, prerequisite)
  claim every source: Name {
    if promises.must_follow(term, prerequisite, source) { promises.must_follow(term, name, source) }
  }

  chain_of(term, name, prerequisite, Steps { count: 1 })
  prove every source: Name, steps: Steps {
    if promises.follows(term, prerequisite, source, steps.count) {
      promises.must_follow(term, name, source)
    }
  } by {
    chain_of(term, name, source, Steps { count: steps.count + 1 })
  }
}

proof fn chain_of(term: Term, later: Name, earlier: Name, steps: Steps) {
  require promises.follows(term, later, earlier, steps.count)
  claim promises.must_follow(term, later, earlier)
}
