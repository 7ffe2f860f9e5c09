// The facts that a timetable has to fit: the term, the pairs with their bookings, and the outages.
import json { Json }
import time { Date }
import ./promises { Steps }
import ./term { Dates, Name, Names, Now, Term }

pub table Weekday | number: Int {
  monday          | 1
  tuesday         | 2
  wednesday       | 3
  thursday        | 4
  friday          | 5
  saturday        | 6
  sunday          | 7
}

// When a pair attends, and what it has to do. With no `required`, that's every experiment.
pub data Enrolment is Json {
  weekdays: Set<Weekday>,
  extra: Dates = Set(),
  absent: Dates = Set(),
  required: Names? = none,
}

pub fn Enrolment.attends(self, date: Date) -> Bool {
  is_usual = @weekdays.any(weekday => weekday.number == date.weekday())
  (is_usual or @extra.has(date)) and not @absent.has(date)
}

// A date for each of some experiments.
pub type Sessions = Map<Name, Date>

pub data Pair {
  account: Text,  // the id of the member that the two students log in as
  enrolment: Enrolment,
  done: Set<Name> = Set(),
  bookings: Sessions = Map(),
}

// Whether the pair still has to do this experiment of the term's.
pub fn Pair.needs(self, experiment: Name) -> Bool {
  if @done.has(experiment) { return false }
  if @enrolment.required is some(required) { required.has(experiment) } else { true }
}

// Records that the pair has completed an experiment, which uses up its booking.
pub fn Pair.sign_off(edit self, experiment: Name) {
  claim identical(@enrolment, old @enrolment)
  claim every name: Name {
    @done.has(name) == (name == experiment or (old @done).has(name))
  }

  claim every name: Name {
    @bookings.get(name) == if name == experiment { none } else { (old @bookings).get(name) }
  }

  @done.add(experiment)
  @bookings.swap_remove(experiment)
}

// The days on which a bench is broken. With no `through`, that's until further notice.
pub data Outage is Json { from: Date, through: Date? = none }
  where from <= (through else from), "can't end before it begins"

pub type Outages = List<Outage> where it.size <= 32

pub fn Outage.covers(self, date: Date) -> Bool { @from <= date and date <= (@through else date) }

pub data Course { term: Term, pairs: Map<Name, Pair> = Map(), outages: Map<Name, Outages> = Map() }

pub fn Course.is_broken(self, bench: Name, date: Date) -> Bool {
  @outages.get(bench) is some(outages) and outages.any(outage => outage.covers(date))
}

// Why a session can't take place, whatever else is booked.
pub type Obstacle = laboratory_closed | not_attending | bench_broken

pub fn Course.obstacle(self, pair: Pair, experiment: Name, date: Date) -> Obstacle? {
  if not @term.afternoons.has(date) { return :laboratory_closed }
  if not pair.enrolment.attends(date) { return :not_attending }
  if @is_broken(experiment, date) { :bench_broken } else { none }
}

// Whether a booking is still expected to take place. Today's stands until midnight, which leaves
// time to sign it off. One that doesn't stand stays in the pair's record all the same.
pub fn Course.stands(self, now: Now, pair: Pair, experiment: Name, date: Date) -> Bool {
  now.today <= date and @obstacle(pair, experiment, date) is none
}

// A way in which a pair's record contradicts itself or the term.
pub type Contradiction =
  | unknown_experiment
  | prerequisite_not_required
  | prerequisite_not_done
  | booking_not_needed
  | out_of_order
  | pair_busy

pub fn Pair.contradiction(self, term: Term, now: Now) -> Contradiction? {
  claim if result is none { promises.books_one_bench_a_day(self) }
  claim if result is none { promises.books_in_order(term, now, self) }

  if @enrolment.required is some(required)
      and not required.all(name => term.experiments.has(name)) {
    return :unknown_experiment
  }

  if not @bookings.all((name, _) => term.experiments.has(name) and @needs(name)) {
    return :booking_not_needed
  }

  if @bookings.any((name, date) => @has_other_booking(name, date)) { return :pair_busy }

  for name, experiment in term.experiments {
    for prerequisite in experiment.after {
      if @done.has(prerequisite) { continue }
      if @done.has(name) { return :prerequisite_not_done }
      if @needs(name) and not @needs(prerequisite) { return :prerequisite_not_required }
    }
  }

  if @has_bookings_in_order(term, now) { none } else { :out_of_order }
}

// What in this pair's record stands in the way of a change from `before` to this course. Bookings
// that were already out of order don't, since no change of the instructor's put them so.
pub fn Course.objection(self, now: Now, before: Course, then: Now, name: Name) -> Contradiction? {
  require @pairs.has(name)
  claim if result is some(:out_of_order) { promises.adds_disorder(before, then, self, now, name) }
  claim if result is none { not promises.adds_disorder(before, then, self, now, name) }

  // The order is looked at last, so if that's what's found, nothing else is wrong.
  found = @pairs[name].contradiction(@term, now)
  is_old_fault = found is some(:out_of_order) and not @adds_disorder(now, before, then, name)
  if is_old_fault { none } else { found }
}

fn Course.adds_disorder(self, now: Now, before: Course, then: Now, name: Name) -> Bool {
  require @pairs.has(name)
  claim result == promises.adds_disorder(before, then, self, now, name)

  pair = @pairs[name]
  for later, _ in pair.bookings {
    for earlier, _ in pair.bookings {
      if not pair.is_out_of_order(@term, now, later, earlier) { continue }
      was = before.pairs.get(name) else return true
      if not was.is_out_of_order(before.term, then, later, earlier) { return true }
    }
  }

  false
}

fn Pair.is_out_of_order(self, term: Term, now: Now, later: Name, earlier: Name) -> Bool {
  claim result == promises.is_out_of_order(term, now, self, later, earlier)

  date = @bookings.get(later) else return false
  first = @bookings.get(earlier) else return false
  now.today <= date < first and @is_in_the_way(term, now, earlier, later, date)
}

// The other experiments whose bookings bar the pair from booking this one on that date, sorted.
pub fn Pair.bookings_in_the_way(
  self,
  term: Term,
  now: Now,
  experiment: Name,
  date: Date,
) -> List<Name> {
  proved require now.today <= date
  claim every other: Name {
    result.has(other) == promises.is_in_the_way(term, now, self, other, experiment, date)
  }

  var barring = List<Name>()
  for other, _ in @bookings {
    if @is_in_the_way(term, now, other, experiment, date) { barring.push(other) }
  }

  barring.sorted()
}

// The two are tried by themselves, against the check that would refuse the choice.
fn Pair.is_in_the_way(
  self,
  term: Term,
  now: Now,
  other: Name,
  experiment: Name,
  date: Date,
) -> Bool {
  proved require now.today <= date
  claim result == promises.is_in_the_way(term, now, self, other, experiment, date)

  booked = @bookings[other]
  if other == experiment or booked < now.today { return false }
  var both = Pair { ..self, bookings: Map() }
  both.bookings[experiment] = date
  both.bookings[other] = booked
  booked == date or not both.has_bookings_in_order(term, now)
}

fn Pair.has_other_booking(self, experiment: Name, date: Date) -> Bool {
  @bookings.any((other, other_date) => other_date == date and other != experiment)
}

// An experiment that isn't booked still ties together those before and after it. So this carries
// each upcoming booking's date forward, as the earliest that whatever follows it could have.
fn Pair.has_bookings_in_order(self, term: Term, now: Now) -> Bool {
  claim result == promises.books_in_order(term, now, self)

  var earliest = @bookings.filter((_, date) => now.today <= date)
  while not is_in_order(term, earliest) {
    invariant @accounts_for(term, now, earliest)

    for name, experiment in term.experiments {
      invariant @accounts_for(term, now, earliest)

      for prerequisite in experiment.after {
        invariant @accounts_for(term, now, earliest)

        if not is_no_sooner(earliest, name, prerequisite) {
          proof chains_grow(term, name, prerequisite)
          earliest[name] = earliest[prerequisite]
        }
      }
    }
  }

  prove every steps: Steps, later: Name, earlier: Name {
    if promises.follows(term, later, earlier, steps.count) {
      is_no_sooner(earliest, later, earlier)
    }
  } by {
    order_carries_through(term, earliest, steps.count)
  }

  @bookings.all((name, date) => date < now.today or earliest.get(name) == date)
}

// No upcoming booking has got an earlier date than its own, and each date is that of an upcoming
// booking, for the same experiment or for one that it follows.
spec fn Pair.accounts_for(self, term: Term, now: Now, dates: Sessions) -> Bool {
  (every name, booked in @bookings {
    if now.today <= booked { dates.get(name) is some(date) and booked <= date }
  })
    and every name, date in dates {
      now.today <= date and any source, booked in @bookings {
        booked == date and (source == name or promises.must_follow(term, name, source))
      }
    }
}

fn is_in_order(term: Term, dates: Sessions) -> Bool {
  term.experiments.all((name, experiment) => {
    experiment.after.all(prerequisite => is_no_sooner(dates, name, prerequisite))
  })
}

fn is_no_sooner(dates: Sessions, experiment: Name, prerequisite: Name) -> Bool {
  first = dates.get(prerequisite) else return true
  dates.get(experiment) is some(date) and first <= date
}

proof fn order_carries_through(term: Term, dates: Sessions, steps: Int) {
  require is_in_order(term, dates)
  claim every later: Name, earlier: Name {
    if promises.follows(term, later, earlier, steps) { is_no_sooner(dates, later, earlier) }
  }

  if steps > 0 { order_carries_through(term, dates, steps - 1) }
}

proof fn chains_grow(term: Term, name: Name, prerequisite: Name) {
  require term.experiments.get(name) is some(experiment) and experiment.after.has(prerequisite)
  claim promises.must_follow(term, name, prerequisite)
  claim every source: Name {
    if promises.must_follow(term, prerequisite, source) { promises.must_follow(term, name, source) }
  }

  chain_of(term, name, prerequisite, Steps { count: 1 })
  prove every source: Name, steps: Steps {
    if promises.follows(term, prerequisite, source, steps.count) {
      promises.must_follow(term, name, source)
    }
  } by {
    chain_of(term, name, source, Steps { count: steps.count + 1 })
  }
}

proof fn chain_of(term: Term, later: Name, earlier: Name, steps: Steps) {
  require promises.follows(term, later, earlier, steps.count)
  claim promises.must_follow(term, later, earlier)
}
