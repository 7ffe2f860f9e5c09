// The facts that a timetable has to fit: the term, the pairs with their bookings, and the outages.
import json { Json }
import time { Date }
import ./term { Dates, Name, Names, Now, Term }

pub table Weekday | number: Int {
  monday          | 1
  tuesday         | 2
  wednesday       | 3
  thursday        | 4
  friday          | 5
  saturday        | 6
  sunday          | 7
}

// When a pair attends, and what it has to do. With no `required`, that's every experiment.
pub data Enrolment is Json {
  weekdays: Set<Weekday>,
  extra: Dates = Set(),
  absent: Dates = Set(),
  required: Names? = none,
}

pub fn Enrolment.attends(self, date: Date) -> Bool {
  is_usual = @weekdays.any(weekday => weekday.number == date.weekday())
  (is_usual or @extra.has(date)) and not @absent.has(date)
}

// A date for each of some experiments.
pub type Sessions = Map<Name, Date>

pub data Pair {
  account: Text,  // the id of the member that the two students log in as
  enrolment: Enrolment,
  done: Set<Name> = Set(),
  bookings: Sessions = Map(),
}

// Whether the pair still has to do this experiment of the term's.
pub fn Pair.needs(self, experiment: Name) -> Bool {
  if @done.has(experiment) { return false }
  if @enrolment.required is some(required) { required.has(experiment) } else { true }
}

// Records that the pair has completed an experiment, which uses up its booking.
pub fn Pair.sign_off(edit self, experiment: Name) {
  claim identical(@enrolment, old @enrolment)
  claim every name: Name {
    @done.has(name) == (name == experiment or (old @done).has(name))
  }

  claim every name: Name {
    @bookings.get(name) == if name == experiment { none } else { (old @bookings).get(name) }
  }

  @done.add(experiment)
  @bookings.swap_remove(experiment)
}

// The days on which a bench is broken. With no `through`, that's until further notice.
pub data Outage is Json { from: Date, through: Date? = none }
  where from <= (through else from), "can't end before it begins"

pub type Outages = List<Outage> where it.size <= 32

pub fn Outage.covers(self, date: Date) -> Bool { @from <= date and date <= (@through else date) }

pub data Course { term: Term, pairs: Map<Name, Pair> = Map(), outages: Map<Name, Outages> = Map() }

pub fn Course.is_broken(self, bench: Name, date: Date) -> Bool {
  @outages.get(bench) is some(outages) and outages.any(outage => outage.covers(date))
}

// Why a session can't take place, whatever else is booked.
pub type Obstacle = laboratory_closed | not_attending | bench_broken

pub fn Course.obstacle(self, pair: Pair, experiment: Name, date: Date) -> Obstacle? {
  if not @term.afternoons.has(date) { return :laboratory_closed }
  if not pair.enrolment.attends(date) { return :not_attending }
  if @is_broken(experiment, date) { :bench_broken } else { none }
}

// Whether a booking is still expected to take place. Today's stands until midnight, which leaves
// time to sign it off. One that doesn't stand stays in the pair's record all the same.
pub fn Course.stands(self, now: Now, pair: Pair, experiment: Name, date: Date) -> Bool {
  now.today <= date and @obstacle(pair, experiment, date) is none
}
