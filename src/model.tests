// A plain model of the rules in NOTES.md, which tries every timetable. It reads a Course's fields,
// and calls none of the code that it's compared with. Its answers are the API's own words.
import time { Date }
import ./choices { Choice }
import ./course { Course, Pair, Sessions, Weekday }
import ./repair { Stranding }
import ./term { Name, Now, Term }
import ./timetable { Timetable }

pub const pair_names: List<Name> = ["ann", "bo", "cy"]
pub const benches: List<Name> = ["a", "b", "c"]  // A prerequisite is always earlier in this list.

fn needs(term: Term, pair: Pair, experiment: Name) -> Bool {
  term.experiments.has(experiment)
    and (pair.enrolment.required?.has(experiment) else true)
    and not pair.done.has(experiment)
}

fn follows(term: Term, later: Name, earlier: Name) -> Bool {
  term.experiments.get(later) is some(experiment)
    and experiment.after.any(name => name == earlier or follows(term, name, earlier))
}

pub fn has_started(now: Now, date: Date) -> Bool {
  date < now.today or (date == now.today and now.has_started)
}

// The reasons that a session can't take place, whatever else is booked.
fn obstacles(course: Course, session: Choice) -> List<Text> {
  Choice { pair, experiment, date } = session
  enrolment = course.pairs[pair].enrolment
  weekday = Weekday.all[(date.day - 1) % 7]  // March 2027 begins on a Monday.
  comes = enrolment.weekdays.has(weekday) or enrolment.extra.has(date)

  var found = List<Text>()
  if not course.term.afternoons.has(date) { found.push("laboratory_closed") }
  if not comes or enrolment.absent.has(date) { found.push("not_attending") }
  for outage in course.outages.get(experiment) else [] {
    is_over = outage.through is some(last) and last < date
    if outage.from <= date and not is_over { found.push("bench_broken") }
  }

  found
}

fn is_taken(course: Course, session: Choice) -> Bool {
  course.pairs.any((name, other) => {
    name != session.pair and other.bookings.get(session.experiment) == session.date
  })
}

// The date of the pair's booking for this experiment, unless it's missed or suspended.
fn standing_date(course: Course, now: Now, pair: Name, experiment: Name) -> Date? {
  date = try course.pairs[pair].bookings.get(experiment)
  stands = date >= now.today and obstacles(course, Choice { pair, experiment, date }).is_empty()
  if stands { date } else { none }
}

// The dates that a timetable could give this experiment of the pair's, taken by itself.
fn open_dates(course: Course, now: Now, pair: Name, experiment: Name) -> List<Date> {
  if standing_date(course, now, pair, experiment) is some(date) { return [date] }
  course.term.afternoons.keys().filter(date => {
    session = Choice { pair, experiment, date }
    not has_started(now, date)
      and obstacles(course, session).is_empty()
      and not is_taken(course, session)
  })
}

// One experiment that one pair has to do.
data Need { pair: Name, experiment: Name, dates: List<Date> }

fn needs_of(course: Course, now: Now, pairs: [Name]) -> List<Need> {
  pairs.flat_map(pair => {
    needed = benches.filter(experiment => needs(course.term, course.pairs[pair], experiment))
    needed.map(experiment => {
      Need { pair, experiment, dates: open_dates(course, now, pair, experiment) }
    })
  })
}

// Tries each date for the first need that isn't `placed`, and so on for the rest.
fn can_place(term: Term, all_needs: [Need], placed: [Date] = []) -> Bool {
  need = all_needs.get(placed.size) else return true
  need.dates.any(date => {
    for at, other_date in placed {
      other = all_needs[at]
      is_same_pair = other.pair == need.pair
      if other_date == date and (is_same_pair or other.experiment == need.experiment) {
        return false
      }

      if other_date > date and is_same_pair and follows(term, need.experiment, other.experiment) {
        return false
      }
    }

    can_place(term, all_needs, placed + [date])
  })
}

pub fn can_finish(course: Course, now: Now, pairs: [Name]) -> Bool {
  can_place(course.term, needs_of(course, now, pairs))
}

// Each two of the pair's bookings that are out of order.
pub fn disorder(term: Term, now: Now, pair: Pair) -> Set<(Name, Name)> {
  var found = Set<(Name, Name)>()
  for name, date in pair.bookings {
    for other, other_date in pair.bookings {
      if now.today <= date < other_date and follows(term, name, other) { found.add((name, other)) }
    }
  }

  found
}

// The ways in which a pair's record contradicts itself or the term.
pub fn contradictions(term: Term, now: Now, pair: Pair) -> List<Text> {
  var found = List<Text>()
  for name in pair.enrolment.required else Set() {
    if not term.experiments.has(name) { found.push("unknown_experiment") }
  }

  for name, date in pair.bookings {
    if not needs(term, pair, name) { found.push("booking_not_needed") }
    for other, other_date in pair.bookings {
      if other != name and other_date == date { found.push("pair_busy") }
    }
  }

  if not disorder(term, now, pair).is_empty() { found.push("out_of_order") }

  for name, experiment in term.experiments {
    for earlier in experiment.after.difference(pair.done) {
      if pair.done.has(name) { found.push("prerequisite_not_done") }
      if needs(term, pair, name) and not needs(term, pair, earlier) {
        found.push("prerequisite_not_required")
      }
    }
  }

  found
}

// Every true reason that this pair gives to refuse one of the instructor's changes. Its bookings
// only count as out of order if two are that weren't before.
pub fn objections_to_change(
  before: Course,
  then: Now,
  after: Course,
  now: Now,
  name: Name,
) -> List<Text> {
  known = before.pairs.get(name).map(was => disorder(before.term, then, was)) else Set()
  is_no_worse = known.has_all(disorder(after.term, now, after.pairs[name]))
  found = contradictions(after.term, now, after.pairs[name])
  found.filter(code => not (code == "out_of_order" and is_no_worse))
}

// Every true reason to refuse a choice. It's only said to strand a pair if nothing else is wrong.
pub fn objections(take course: Course, now: Now, choice: Choice) -> List<Text> {
  course.pairs[choice.pair].bookings[choice.experiment] = choice.date
  var found =
    obstacles(course, choice) + contradictions(course.term, now, course.pairs[choice.pair])
  if has_started(now, choice.date) { found.push("too_late") }
  if is_taken(course, choice) { found.push("bench_taken") }
  if found.is_empty() and not can_finish(course, now, course.pairs.keys()) {
    found.push("would_strand")
  }

  found
}

// Each experiment that the pair still needs and has no booking for, on its fallback date.
pub fn rest_of(course: Course, pair: Name, fallback: Sessions) -> Sessions {
  record = course.pairs[pair]
  unbooked =
    benches.filter(name => needs(course.term, record, name) and not record.bookings.has(name))
  Map.of(unbooked, name => (name, fallback[name]))
}

// Every true reason to refuse these sessions together.
pub fn objections_to_all(
  take course: Course,
  now: Now,
  pair: Name,
  sessions: Sessions,
) -> List<Text> {
  for experiment, date in sessions { course.pairs[pair].bookings[experiment] = date }
  sessions.keys().flat_map(experiment => {
    objections(course, now, Choice { pair, experiment, date: sessions[experiment] })
  })
}

// The pair's bookings for other experiments that bar it from this session, sorted.
pub fn bookings_in_the_way(course: Course, now: Now, session: Choice) -> List<Name> {
  benches.filter(other => {
    date = course.pairs[session.pair].bookings.get(other) else return false
    if other == session.experiment or date < now.today { return false }
    date == session.date
      or (date < session.date and follows(course.term, other, session.experiment))
      or (date > session.date and follows(course.term, session.experiment, other))
  })
}

// Whether these plans give each of their pairs all that it needs, and break no rule in doing so.
pub fn is_timetable(course: Course, now: Now, plans: Timetable) -> Bool {
  var planned = needs_of(course, now, plans.keys())
  for edit need in planned {
    need.dates.retain(date => plans[need.pair].get(need.experiment) == date)
  }

  can_place(course.term, planned)
}

// Who is stranded and why, where `held` has the plans that the pairs had before.
pub fn strandings(course: Course, now: Now, held: Timetable) -> Map<Name, Stranding> {
  in_turn = course.pairs.keys().sorted_by(name => {
    plan = held.get(name) else return (2, name)
    (if is_timetable(course, now, Map.of_pairs([(name, plan)])) { 0 } else { 1 }, name)
  })

  var fitted = List<Name>(), stranded = Map<Name, Stranding>()
  for name in in_turn {
    if can_finish(course, now, fitted + [name]) {
      fitted.push(name)
    } else {
      stranded[name] = stranding(course, now, name)
    }
  }

  stranded
}

fn stranding(course: Course, now: Now, pair: Name) -> Stranding {
  if can_finish(course, now, [pair]) { return Stranding { reason: :crowded_out } }

  // What the pair could have if it were free to move its bookings, or to keep them.
  var unbooked = copy course
  unbooked.pairs[pair].bookings.clear()
  var freed = needs_of(unbooked, now, [pair])
  for edit need in freed {
    if standing_date(course, now, pair, need.experiment) is some(date) { need.dates.push(date) }
  }

  unavailable = freed.filter(need => need.dates.is_empty()).map(need => need.experiment)
  if not unavailable.is_empty() { return Stranding { reason: :no_afternoon_left, unavailable } }
  Stranding {
    reason: if can_place(course.term, freed) { :own_bookings } else { :too_few_afternoons },
  }
}

// Every status that's true of a booking.
pub fn statuses(course: Course, now: Now, booking: Choice, is_stranded: Bool) -> List<Text> {
  var found = obstacles(course, booking)
  if booking.date < now.today { found.push("missed") }
  if not found.is_empty() { return found }

  prerequisites = course.term.experiments[booking.experiment].after
  is_waiting = is_stranded and not course.pairs[booking.pair].done.has_all(prerequisites)
  [if is_waiting { "awaiting_prerequisite" } else { "confirmed" }]
}

pub fn is_under_way(course: Course, now: Now, pair: Name, experiment: Name) -> Bool {
  standing_date(course, now, pair, experiment) is some(date) and has_started(now, date)
}
