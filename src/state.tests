// These break each rule in `State.rules` on purpose, which the routes never do.
import ./course { Outage }
import ./samples { march, morning_of, two_pairs }

// Returns the rule that this edit breaks, in a course where Ann's pair has booked lenses.
fn broken_rule(account: Str, change: fn(edit State)) -> Text? {
  course = two_pairs([1, 8, 15, 22])
  var before = State { term: course.term }
  for name, pair in course.pairs { before.pairs.put(name, Pair { ..pair, account: name }) }
  before.outages.put("michelson", [Outage { from: march(29) }])
  book_lenses(edit before, "ann", 1)

  role = if account == "instructor" { instructor_role } else { 0 }
  var after = copy before, tx = saved_state.fake_tx(account, march(1).start_of_day(), role)
  change(edit after)
  saved_state.run_rules(before, after, edit tx)
  tx.broken_rule.map(rule => "{rule.text()}")
}

fn book_lenses(edit state: State, name: Name, day: Int) {
  expect state.pairs.update(name, pair => pair.bookings["lenses"] = march(day))
  state.hold(state.repaired(morning_of(1)).timetable)
}

fn cancel_bookings(edit state: State, name: Name) {
  expect state.pairs.update(name, pair => pair.bookings.clear())
}

fn sign_off(edit state: State, name: Name, experiment: Name) {
  expect state.pairs.update(name, pair => pair.sign_off(experiment))
}

test "only the instructor changes the course" {
  rule = "only the instructor changes the course"
  expect broken_rule("instructor", state => state.pairs.remove("bo")) is none
  expect broken_rule("ann", state => state.pairs.remove("bo")) == rule
  expect broken_rule("ann", state => state.term.time_zone = "Asia/Tokyo") == rule
  expect broken_rule("ann", state => state.outages.put("lenses", [])) == rule
  expect broken_rule("ann", state => sign_off(edit state, "ann", "lenses")) == rule
}

test "only a pair makes or moves its bookings, though the instructor may cancel one" {
  rule = "only a pair makes or moves its bookings"
  expect broken_rule("ann", state => book_lenses(edit state, "ann", 8)) is none
  expect broken_rule(each("bo", "instructor"), state => book_lenses(edit state, "ann", 8)) == rule
  expect broken_rule("instructor", state => cancel_bookings(edit state, "ann")) is none
  expect broken_rule("bo", state => cancel_bookings(edit state, "ann")) == rule
}

test "a booking goes when it's cancelled or signed off, or its pair is withdrawn" {
  expect broken_rule(each("ann", "instructor"), state => cancel_bookings(edit state, "ann")) is none
  expect broken_rule("instructor", state => sign_off(edit state, "ann", "lenses")) is none
  expect broken_rule("instructor", state => state.pairs.remove("ann")) is none
}

// The instructor's changes that have nothing to do with Ann's booking of lenses.
type Unrelated = term | outage | enrolment | sign_off | other_pair

fn make_change(edit state: State, change: Unrelated) {
  match change {
    :term => state.term.afternoons.swap_remove(march(1))
    :outage => state.outages.put("lenses", [Outage { from: march(1) }])
    :enrolment => expect state.pairs.update("ann", pair => pair.enrolment.weekdays.clear())
    :sign_off => sign_off(edit state, "ann", "michelson")
    :other_pair => state.pairs.remove("bo")
  }
}

test "no other change drops a booking" {
  change = each(Unrelated.all)
  expect broken_rule("instructor", state => make_change(edit state, change)) is none
  expect broken_rule("instructor", state => {
    make_change(edit state, change)
    cancel_bookings(edit state, "ann")
  }) == "a booking goes only when it's released"
}

test "outages go only when they're replaced, in a change that does nothing else" {
  rule = "outages last until they're replaced"
  expect broken_rule("instructor", state => state.outages.put("michelson", [])) is none
  expect broken_rule("instructor", state => state.outages.remove("michelson")) == rule

  change = each(Unrelated.all)
  expect broken_rule("instructor", state => {
    make_change(edit state, change)
    state.outages.put("michelson", [])
  }) == rule
}

test "a choice is saved with a full timetable" {
  rule = "a choice is saved with a full timetable"
  expect broken_rule("ann", state => {
    book_lenses(edit state, "ann", 8)
    state.plans.remove("bo")
  }) == rule

  expect broken_rule("ann", state => {
    _ = state.pairs.update("ann", pair => pair.bookings["lenses"] = march(8))
  }) == rule
}
