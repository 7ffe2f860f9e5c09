import ./course { Outage }
import ./large_samples { long_course, pair_name, weekly_term }
import ./samples { march, morning_of, pair_on, two_pairs }

fn Repair.reasons(self) -> Text {
  @stranded.map((name, stranding) => "{name}: {stranding.reason.name}").join(", ")
}

// Makes a timetable for the course, changes the course, and repairs the timetable.
fn repair_after(take course: Course, change: fn(edit Course), now: Now = morning_of(1)) -> Repair {
  first = repair(course, morning_of(1), Map())
  expect first.stranded.is_empty()
  change(edit course)
  repair(course, now, first.timetable)
}

fn broken_on(day: Int) -> Outage { Outage { from: march(day), through: march(day) } }

test "a timetable that still works is left as it is" {
  course = two_pairs([29, 1, 15, 8, 22])
  first = repair(course, morning_of(1), Map())
  expect repair(course, morning_of(1), first.timetable) == first
}

test "a course with no pairs, or with nothing left to do, strands nobody" {
  var course = two_pairs([])
  for _, edit pair in course.pairs { pair.done = Set.of([Name("lenses"), Name("michelson")]) }
  expect repair(course, morning_of(31), Map()).reasons() == ""
  course.pairs.clear()
  expect repair(course, morning_of(31), Map()).reasons() == ""
}

test "a short outage is worked around" {
  repaired =
    repair_after(two_pairs([1, 8, 15, 22]), course => course.outages["lenses"] = [broken_on(1)])
  expect repaired.reasons() == ""
}

test "a bench that stays broken strands only the pairs that still need it" {
  repaired = repair_after(two_pairs([1, 8, 15]), course => {
    course.pairs["ann"].sign_off("lenses")
    course.outages["lenses"] = [Outage { from: march(1) }]
  })

  expect repaired.reasons() == "bo: no_afternoon_left"
  expect repaired.stranded["bo"].unavailable == ["lenses"]
}

test "if only one pair can finish, it's the one whose plan wasn't disturbed" {
  var course = two_pairs([1, 8, 15])
  unlucky = Name(each("ann", "bo"))
  course.pairs[unlucky].bookings["lenses"] = march(1)
  repaired = repair_after(course, changed => changed.outages["lenses"] = [broken_on(1)])
  expect repaired.reasons() == "{unlucky}: crowded_out"
}

test "a pair doesn't lose its place by having its session signed off" {
  var course = two_pairs([1, 8, 15])
  course.pairs["bo"].bookings["lenses"] = march(1)
  held = repair(course, morning_of(1), Map()).timetable

  // Only one pair can now do michelson, and Bo's has it in its plan.
  course.pairs["ann"].sign_off("lenses")
  course.outages["michelson"] = [broken_on(15)]
  evening = Now { today: march(1), has_started: true }
  expect repair(course, evening, held).reasons() == "ann: crowded_out"

  course.pairs["bo"].sign_off("lenses")
  expect repair(course, evening, held).reasons() == "ann: crowded_out"
}

test "a new pair doesn't push out one that has a plan" {
  repaired = repair_after(two_pairs([1, 8, 15]), course => course.pairs["al"] = pair_on([:monday]))
  expect repaired.reasons() == "al: crowded_out"
}

test "a pair is stranded sooner than have its booking moved" {
  var course = two_pairs([1, 8, 15, 22, 29])
  course.pairs["ann"].bookings["michelson"] = march(8)
  repaired = repair_after(course, changed => changed.outages["lenses"] = [broken_on(1)])
  expect repaired.reasons() == "ann: own_bookings"
}

test "pairs that let the term go by are stranded" {
  repaired = repair_after(two_pairs([1, 8, 15]), _ => {}, morning_of(9))
  expect repaired.reasons() == "ann: too_few_afternoons, bo: too_few_afternoons"
}

test "a search that gives up says so" {
  repaired = repair(two_pairs([1, 8, 15]), morning_of(1), Map(), effort: 0)
  expect repaired.reasons() == "ann: undecided, bo: undecided"
}

// Every pair needs every afternoon, and only five benches can come first.
test "the pair that's one too many is known to be crowded out" {
  var course = Course { term: weekly_term(1, 8, 8, [(5, [0]), (6, [1]), (7, [2])]) }
  for number in 0..6 { course.pairs[pair_name(number)] = pair_on([:monday]) }
  expect repair(course, morning_of(1), Map()).reasons() == "p05: crowded_out"
}

test "the reason is right on the largest course too" {
  var course = long_course(1)
  course.pairs["p00"].bookings["more-0"] = march(1)
  expect repair(course, morning_of(1), Map()).reasons() == "p00: own_bookings"
}

test "a reason isn't guessed if the search for it gives up" {
  var course = long_course(1)
  if each(true, false) { course.pairs["p00"].bookings["more-0"] = march(1) }
  stranding = explain(Planner(course, morning_of(1)), "p00", is_undecided: false, effort: 1000)
  expect stranding.reason == :undecided
}

test "nobody is stranded by losing a few afternoons of a term that's half empty" {
  expect repair_after(long_course(100), _ => {}, morning_of(each(2, 8))).reasons() == ""
  expect repair_after(long_course(100), course => {
    course.outages["basic-0"] = [Outage { from: march(1), through: march(7) }]
  }).reasons() == ""
}
