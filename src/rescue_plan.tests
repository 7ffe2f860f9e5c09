import random
import ./course { Outage, Pair }
import ./draws { one_of }
import ./model { benches, pair_names }
import ./rescue_model { Emergency }
import ./samples { march, morning_of, two_pairs }

fn plan_for(course: Course, offered: [Int], now: Now = morning_of(1)) -> Text {
  json.encode(plan(course, now, repair(course, now, Map()), offered.map(march)))
}

test "a plan is empty if nobody is stranded" {
  expect plan_for(two_pairs([1, 8, 15]), [2, 22])
    == `{"open":[],"extra":{},"cancel":{},"minimal":true}`
}

test "a plan's lists are sorted, and have no repeats" {
  var course = two_pairs([])
  course.pairs.swap_remove("bo")
  expect plan_for(course, [9, 2, 9])
    == `{"open":["2027-03-02","2027-03-09"],"extra":{"ann":["2027-03-02","2027-03-09"]},`
      + `"cancel":{},"minimal":true}`
}

test "a plan leaves closed a date that would strand another pair" {
  var course = two_pairs([15, 22])
  course.pairs["ann"].bookings["michelson"] = march(8)
  expect plan_for(course, [8, 29])
    == `{"open":["2027-03-29"],"extra":{},"cancel":{},"minimal":true}`
  expect plan_for(course, [8]) fails Refusal.no_plan(_)
}

test "a plan cancels a suspended booking whose bench another pair needs" {
  var course = two_pairs([1, 15, 22])
  course.outages["lenses"] = [Outage { from: march(15) }]
  course.pairs["bo"].bookings["lenses"] = march(1)
  course.pairs["bo"].enrolment.absent.add(march(1))
  course.pairs["ann"].enrolment.absent.add(march(8))
  expect plan_for(course, [8])
    == `{"open":["2027-03-08"],"extra":{},"cancel":{"bo":["lenses"]},"minimal":true}`
}

test "a plan never cancels a session that has started" {
  var course = two_pairs([1, 8, 15, 22])
  course.pairs["ann"].bookings["michelson"] = march(1)
  expect plan_for(course, [])
    == `{"open":[],"extra":{},"cancel":{"ann":["michelson"]},"minimal":true}`
  expect plan_for(course, [], Now { today: march(1), has_started: true }) fails Refusal.no_plan(_)
}

test "a plan that's cut short still works, and doesn't say that it's minimal" {
  (course, now) = (two_pairs([1]), morning_of(1))
  (shown, offered) = (repair(course, now, Map()), [2, 3, 4, 8, 9].map(march))
  expect plan(course, now, shown, offered, effort: 0) fails Refusal.undecided

  hurried = plan(course, now, shown, offered, effort: 5_000)
  expect not hurried.minimal and plan(course, now, shown, offered).minimal
  expect rescue.carry_out(course, now, shown.timetable, hurried.additions()).timetable.size == 2
}

// The pairs book sessions in any order that the rules allow, and then many of those are suspended.
fn draw_course(edit rng: random.Rng, now: Now) -> Course {
  var course = Course { term: draws.term(edit rng) }
  for name in pair_names.first_items(rng.between(1, 3)) {
    var pair = Pair { account: "", enrolment: draws.enrolment(edit rng) }
    if not model.contradictions(course.term, now, pair).is_empty() {
      pair.enrolment.required = none
    }

    for bench in benches {
      var booked = copy pair
      date = one_of(edit rng, draws.dates)
      booked.bookings[bench] = date
      is_free = course.pairs.all((_, other) => other.bookings.get(bench) != date)
      if is_free and rng.chance(0.7) and model.contradictions(course.term, now, booked).is_empty() {
        pair = booked
      }
    }

    pair.enrolment.weekdays.retain(_ => rng.chance(0.8))
    course.pairs[name] = pair
  }

  course.term.afternoons.retain(_ => rng.chance(0.7))
  for bench, _ in course.term.experiments {
    if rng.chance(0.4) { course.outages[bench] = [draws.outage(edit rng)] }
  }

  course
}

// Returns a word for each thing that was of interest.
fn compare_with_model(edit rng: random.Rng) -> List<Text> {
  now = Now { today: march(rng.between(1, 2)), has_started: rng.chance(0.3) }
  course = draw_course(edit rng, now)
  shown = repair(course, now, Map())
  if shown.stranded.is_empty() { return [] }

  var offered = march(1).through(march(11)).filter(date => now.is_before(date))
  offered.retain(date => not course.term.afternoons.has(date) or rng.chance(0.3))
  rng.shuffle(edit offered)
  offered.truncate(rng.between(1, 5 - shown.stranded.size))

  emergency = Emergency { course, now, stranded: shown.stranded.keys(), offered }
  every_step = emergency.date_steps() + emergency.cancellations()
  proposed = plan(course, now, shown, offered) catch refusal {
    :no_plan(stranded) = refusal else panic("a small term is decided")
    expect not emergency.has_plan()
    expected = model.strandings(rescue_model.after(course, every_step), now, shown.timetable)
    expect stranded.map((name, it) => (name, it.reason, it.unavailable.sorted()))
      == expected.keys()
        .sorted()
        .map(name => (name, expected[name].reason, expected[name].unavailable))
    return ["no plan"]
  }

  emergency.check(proposed)
  var seen = List<Text>()
  if not proposed.open.is_empty() { seen.push("open") }
  if proposed.extra.size > 1 { seen.push("extra for several") }
  if not proposed.cancel.is_empty() { seen.push("cancel") }
  if not emergency.is_cured_by(every_step) { seen.push("every step is too many") }
  rescued = rescue_model.after(course, rescue_model.steps_of(proposed))
  for _, pair in rescued.pairs {
    if pair.bookings.any((_, date) => proposed.open.has(date)) {
      seen.push("reopens a booking's date")
    }
  }

  seen
}

test "in drawn terms, a plan is found whenever there is one, and asks no more than it has to" {
  set_time_limit(120s)
  var rng = random.new(7), seen = Map<Text, Int>()
  for _ in 0..6000 {
    for event in compare_with_model(edit rng) { seen.increment(event) }
  }

  expect seen.size == 6 and seen.all((_, count) => count >= 20)
}
