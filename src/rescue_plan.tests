import ./course { Outage }
import ./samples { march, morning_of, two_pairs }

fn plan_for(course: Course, offered: [Int], now: Now = morning_of(1)) -> Text {
  json.encode(plan(course, now, repair(course, now, Map()), offered.map(march)))
}

test "a plan is empty if nobody is stranded" {
  expect plan_for(two_pairs([1, 8, 15]), [2, 22])
    == `{"open":[],"extra":{},"cancel":{},"minimal":true}`
}

test "a plan's lists are sorted, and have no repeats" {
  var course = two_pairs([])
  course.pairs.swap_remove("bo")
  expect plan_for(course, [9, 2, 9])
    == `{"open":["2027-03-02","2027-03-09"],"extra":{"ann":["2027-03-02","2027-03-09"]},`
      + `"cancel":{},"minimal":true}`
}

test "a plan leaves closed a date that would strand another pair" {
  var course = two_pairs([15, 22])
  course.pairs["ann"].bookings["michelson"] = march(8)
  expect plan_for(course, [8, 29])
    == `{"open":["2027-03-29"],"extra":{},"cancel":{},"minimal":true}`
  expect plan_for(course, [8]) fails Refusal.no_plan(_)
}

test "a plan cancels a suspended booking whose bench another pair needs" {
  var course = two_pairs([1, 15, 22])
  course.outages["lenses"] = [Outage { from: march(15) }]
  course.pairs["bo"].bookings["lenses"] = march(1)
  course.pairs["bo"].enrolment.absent.add(march(1))
  course.pairs["ann"].enrolment.absent.add(march(8))
  expect plan_for(course, [8])
    == `{"open":["2027-03-08"],"extra":{},"cancel":{"bo":["lenses"]},"minimal":true}`
}

test "a plan never cancels a session that has started" {
  var course = two_pairs([1, 8, 15, 22])
  course.pairs["ann"].bookings["michelson"] = march(1)
  expect plan_for(course, [])
    == `{"open":[],"extra":{},"cancel":{"ann":["michelson"]},"minimal":true}`
  expect plan_for(course, [], Now { today: march(1), has_started: true }) fails Refusal.no_plan(_)
}

test "a plan that's cut short still works, and doesn't say that it's minimal" {
  (course, now) = (two_pairs([1]), morning_of(1))
  (shown, offered) = (repair(course, now, Map()), [2, 3, 4, 8, 9].map(march))
  expect plan(course, now, shown, offered, effort: 0) fails Refusal.undecided

  hurried = plan(course, now, shown, offered, effort: 5_000)
  expect not hurried.minimal and plan(course, now, shown, offered).minimal
  expect rescue.carry_out(course, now, shown.timetable, hurried.additions()).timetable.size == 2
}
