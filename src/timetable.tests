import ./course { Outage }
import ./samples { march, morning_of, two_pairs }

fn plan(lenses: Int, michelson: Int) -> Sessions {
  Map.of_pairs([(Name("lenses"), march(lenses)), (Name("michelson"), march(michelson))])
}

// Checks a good timetable, after a change to it or to its course.
fn passes_after(change: fn(edit Course, edit Timetable), now: Now = morning_of(1)) -> Bool {
  var course = two_pairs([1, 2, 8, 15, 22]), timetable: Timetable = Map()
  timetable["ann"] = plan(1, 8)
  timetable["bo"] = plan(8, 15)
  change(edit course, edit timetable)
  passes_check(course, now, timetable)
}

test "a good timetable passes, even if it leaves a pair out" {
  expect passes_after((_, _) => {})
  expect passes_after((_, timetable) => { timetable.swap_remove("bo") })
}

test "a clash, a wrong order or a wrong afternoon fails" {
  (lenses, michelson) = each((1, 15), (22, 22), (22, 8), (2, 8), (1, 29))
  expect not passes_after((_, timetable) => timetable["ann"] = plan(lenses, michelson))
}

test "a missing session or a broken bench fails" {
  expect not passes_after((_, timetable) => { timetable["ann"].swap_remove("michelson") })
  expect not passes_after((course, _) => course.outages["lenses"] = [Outage { from: march(8) }])
}

test "moving a booking fails, and so does taking a stranded pair's" {
  expect not passes_after((course, _) => course.pairs["ann"].bookings["michelson"] = march(22))
  expect not passes_after((course, timetable) => {
    timetable.swap_remove("bo")
    course.pairs["bo"].bookings["lenses"] = march(1)
  })
}

test "once an afternoon has started, only its bookings pass, and only until midnight" {
  evening = Now { today: march(1), has_started: true }
  expect not passes_after((_, _) => {}, evening)
  now = each(evening, morning_of(2))
  passes = passes_after((course, _) => course.pairs["ann"].bookings["lenses"] = march(1), now)
  expect passes == (now == evening)
}
