import ./samples { march, morning_of, two_pairs }

fn opening(days: [Int]) -> Additions { Additions { open: days.map(march), extra: Map() } }

test "a rescue leaves alone the plans that still work" {
  course = two_pairs([15, 22])
  held = repair(course, morning_of(1), Map()).timetable
  rescued = carry_out(course, morning_of(1), held, opening([1, 8]))
  expect rescued.timetable["ann"] == held["ann"] and rescued.timetable.has("bo")
}

test "a rescue isn't saved, or said to strand a pair, if the search gives up" {
  expect carry_out(
    two_pairs([1, 8]),
    morning_of(1),
    Map(),
    opening([15, 22]),
    effort: 0,
  ) fails Refusal.undecided
}

test "a date can be added until its afternoon starts" {
  additions = each(opening([1]), Additions { open: [], extra: Map.of_pairs([("bo", [march(1)])]) })
  course = two_pairs([1, 8, 15, 22])
  expect carry_out(course, morning_of(1), Map(), additions).timetable.size == 2
  expect carry_out(
    course,
    Now { today: march(1), has_started: true },
    Map(),
    additions,
  ) fails Refusal.too_late
}
