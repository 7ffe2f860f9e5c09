test "acts like a sorted list of distinct days" (ours: List<Day>, theirs: List<Day>, day: Day) {
  plain = Set.of(ours).keys().sorted()
  (days, other) = (Days.of(ours), Days.of(theirs))
  expect days.iter().list() == plain
  expect days.size() == plain.size and days.is_empty() == plain.is_empty()
  expect days.includes(day) == plain.has(day)
  expect days.earliest() == plain.min() and days.latest() == plain.max()
  expect days.before(day) == Days.of(plain.filter(it => it < day))
  expect days.after(day) == Days.of(plain.filter(it => it > day))
  expect days.union(other) == Days.of(ours + theirs)
  expect days.intersection(other) == Days.of(plain.filter(it => theirs.has(it)))
  expect days.difference(other) == Days.of(plain.filter(it => not theirs.has(it)))
}

test "counts the other days on either side" (ours: List<Day>, theirs: List<Day>) {
  (days, other, count) = (Days.of(ours), Days.of(theirs), each(0..4))
  others = other.iter().list()
  expect days.after_first(count, other)
    == Days.of(ours.filter(day => others.count(it => it < day) >= count))
  expect days.before_last(count, other)
    == Days.of(ours.filter(day => others.count(it => it > day) >= count))
}

test "splits the whole term at any day" {
  day = Day(each(0..max_afternoons))
  expect Days.whole_term().before(day).size() == day
  expect Days.whole_term().after(day).size() == max_afternoons - day - 1
}
