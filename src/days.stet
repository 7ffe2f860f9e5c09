// A set of the term's afternoons, which are numbered in order from 0. The search copies these at
// every step, so unlike a BitSet this has a fixed size and never allocates.
import ./term { max_afternoons }

const word_count = max_afternoons / 64

pub type Day = Int where 0 <= it < max_afternoons

pub type Days { words: [u64; word_count] = [0; word_count] }

pub fn Days.new() -> Days { Days {} }

pub fn Days.of(list: [Day]) -> Days {
  var days = Days()
  for day in list { days.add(day) }
  days
}

pub fn Days.whole_term() -> Days { Days { words: [u64.max_value(); word_count] } }

fn bit(day: Day) -> u64 { u64(1) << (day % 64) }

pub fn Days.includes(self, day: Day) -> Bool { (@words[day / 64] & bit(day)) != 0 }

pub fn Days.add(edit self, day: Day) { @words[day / 64] |= bit(day) }

pub fn Days.remove(edit self, day: Day) { @words[day / 64] &= ~bit(day) }

pub fn Days.size(self) -> Int { @words.sum(word => word.count_ones()) }

pub fn Days.is_empty(self) -> Bool { self == Days() }

pub fn Days.union(self, other: Days) -> Days { @combine(other, (ours, theirs) => ours | theirs) }

pub fn Days.intersection(self, other: Days) -> Days {
  @combine(other, (ours, theirs) => ours & theirs)
}

pub fn Days.difference(self, other: Days) -> Days {
  @combine(other, (ours, theirs) => ours & ~theirs)
}

fn Days.combine(self, other: Days, merge: fn(u64, u64) -> u64) -> Days {
  var combined = Days()
  for at in 0..word_count { combined.words[at] = merge(@words[at], other.words[at]) }
  combined
}

pub fn Days.earliest(self) -> Day? {
  at = try @words.find_where(word => word != 0)
  Day(at * 64 + @words[at].trailing_zeros())
}

pub fn Days.latest(self) -> Day? {
  at = try @words.find_last_where(word => word != 0)
  Day(at * 64 + 63 - @words[at].leading_zeros())
}

pub fn Days.before(self, day: Day) -> Days {
  var kept = self
  kept.words[day / 64] &= bit(day) - 1
  for at in day / 64 + 1..word_count { kept.words[at] = 0 }
  kept
}

pub fn Days.after(self, day: Day) -> Days {
  var kept = @difference(@before(day))
  kept.remove(day)
  kept
}

// The days that have at least `count` of the others before them.
pub fn Days.after_first(self, count: Int, others: Days) -> Days {
  if count == 0 { return self }
  var left = others
  for _ in 1..count { left.remove(left.earliest() else break) }
  @after(left.earliest() else return Days())
}

// The days that have at least `count` of the others after them.
pub fn Days.before_last(self, count: Int, others: Days) -> Days {
  if count == 0 { return self }
  var left = others
  for _ in 1..count { left.remove(left.latest() else break) }
  @before(left.latest() else return Days())
}

// The days in order, for a `for` loop.
pub fn Days.iter(self) -> DaysLeft { DaysLeft { days: self } }

pub type DaysLeft { days: Days }

pub DaysLeft is Iterator {
  fn next(edit self) -> Day? {
    day = try @days.earliest()
    @days.remove(day)
    day
  }
}
