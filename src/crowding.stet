// Shows that there's no timetable by counting, where the search would have to try the pairs in
// every order. That happens when a full bench has to come before or after another.
//
// A timetable puts at most one session in each of many slots, such as a bench on one day. Give the
// slots any prices at all, and it can't spend more than they add up to. So if the tasks would spend
// more even on their cheapest days, there's no timetable. To find such prices, each task is spread
// over its days, and a slot's price goes up while it holds more than one session.
import ./search { Task }

// Returns true only if there's no timetable. Takes what it spends from `effort`. It's much quicker
// if the tasks have been through `search.narrowed`.
pub fn rules_out(tasks: [Task], edit effort: Int) -> Bool {
  effort_per_look = rounds_per_look * most_members(tasks) / members_per_effort + 1
  if effort < effort_per_look { return false }

  var market = Market(tasks)
  while effort >= effort_per_look {
    effort -= effort_per_look
    earlier_prices = copy market.prices
    for _ in 0..rounds_per_look { market.adjust() }

    // If there's no room, prices rise forever, and it's their rise that shows why.
    rises =
      List.filled_by(market.prices.size, at => max(market.prices[at] - earlier_prices[at], 0.0))
    if market.is_unaffordable(rises) { return true }
  }

  false
}

const rounds_per_look = 16
const members_per_effort = 16

// No fewer than the slots have between them.
fn most_members(tasks: [Task]) -> Int {
  tasks.sum(task => {
    size = task.days.size()
    size * (2 + task.after.sum(earlier => size + tasks[earlier].days.size()))
  })
}

// An option is one task on one of its days. They're numbered by task, and then by day.
type Market {
  starts: List<Size>,       // each task's first option, and then how many there are in all
  slots: List<List<Size>>,  // options of which a timetable has at most one
  shares: List<F64>,        // how much of its task each option has
  prices: List<F64>,        // for each slot
}

fn Market.new(tasks: [Task]) -> Market {
  var starts: List<Size> = [0], by_day = Map<(Int, Int), List<Size>>()
  for at, task in tasks {
    for nth, day in task.days.iter().list() {
      for group in [2 * task.pair, 2 * task.bench + 1] {
        by_day.get_or_insert((group, day), []).push(starts[at] + nth)
      }
    }

    starts.push(starts[at] + task.days.size())
  }

  // A task can't come on or before a day if its prerequisite comes on or after it.
  var slots = by_day.values()
  for at, task in tasks {
    for earlier in task.after {
      for nth, day in task.days.iter().list() {
        too_late = starts[earlier] + tasks[earlier].days.before(day).size()
        slots.push(span(too_late, starts[earlier + 1]) + span(starts[at], starts[at] + nth + 1))
      }
    }
  }

  shares = List.filled(starts[tasks.size], 1.0)
  Market { starts, shares, prices: List.filled(slots.size, 0.0), slots }
}

fn span(from: Size, to: Size) -> List<Size> { List.filled_by(to - from, at => Size(from + at)) }

// Scales each task's shares to add up to 1, and then each slot's to no more than 1. A share that
// reached 0 could never come back.
fn Market.adjust(edit self) {
  for task in 1..@starts.size {
    edit shares = @shares[@starts[task - 1]..@starts[task]]
    total = shares.sum()
    for edit share in shares { share = max(share / total, 1e-100) }
  }

  for at, slot in @slots {
    load = slot.sum(option => @shares[option])
    if load <= 1.0 and @prices[at] == 0.0 { continue }
    rise = max(load.ln(), -@prices[at])
    @prices[at] += rise
    factor = (-rise).exp()
    for option in slot { @shares[option] *= factor }
  }
}

// The answer rests on this alone, so long as no price is negative. The margin is for rounding.
fn Market.is_unaffordable(self, prices: [F64]) -> Bool {
  var costs = List.filled(@shares.size, 0.0), least_spent = 0.0
  for at, slot in @slots {
    for option in slot { costs[option] += prices[at] }
  }

  for task in 1..@starts.size {
    least_spent += costs[@starts[task - 1]..@starts[task]].min() else return true
  }

  least_spent > 1.000001 * prices.sum()
}
