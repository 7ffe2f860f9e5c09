// A second way to look for a timetable, for a term in which some benches have no day to spare.
// That's what a minimal rescue leaves, as does the last pair that fits, and it's where
// src/search.stet tends to give up.
//
// Each bench has a price for each day, and each pair takes its cheapest plan. A price goes up while
// pairs clash there, and down while nobody wants it. If the clashes end, that's a timetable. If
// even the cheapest plans cost more than all of the prices add up to, there's none, since a
// timetable would pay each price at most once.
import random
import ./days { Day, Days }
import ./search { Outcome, Task }
import ./term { max_afternoons }

// Each pair's tasks have to be listed together. Takes what it spends from `effort`.
pub fn solve(tasks: [Task], edit effort: Int) -> Outcome {
  var bidders = List<Bidder>(), first = 0
  for own in tasks.chunks_by(task => task.pair) {
    bidders.push(Bidder.of(own, Size(first), edit effort) else return :undecided)
    first += own.size
  }

  slot_count = max_afternoons * (1 + (tasks.map(task => task.bench).max() else 0))
  var auction = Auction { bidders, slots: List.filled(slot_count, Slot {}) }
  var round = 0, next_look = 16
  while effort > 0 {
    if not auction.bid(edit effort) { return :impossible }
    if not auction.adjust_prices(edit effort) {
      return :found(auction.bidders.flat_map(bidder => bidder.plan))
    }

    round += 1
    if round < next_look { continue }
    next_look += max(16, round / 4)
    if auction.is_unaffordable(edit effort) { return :impossible }
  }

  :undecided
}

// These were tuned on terms of 45 pairs and 8 benches. A little noise breaks ties.
const clash_cost = 1024
const price_rise = 512
const price_fall = 256
const noise = 16

// One bench on one day. Prices swing from round to round, so `recent_prices` adds them up.
type Slot { takers: Int = 0, price: Int = 0, recent_prices: Int = 0 }

fn slot_of(bench: Size, day: Day) -> Int { bench * max_afternoons + day }

type Auction { bidders: List<Bidder>, slots: List<Slot>, rng: random.Rng = random.new(1) }

// Each pair that has a clash, or no plan yet, takes another. Returns false if one can't have any.
fn Auction.bid(edit self, edit effort: Int) -> Bool {
  for edit bidder in @bidders {
    held = bidder.slots()
    if not held.is_empty() and held.all(slot => @slots[slot].takers == 1) { continue }
    for slot in held { @slots[slot].takers -= 1 }

    (plan, _) = bidder.cheapest_plan(edit effort, slot => {
      @slots[slot].price + clash_cost * @slots[slot].takers + @rng.below(noise)
    }) else return false

    bidder.plan = plan
    for slot in bidder.slots() { @slots[slot].takers += 1 }
  }

  true
}

// Returns whether any pairs clash.
fn Auction.adjust_prices(edit self, edit effort: Int) -> Bool {
  effort -= @slots.size / 8
  var has_clash = false
  for edit slot in @slots {
    if slot.takers == 0 {
      slot.price = max(slot.price - price_fall, 0)
    } else if slot.takers > 1 {
      slot.price += price_rise * (slot.takers - 1)
      has_clash = true
    }

    slot.recent_prices += slot.price
  }

  has_clash
}

// This would be right for any prices that aren't negative.
fn Auction.is_unaffordable(edit self, edit effort: Int) -> Bool {
  var least_paid = 0
  for bidder in @bidders {
    (_, cost) =
      bidder.cheapest_plan(edit effort, slot => @slots[slot].recent_prices) else return true
    least_paid += cost
  }

  on_offer = @slots.sum(slot => slot.recent_prices)
  for edit slot in @slots { slot.recent_prices = 0 }
  least_paid > on_offer
}

// A stage is a set of a pair's tasks that it could have done by some day. The first is empty, and
// the last has them all. With many experiments that can come in any order, there are too many.
const max_stages = 1024

type Move { from: u16, to: u16 }

type Bidder {
  tasks: List<Task>,
  moves: List<List<Move>>,  // for each task, between the stages that it can join
  stage_count: Size,
  days: List<Day>,  // those that any of the tasks can have
  plan: List<Day> = [],
}

// `first` is the position of the pair's first task among them all.
fn Bidder.of(tasks: [Task], first: Size, edit effort: Int) -> Bidder? {
  var stages = Set.of([u64(0)]), moves = List.filled(tasks.size, List<Move>()), from = 0
  while from < stages.size {
    if stages.size > max_stages or effort <= 0 { return none }
    effort -= tasks.size
    done = stages.key_at(from)
    for at, task in tasks {
      if has(done, at) or not task.after.all(earlier => has(done, earlier - first)) { continue }
      next = done | (u64(1) << at)
      stages.add(next)
      to = stages.position(next) else panic("it was just added")
      moves[at].push(Move { from: u16(from), to: u16(to) })
    }

    from += 1
  }

  var days = Days()
  for task in tasks { days = days.union(task.days) }
  Bidder { tasks, moves, stage_count: stages.size, days: days.iter().list() }
}

fn has(stage: u64, task: Int) -> Bool { ((stage >> task) & 1) == 1 }

fn Bidder.slots(self) -> List<Int> {
  List.filled_by(@plan.size, at => slot_of(@tasks[at].bench, @plan[at]))
}

const out_of_reach = Int.max_value() / 2

// A day for each task, and what those cost. It goes through the days in order, and works out the
// least that it costs to have reached each stage.
fn Bidder.cheapest_plan(self, edit effort: Int, cost_of: fn(Int) -> Int) -> (List<Day>, Int)? {
  var least = List.filled(@stage_count, out_of_reach)
  var last_tasks: List<u8?> = List.filled(@days.size * @stage_count, none)
  least[0] = 0
  for nth, day in @days {
    effort -= @stage_count / 32
    before = copy least
    for at, task in @tasks {
      if not task.days.includes(day) { continue }
      effort -= 1 + @moves[at].size / 8
      cost = cost_of(slot_of(task.bench, day))
      for Move { from, to } in @moves[at] {
        if before[from] + cost < least[to] {
          least[to] = before[from] + cost
          last_tasks[nth * @stage_count + to] = u8(at)
        }
      }
    }
  }

  var stage = @stage_count - 1, plan = List.filled(@tasks.size, Day(0))
  total = least[stage]
  if total == out_of_reach { return none }
  for nth, day in reverse @days {
    task = last_tasks[nth * @stage_count + stage] else continue
    plan[task] = day
    stage = @moves[task].first_where(move => move.to == stage)?.from else panic("it led here")
  }

  (plan, total)
}
