// Finds a day for every task, starting from the days that they hold now.
//
// Two searches take turns. `bump` lets tasks push each other aside, and finds most timetables
// quickly. `descend` backtracks, and so can also show that there's none. Both start from the tasks
// that have lost their day, so a small disturbance takes a small repair.
//
// The problem is NP-hard, so the caller limits the effort. The search goes a step at a time, and no
// step knows the limit, so more effort never changes an answer.
import random
import ./days { Day, Days }
import ./distinct
import ./term { max_afternoons }

// One experiment that one pair has to do. Pairs and benches are numbered from 0.
pub data Task {
  pair: Size,
  bench: Size,
  days: Days,
  after: List<Size> = [],  // the positions of the pair's other tasks that have to come first
  held: Day? = none,       // the day to keep, unless it's in the way
}

pub type Outcome = found(List<Day>) | impossible | undecided

// Takes what it spends from `effort`, whose unit is about the work of looking at one task. It's
// quickest if each task is listed after those that it follows.
pub fn solve(tasks: [Task], edit effort: Int) -> Outcome {
  claim (result is :found(_)) == finds_within(tasks, old effort)

  var search = Search(tasks)
  while search.outcome is :undecided and search.work < effort {
    invariant finds(search, effort) == finds_within(tasks, effort)

    search.step()
  }

  effort -= search.work
  search.outcome
}

// The tasks, without the days that it takes no search to rule out.
pub fn narrowed(tasks: [Task]) -> List<Task> {
  options = Search(tasks).options
  List.filled_by(tasks.size, at => Task { ..tasks[at], days: options[at] })
}

// Whether the search's steps reach a timetable before they've used this much effort.
pub spec fn finds_within(tasks: [Task], effort: Int) -> Bool {
  started(tasks) is some(search) and finds(search, effort)
}

pub proof fn more_effort_finds_it_too(tasks: [Task], less: Int, more: Int) {
  about finds_within(tasks, less), finds_within(tasks, more)
  claim if less <= more and finds_within(tasks, less) { finds_within(tasks, more) }

  if started(tasks) is some(search) { still_finds(search, less, more) }
}

spec fn finds(search: Search, effort: Int) -> Bool {
  decreases effort - search.work

  if search.outcome is not :undecided { return search.outcome is :found(_) }
  search.work < effort and stepped(search) is some(next) and finds(next, effort)
}

proof fn still_finds(search: Search, less: Int, more: Int) {
  claim if less <= more and finds(search, less) { finds(search, more) }
}

// To a proof, these are none if the code panics.
fn started(tasks: [Task]) -> Search? { Search(tasks) }

fn stepped(search: Search) -> Search? {
  claim result is some(next) and next.work > search.work

  var next = copy search
  next.step()
  next
}

// The tasks of one pair or one bench, which need different days. `order` has each task that must
// come before another, with that other.
type Group {
  tasks: List<Size> = [],
  order: List<(Size, Size)> = [],
  dead_ends: Int = 0,
  is_queued: Bool = false,
}

fn Group.work(self) -> Int { 4 + @tasks.size + @order.size }

// Each of a pair's tasks has its `own` bit. `earlier` and `later` have those of the tasks that must
// come before and after it, along any chain of prerequisites.
type Chain { own: u64, earlier: u64 = 0, later: u64 = 0 }

type Decision { task: Size, day: Day, trail_size: Size }

// A task that has lost its day. The lowest `turn` goes first.
type Waiting { turn: Int, task: Size }

fn goes_before(one: Waiting, other: Waiting) -> Bool {
  (one.turn, one.task) < (other.turn, other.task)
}

// In each round the search bumps until it has no `bumps_left`, and then descends until it has no
// `descent_left`. That's an amount of work, since in a large term one descent could use up all of
// the effort before it met a dead end, where bumping would soon have finished.
type Round {
  patience: Int = 0,
  displaced: Heap<Waiting> = Heap(),
  bumps_left: Int = 0,
  decisions: List<Decision> = [],
  descent_left: Int = 0,
}

type Search {
  groups: List<Group>,
  groups_of: List<[Size; 2]>,
  chains: List<Chain>,
  options: List<Days>,
  held: List<Day?>,                // No two of these conflict.
  bumps: List<Int>,                // how often `bump` has moved each task
  trail: List<(Size, Days)> = [],  // each task's earlier options, for going back
  queue: Deque<Size> = Deque(),    // the groups whose options have changed
  rng: random.Rng = random.new(1),
  round: Round = Round {},
  work: Int = 0,
  outcome: Outcome = :undecided,
}

fn Search.new(tasks: [Task]) -> Search {
  var groups = List<Group>(), groups_of = List<[Size; 2]>(), chains = List<Chain>()
  for at, task in tasks {
    (pair, bench) = (Size(2 * task.pair), Size(2 * task.bench + 1))
    groups.grow_to(max(pair, bench) + 1, Group {})
    chains.push(Chain { own: u64(1) << groups[pair].tasks.size })
    groups[pair].tasks.push(at)
    groups[bench].tasks.push(at)
    for earlier in task.after { groups[pair].order.push((earlier, at)) }
    groups_of.push([pair, bench])
  }

  var search = Search {
    groups,
    groups_of,
    chains,
    options: tasks.map(task => task.days),
    held: tasks.map(task => task.held),
    bumps: List.filled(tasks.size, 0),
  }

  search.follow_chains()
  search.drop_conflicting_holds()
  for group in 0..search.groups.size { search.enqueue(group) }
  if search.propagate() { search.start_round(first_patience) } else { search.outcome = :impossible }
  search
}

// Fills in the chains, and leaves room for them. A task that follows five others has to come after
// five of the days that they could use, whatever order those come in.
fn Search.follow_chains(edit self) {
  var earlier_days = List.filled(@options.size, Days()), later_days = copy earlier_days
  for group in @groups {
    for (earlier, later) in group.order {
      @chains[later].earlier |= @chains[earlier].own | @chains[earlier].earlier
      earlier_days[later] =
        earlier_days[later].union(@options[earlier]).union(earlier_days[earlier])
    }

    for (earlier, later) in reverse group.order {
      @chains[earlier].later |= @chains[later].own | @chains[later].later
      later_days[earlier] = later_days[earlier].union(@options[later]).union(later_days[later])
    }
  }

  for task, chain in @chains {
    @options[task] = @options[task].after_first(chain.earlier.count_ones(), earlier_days[task])
      .before_last(chain.later.count_ones(), later_days[task])
  }
}

fn Search.drop_conflicting_holds(edit self) {
  for group in @groups {
    var taken = Days()
    for task in group.tasks {
      day = @held[task] else continue
      if taken.includes(day) { @held[task] = none } else { taken.add(day) }
    }

    for (earlier, later) in group.order {
      if @held[earlier] is some(first) and @held[later] is some(second) and first >= second {
        @held[later] = none
      }
    }
  }
}

// An early mistake can take very long to back out of, so the search keeps starting again, with more
// patience each time. The ratios were tuned on crowded terms of 6 to 100 pairs.
const first_patience = 8

fn Search.start_round(edit self, patience: Int) {
  @round = Round { patience, bumps_left: 50 * patience, descent_left: 500 * patience }
  for task in 0..@options.size {
    if @settled_day(task) is none { @displace(task) }
  }

  if @is_replanning() {
    for group in 0..@groups.size { @displace_followers(group) }
    @round.bumps_left += @options.size  // enough for every plan to be made again
  }

  @round.bumps_left += 4 * @round.displaced.size
  if @round.displaced.is_empty() { @outcome = :found(@timetable()) }
}

// Plans are packed into the earliest days, so even in a roomy term a displaced task may have no gap
// before the tasks that follow it. In the first round, those lose their days too, and the ones that
// are due soonest are placed first. Later rounds are for crowded terms, and move one at a time.
fn Search.is_replanning(self) -> Bool { @round.patience == first_patience }

fn Search.displace(edit self, task: Size) {
  @held[task] = none
  deadline = @options[task].latest() else panic("a displaced task has options")
  turn = if @is_replanning() { deadline } else { @work }
  @round.displaced.push(Waiting { turn, task }, goes_before)
}

fn Search.displace_followers(edit self, group: Size) {
  @work += @groups[group].order.size / 2
  for at in 0..@groups[group].order.size {
    (earlier, later) = @groups[group].order[at]
    can_move = @settled_day(later) is not none and @options[later].size() > 1
    if can_move and @settled_day(earlier) is none { @displace(later) }
  }
}

fn Search.step(edit self) {
  claim @work > old @work

  earlier_work = @work
  if @round.bumps_left > 0 { @bump() } else { @descend() }
  @work = max(@work, earlier_work + 1)  // Even a tiny step counts, so the effort always runs out.
}

// Gives a displaced task a day, which may displace others.
fn Search.bump(edit self) {
  next = @round.displaced.pop(goes_before) else panic("the search ends when no task is displaced")
  task = next.task
  [pair, _] = @groups_of[task]
  rivals = @rivals(task)
  day = @least_disruptive_day(task, rivals)
  for rival in rivals {
    if not (rival.first <= day <= rival.last) or @held[rival.task] is none { continue }
    @displace(rival.task)
    [their_pair, _] = @groups_of[rival.task]
    if @is_replanning() and their_pair != pair { @displace_followers(their_pair) }
  }

  @held[task] = day
  @bumps[task] += 1
  @round.bumps_left -= 1
  if @round.displaced.is_empty() { @outcome = :found(@timetable()) }
}

// Decides one task's day, and backs out of any dead end that this leads to.
fn Search.descend(edit self) {
  earlier_work = @work
  task = @hardest_displaced_task() else {
    @outcome = :found(@timetable())
    return
  }

  if @round.descent_left <= 0 {
    if @round.decisions.first() is some(first) { @go_back(first) }
    return @start_round(@round.patience + @round.patience / 8)
  }

  rivals = @rivals(task)
  day = @least_disruptive_day(task, rivals)
  @round.decisions.push(Decision { task, day, trail_size: @trail.size })
  @restrict(task, Days.of([day]))
  while not @propagate() {
    mistake = @round.decisions.pop() else {
      @outcome = :impossible
      return
    }

    @go_back(mistake)
    @restrict(mistake.task, @options[mistake.task].difference(Days.of([mistake.day])))
  }

  @round.descent_left -= @work - earlier_work
}

// A task's held day if that's still an option, or else its only option. After `propagate`, no two
// of these conflict, so the search is over as soon as every task has one.
fn Search.settled_day(self, task: Size) -> Day? {
  options = @options[task]
  if @held[task] is some(day) and options.includes(day) { return day }
  if options.size() == 1 { options.earliest() } else { none }
}

fn Search.timetable(self) -> List<Day> {
  List.filled_by(@options.size, task => @settled_day(task) else panic("every task is settled"))
}

// Prefers a task with few options, in the groups where the search has got stuck before.
fn Search.hardest_displaced_task(edit self) -> Size? {
  @work += @options.size / 4
  var hardest: Size? = none, least_freedom = F64.infinity()
  for task, options in @options {
    if @settled_day(task) is not none { continue }
    dead_ends = @groups_of[task].sum(group => @groups[group].dead_ends)
    freedom = F64(options.size()) / F64(1 + dead_ends)
    if freedom < least_freedom {
      hardest = task
      least_freedom = freedom
    }
  }

  hardest
}

// A settled task, and the run of days that another can't take without displacing it.
type Rival { task: Size, first: Day, last: Day }

// These include a whole chain. If only the next link counted, a task would seem free to take any
// day while that link was displaced.
fn Search.rivals(edit self, task: Size) -> List<Rival> {
  var rivals = List<Rival>()
  [pair, bench] = @groups_of[task]
  @work += (@groups[pair].tasks.size + @groups[bench].tasks.size) / 2
  for other in @groups[pair].tasks {
    day = @settled_day(other) else continue
    is_earlier = (@chains[task].earlier & @chains[other].own) != 0
    is_later = (@chains[task].later & @chains[other].own) != 0
    rivals.push(Rival {
      task: other,
      first: if is_earlier { 0 } else { day },
      last: if is_later { max_afternoons - 1 } else { day },
    })
  }

  for other in @groups[bench].tasks {
    day = @settled_day(other) else continue
    rivals.push(Rival { task: other, first: day, last: day })
  }

  rivals
}

// A rival counts for more each time that it's bumped, so that two tasks don't take a day from each
// other forever. At first a tie goes to the earliest day, which leaves room for a long chain of
// experiments to follow. Once that has been tried, it's broken by lot.
fn Search.least_disruptive_day(edit self, task: Size, rivals: [Rival]) -> Day {
  // This first has each day's difference from the day before.
  var disruption = [0; max_afternoons + 1]
  for rival in rivals {
    disruption[rival.first] += 1 + @bumps[rival.task]
    disruption[rival.last + 1] -= 1 + @bumps[rival.task]
  }

  for day in 1..max_afternoons { disruption[day] += disruption[day - 1] }

  var candidates = @options[task].iter().list()
  @work += 16 + candidates.size / 2
  if @bumps[task] > 0 { @rng.shuffle(edit candidates) }
  candidates.min_by(day => disruption[day]) else panic("a displaced task has options")
}

// Draws the consequences of what has changed. Returns false at a dead end.
fn Search.propagate(edit self) -> Bool {
  var is_possible = true
  while @queue.pop_front() is some(group) {
    @groups[group].is_queued = false
    if is_possible and not @narrow(group) {
      @groups[group].dead_ends += 1
      is_possible = false
    }
  }

  is_possible
}

fn Search.narrow(edit self, group: Size) -> Bool {
  size = @groups[group].tasks.size
  @work += @groups[group].work() + size * size / 64

  for at in 0..@groups[group].order.size {
    (earlier, later) = @groups[group].order[at]
    @restrict(later, @options[later].after(@options[earlier].earliest() else return false))
  }

  for at in reverse 0..@groups[group].order.size {
    (earlier, later) = @groups[group].order[at]
    @restrict(earlier, @options[earlier].before(@options[later].latest() else return false))
  }

  var options = @groups[group].tasks.map(task => @options[task])
  if not distinct.narrow(edit options) { return false }
  for at, days in options { @restrict(@groups[group].tasks[at], days) }
  true
}

fn Search.restrict(edit self, task: Size, days: Days) {
  if days == @options[task] { return }
  @trail.push((task, @options[task]))
  @options[task] = days
  [pair, bench] = @groups_of[task]
  @enqueue(pair)
  @enqueue(bench)
}

fn Search.enqueue(edit self, group: Size) {
  if @groups[group].is_queued { return }
  @groups[group].is_queued = true
  @queue.push_back(group)
}

// Restores the options as they were before this decision.
fn Search.go_back(edit self, decision: Decision) {
  for (task, days) in reverse @trail[decision.trail_size..] { @options[task] = days }
  @trail.truncate(decision.trail_size)
}
