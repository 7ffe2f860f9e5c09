import ./auction

// Whether the last task that has a day fits with those before it. Here a task's prerequisites are
// always earlier in the list.
fn last_fits(tasks: [Task], days: [Day]) -> Bool {
  at = days.size - 1
  (task, day) = (tasks[at], days[at])
  for other in 0..at {
    is_rival = tasks[other].pair == task.pair or tasks[other].bench == task.bench
    if is_rival and days[other] == day { return false }
  }

  task.days.includes(day) and task.after.all(earlier => days[earlier] < day)
}

fn is_timetable(tasks: [Task], days: [Day]) -> Bool {
  days.size == tasks.size and every size in 1..=days.size { last_fits(tasks, days[..size]) }
}

fn exists_by_brute_force(tasks: [Task], edit days: List<Day>) -> Bool {
  if days.size == tasks.size { return true }
  for day in tasks[days.size].days.iter() {
    days.push(day)
    if last_fits(tasks, days) and exists_by_brute_force(tasks, edit days) { return true }
    _ = days.pop()
  }

  false
}

fn solve_within(tasks: [Task], limit: Int) -> Outcome {
  var effort = limit
  solve(tasks, edit effort)
}

fn random_tasks(edit rng: random.Rng) -> List<Task> {
  var tasks = List<Task>()
  (benches, day_count) = (rng.between(2, 4), rng.between(3, 5))
  for pair in 0..rng.between(2, 4) {
    first = tasks.size
    for bench in 0..benches {
      var task = Task { pair, bench, days: Days() }
      for day in 0..day_count {
        if rng.chance(0.8) { task.days.add(Day(day)) }
      }

      for earlier in first..tasks.size {
        if rng.chance(0.15) { task.after.push(earlier) }
      }

      if rng.chance(0.5) { task.held = Day(rng.below(day_count)) }
      tasks.push(task)
    }
  }

  tasks
}

// Every pair needs every bench, and attends every day.
fn rotation(pairs: Size, benches: Size, day_count: Day) -> List<Task> {
  days = Days.whole_term().before(day_count)
  List.filled_by(pairs * benches, at => Task { pair: at / benches, bench: at % benches, days })
}

test "agrees with brute force on whether there's a timetable" {
  var rng = random.new(2), found = 0
  for _ in 0..3000 {
    tasks = random_tasks(edit rng)
    match solve_within(tasks, 1_000_000) {
      :found(days) => {
        expect is_timetable(tasks, days)
        found += 1
      }
      outcome => {
        var days = List<Day>()
        expect outcome == :impossible and not exists_by_brute_force(tasks, edit days)
      }
    }
  }

  expect 500 < found < 2500  // Both answers were well tried.
}

test "fills a rotation that has no slack at all" {
  tasks = rotation(16, 16, 16)
  expect solve_within(tasks, 1_000_000) is :found(days) and is_timetable(tasks, days)
}

test "fits many pairs through a long chain of experiments" {
  var tasks = rotation(60, 32, 255)
  for at, edit task in tasks {
    if task.bench > 0 { task.after = [Size(at - 1)] }
  }

  expect solve_within(tasks, 2_000_000) is :found(days) and is_timetable(tasks, days)
}

test "leaves room for all that comes before and after a task, in whatever order" {
  var tasks = rotation(1, 7, 9)
  tasks[2].after = [0, 1]
  tasks[3].after = [2]
  for at in 4..7 { tasks[at].after = [3] }
  expect narrowed(tasks)[2..4].map(task => task.days.iter().list()) == [[2, 3, 4], [3, 4, 5]]
}

test "moves only what's in the way" {
  var tasks = rotation(3, 2, 5)
  for edit task in tasks { task.held = Day(task.pair + task.bench) }
  expect solve_within(tasks, 1000) == :found([0, 1, 1, 2, 2, 3])

  tasks[4].days = Days.of([0])
  expect solve_within(tasks, 1000) is :found([3 | 4 | 2, 1, 1, 2, 0, 3])
}

test "says so when it runs out of effort" {
  expect solve_within(rotation(8, 8, 8), 500) == :undecided
}

// Each pair needs every day, so the pairs also compete for the benches that can come first or last.
// No one pair or bench shows that, and so the search has to backtrack.
fn crowded_tasks(edit rng: random.Rng) -> List<Task> {
  var tasks = rotation(4, 5, 5)

  // How far back each bench's prerequisite is, or 0 if it has none.
  gaps = List.filled_by(5, bench => if bench > 0 and rng.chance(0.35) {
    rng.between(1, bench)
  } else {
    0
  })

  for at, edit task in tasks {
    if rng.chance(0.25) { task.days.remove(Day(rng.below(5))) }
    if gaps[task.bench] > 0 { task.after = [Size(at - gaps[task.bench])] }
  }

  tasks
}

test "more effort never changes an answer" {
  var rng = random.new(4), long_searches = 0
  for _ in 0..400 {
    tasks = crowded_tasks(edit rng)
    var effort = 1
    while solve_within(tasks, effort) is :undecided { effort += 1 + effort / 2 }
    expect solve_within(tasks, effort) == solve_within(tasks, 10_000_000)
    if effort > 5000 { long_searches += 1 }
  }

  expect long_searches > 20
}

// Bumping finds nearly every small timetable, which would hide a mistake in backtracking.
test "backtracking alone agrees with brute force on crowded terms" {
  var rng = random.new(5), found = 0, impossible = 0
  for _ in 0..600 {
    tasks = crowded_tasks(edit rng)
    var search = Search(tasks), days = List<Day>()
    while search.outcome is :undecided { search.descend() }

    had_dead_ends = search.groups.any(group => group.dead_ends > 1)
    if search.outcome is :found(timetable) {
      expect is_timetable(tasks, timetable)
      if had_dead_ends { found += 1 }
    } else {
      expect not exists_by_brute_force(tasks, edit days)
      if had_dead_ends { impossible += 1 }
    }
  }

  expect found > 10 and impossible > 10  // Both answers were reached by going back.
}

test "an auction agrees with brute force on whether there's a timetable" {
  var rng = random.new(6), found = 0, impossible = 0, undecided = 0
  for round in 0..2000 {
    tasks = if round % 4 == 0 { crowded_tasks(edit rng) } else { random_tasks(edit rng) }
    var effort = 100_000, days = List<Day>()
    match auction.solve(if rng.chance(0.5) { narrowed(tasks) } else { tasks }, edit effort) {
      :found(timetable) => {
        expect is_timetable(tasks, timetable)
        found += 1
      }
      :impossible => {
        expect not exists_by_brute_force(tasks, edit days)
        impossible += 1
      }
      :undecided => undecided += 1
    }
  }

  expect found > 500 and impossible > 500 and undecided < 40
}

// Every pair needs every day, and there's one pair too many for the benches that can come first.
test "an auction rules out a crowded term that the search gives up on" {
  var tasks = rotation(6, 8, 8), effort = 1_000_000
  for at, edit task in tasks {
    if task.bench >= 5 { task.after = [Size(at - 5)] }
  }

  expect solve_within(tasks, effort) is :undecided
  expect auction.solve(tasks, edit effort) is :impossible
}

test "an auction soon gives up on a pair with too many orders to do its experiments in" {
  var effort = 1_000_000
  expect auction.solve(rotation(2, 32, 40), edit effort) is :undecided and effort > 900_000
}

expect solve_within([], 0) == :found([])
