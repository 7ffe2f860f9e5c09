// Whether the last task that has a day fits with those before it. Here a task's prerequisites are
// always earlier in the list.
fn last_fits(tasks: [Task], days: [Day]) -> Bool {
  at = days.size - 1
  (task, day) = (tasks[at], days[at])
  for other in 0..at {
    is_rival = tasks[other].pair == task.pair or tasks[other].bench == task.bench
    if is_rival and days[other] == day { return false }
  }

  task.days.includes(day) and task.after.all(earlier => days[earlier] < day)
}

fn is_timetable(tasks: [Task], days: [Day]) -> Bool {
  days.size == tasks.size and every size in 1..=days.size { last_fits(tasks, days[..size]) }
}

fn exists_by_brute_force(tasks: [Task], edit days: List<Day>) -> Bool {
  if days.size == tasks.size { return true }
  for day in tasks[days.size].days.iter() {
    days.push(day)
    if last_fits(tasks, days) and exists_by_brute_force(tasks, edit days) { return true }
    _ = days.pop()
  }

  false
}

fn solve_within(tasks: [Task], limit: Int) -> Outcome {
  var effort = limit
  solve(tasks, edit effort)
}

fn random_tasks(edit rng: random.Rng) -> List<Task> {
  var tasks = List<Task>()
  (benches, day_count) = (rng.between(2, 4), rng.between(3, 5))
  for pair in 0..rng.between(2, 4) {
    first = tasks.size
    for bench in 0..benches {
      var task = Task { pair, bench, days: Days() }
      for day in 0..day_count {
        if rng.chance(0.8) { task.days.add(Day(day)) }
      }

      for earlier in first..tasks.size {
        if rng.chance(0.15) { task.after.push(earlier) }
      }

      if rng.chance(0.5) { task.held = Day(rng.below(day_count)) }
      tasks.push(task)
    }
  }

  tasks
}

// Every pair needs every bench, and attends every day.
fn rotation(pairs: Size, benches: Size, day_count: Day) -> List<Task> {
  days = Days.whole_term().before(day_count)
  List.filled_by(pairs * benches, at => Task { pair: at / benches, bench: at % benches, days })
}

test "agrees with brute force on whether there's a timetable" {
  var rng = random.new(2), found = 0
  for _ in 0..3000 {
    tasks = random_tasks(edit rng)
    match solve_within(tasks, 1_000_000) {
      :found(days) => {
        expect is_timetable(tasks, days)
        found += 1
      }
      outcome => {
        var days = List<Day>()
        expect outcome == :impossible and not exists_by_brute_force(tasks, edit days)
      }
    }
  }

  expect 500 < found < 2500  // Both answers were well tried.
}

test "fills a rotation that has no slack at all" {
  tasks = rotation(16, 16, 16)
  expect solve_within(tasks, 1_000_000) is :found(days) and is_timetable(tasks, days)
}

test "fits many pairs through a long chain of experiments" {
  var tasks = rotation(60, 32, 255)
  for at, edit task in tasks {
    if task.bench > 0 { task.after = [Size(at - 1)] }
  }

  expect solve_within(tasks, 2_000_000) is :found(days) and is_timetable(tasks, days)
}

test "moves only what's in the way" {
  var tasks = rotation(3, 2, 5)
  for edit task in tasks { task.held = Day(task.pair + task.bench) }
  expect solve_within(tasks, 1000) == :found([0, 1, 1, 2, 2, 3])

  tasks[4].days = Days.of([0])
  expect solve_within(tasks, 1000) is :found([3 | 4 | 2, 1, 1, 2, 0, 3])
}

test "says so when it runs out of effort" {
  expect solve_within(rotation(8, 8, 8), 500) == :undecided
}

expect solve_within([], 0) == :found([])
