// Turns a course into numbered tasks for the search, and the search's answer into a timetable.
import time { Date }
import ./auction
import ./budget { lend }
import ./course { Course, Pair }
import ./days { Day, Days }
import ./search { Task }
import ./term { Name, Now }
import ./timetable { Timetable }

// A timetable from here hasn't been checked yet.
pub type Proposal = found(Timetable) | impossible | undecided

// A task with all of the days that it could be moved to, and the day that its booking fixes it on.
// Its `after` counts from the pair's first task.
type Need { task: Task, booked: Day? }

pub type Planner {
  days: Map<Date, Day>,             // in order
  benches: List<Name>,              // with prerequisites first
  prerequisites: List<List<Name>>,  // for each bench
  needs: Map<Name, List<Need>> = Map(),
}

pub fn Planner.new(course: Course, now: Now) -> Planner {
  benches =
    course.term.experiments_in_order() else panic("a term is checked for cycles as it's set")
  prerequisites = benches.map(bench => course.term.nearest_prerequisites(bench))
  var planner = Planner { days: Map(), benches, prerequisites }
  for day, date in course.term.afternoons.keys().sorted() { planner.days[date] = Day(day) }

  free = planner.benches.map(bench => planner.free_days(course, now, bench))
  for name, pair in course.pairs {
    planner.needs[name] = planner.needs_of(course, now, pair, free)
  }

  planner
}

fn Planner.days_where(self, is_wanted: fn(Date) -> Bool) -> Days {
  var days = Days()
  for date, day in @days {
    if is_wanted(date) { days.add(day) }
  }

  days
}

// The days to come on which the bench works, and nobody has booked it.
fn Planner.free_days(self, course: Course, now: Now, bench: Name) -> Days {
  booked = Set.of(course.pairs.filter_map((_, pair) => pair.bookings.get(bench)))
  @days_where(
    date => now.is_before(date) and not course.is_broken(bench, date) and not booked.has(date)
  )
}

fn Planner.needs_of(self, course: Course, now: Now, pair: Pair, free: [Days]) -> List<Need> {
  attended = @days_where(date => pair.enrolment.attends(date))
  var needs = List<Need>(), positions = Map<Name, Size>()
  for bench, name in @benches {
    if not pair.needs(name) { continue }
    after = @prerequisites[bench].filter_map(earlier => positions.get(earlier))
    var days = attended.intersection(free[bench]), booked: Day? = none
    if pair.bookings.get(name) is some(date) and course.stands(now, pair, name, date) {
      booked = @days[date]
      days.add(@days[date])
    }

    positions[name] = needs.size
    needs.push(Need { task: Task { pair: @needs.size, bench, days, after }, booked })
  }

  needs
}

// Lets the search move this session even if it's booked. No other pair can have its bench then.
pub fn Planner.loosen(edit self, pair: Name, experiment: Name) {
  for edit need in @needs[pair] {
    if @benches[need.task.bench] == experiment { need.booked = none }
  }
}

// The days on which any of these pairs could have a session.
pub fn Planner.days_of(self, pairs: [Name]) -> Days {
  var days = Days()
  for pair in pairs {
    for need in @needs[pair] { days = days.union(need.task.days) }
  }

  days
}

// Splits the pairs into cohorts that have no afternoon in common, and so can be planned apart. The
// smallest come first, and each has its pairs in the course's order.
pub fn Planner.cohorts(self) -> List<List<Name>> {
  var cohorts = List<Cohort>()
  for name, _ in @needs {
    var joined = Cohort { pairs: [name], days: @days_of([name]) }
    for at in reverse 0..cohorts.size {
      if cohorts[at].days.intersection(joined.days).is_empty() { continue }
      Cohort { pairs, days } = cohorts.remove(at)
      joined = Cohort { pairs: pairs + joined.pairs, days: days.union(joined.days) }
    }

    cohorts.push(joined)
  }

  cohorts.sort_by(cohort => cohort.pairs.size)
  cohorts.map(
    cohort => cohort.pairs.sorted_by(name => @needs.position(name) else panic("it's listed"))
  )
}

type Cohort { pairs: List<Name>, days: Days }

// Searches for a timetable for these pairs that's close to the held one. It keeps clear of every
// pair's bookings, and more effort never loses a timetable that less would find.
pub fn Planner.try_search(self, pairs: [Name], held: Timetable, edit effort: Int) -> Proposal {
  claim (result is :found(_)) == search.finds_within(@tasks_for(pairs, held), old effort)

  tasks = @tasks_for(pairs, held)
  match search.solve(tasks, edit effort) {
    :found(days) => :found(@timetable_of(pairs, tasks, days))
    :impossible => :impossible
    :undecided => :undecided
  }
}

// Goes over to an auction if the search hasn't answered within `search_effort`, which is part of
// `effort`. That settles more crowded terms, but an auction takes no notice of the held plans.
pub fn Planner.try_search_then_auction(
  self,
  pairs: [Name],
  held: Timetable,
  search_effort: Int,
  edit effort: Int,
) -> Proposal {
  proposal = lend(edit effort, search_effort, share => @try_search(pairs, held, edit share))
  if proposal is not :undecided { return proposal }

  tasks = search.narrowed(@tasks_for(pairs, held))
  match auction.solve(tasks, edit effort) {
    :found(days) => :found(@timetable_of(pairs, tasks, days))
    :impossible => :impossible
    // There's only effort left if the pairs have too many experiments for an auction.
    :undecided if effort > search_effort => @try_search(pairs, held, edit effort)
    :undecided => :undecided
  }
}

pub fn Planner.tasks_for(self, pairs: [Name], held: Timetable) -> List<Task> {
  var tasks = List<Task>()
  for pair in pairs {
    first = tasks.size
    for Need { task, booked } in @needs[pair] {
      held_date = held.get(pair)?.get(@benches[task.bench])
      tasks.push(Task {
        ..task,
        days: if booked is some(day) { Days.of([day]) } else { task.days },
        after: task.after.map(position => Size(first + position)),
        held: if held_date is some(date) { @days.get(date) } else { none },
      })
    }
  }

  tasks
}

fn Planner.timetable_of(self, pairs: [Name], tasks: [Task], days: [Day]) -> Timetable {
  var timetable: Timetable = Map()
  for pair in pairs { timetable[pair] = Map() }
  for at, task in tasks {
    timetable[@needs.key_at(task.pair)][@benches[task.bench]] = @days.key_at(days[at])
  }

  timetable
}

// The experiments that the pair needs, and that have no free afternoon which it attends.
pub fn Planner.unavailable_experiments(self, pair: Name) -> List<Name> {
  @needs[pair].filter(need => need.task.days.is_empty()).map(need => @benches[need.task.bench])
}

// Whether the pair could finish if it moved its own bookings, and had every free bench to itself.
pub fn Planner.try_rebooking(self, pair: Name, edit effort: Int) -> search.Outcome {
  search.solve(@needs[pair].map(need => need.task), edit effort)
}
