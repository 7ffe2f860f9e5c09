// Searches among the steps that a rescue may take, for some that let every pair finish and have
// none to spare.
//
// More steps aren't always better, since a date can make a suspended booking stand again. So the
// search always asks whether some of a set of steps would do. That answer can only get worse as the
// set shrinks, so a step that's once found to be needed stays needed.
import time { Date }
import ./budget { lend }
import ./course { Course }
import ./planner { Planner, Proposal }
import ./term { Name, Now }
import ./timetable { Timetable }

pub type Step = open(Date) | extra(Name, Date) | cancel(Name, Name)

pub fn Step.is_date(self) -> Bool { self is not :cancel(_, _) }

pub fn take_all(take course: Course, steps: Set<Step>) -> Course {
  for step in steps {
    match step {
      :open(date) => course.term.afternoons.add(date)
      :extra(name, date) => course.pairs[name].enrolment.extra.add(date)
      :cancel(name, experiment) => course.pairs[name].bookings.swap_remove(experiment)
    }
  }

  course
}

// Steps after which every pair can finish, and whether each is known to be needed.
pub data Cure { steps: Set<Step>, is_minimal: Bool = false }

// The cures that are found come best first. The later ones leave more room in the timetable.
pub type Outcome = found(List<Cure>) | impossible | undecided

pub fn find_cures(
  course: Course,
  now: Now,
  held: Timetable,
  allowed: Set<Step>,
  effort: Int,
) -> Outcome {
  var search = StepSearch { course, now, timetable: held, effort }
  for name, pair in course.pairs {
    if not held.has(name) { search.timetable[name] = pair.bookings }
  }

  match search.choose_among(allowed, patience: effort / 2) {
    :found => {}
    :impossible => return :impossible
    :undecided => return :undecided
  }

  // Keeping bookings comes first, so those are settled while there's still every date to use.
  dates = allowed.filter(step => step.is_date())
  effort_for_dates = search.effort / 3
  search.effort -= effort_for_dates
  search.trim(search.best.difference(dates).keys(), spare: dates)
  roomy = Cure { steps: search.best }

  search.effort += effort_for_dates
  search.trim(search.best.intersection(dates).keys(), spare: Set())
  trimmed = Cure { steps: search.best, is_minimal: search.needed.has_all(search.best) }
  :found([trimmed, roomy, Cure { steps: roomy.steps.union(dates) }])
}

type Answer = found | impossible | undecided

type StepSearch {
  course: Course,
  now: Now,
  best: Set<Step> = Set(),  // the last cure that was found
  timetable: Timetable,     // the one that goes with it, which the next search starts from
  needed: Set<Step> = Set(),
  effort: Int,
}

// About the effort of setting up one search for a timetable.
fn StepSearch.overhead(self) -> Int {
  10_000 + 40 * @course.pairs.size * @course.term.experiments.size
}

// Drops what it can of these steps, and may use the `spare` ones instead. One hard question mustn't
// use up what the easy ones need, so it keeps going back to those that are left, with more
// patience.
fn StepSearch.trim(edit self, steps: [Step], spare: Set<Step>) {
  var patience = 32 * @overhead()
  @try_without(steps, spare, patience)
  while @effort > 0 {
    doubtful = steps.filter(step => @best.has(step) and not @needed.has(step))
    if doubtful.is_empty() { return }
    patience *= 4
    for step in doubtful { @try_without([step], spare, patience) }
  }
}

// Tries to do without all of these steps at once, and failing that, without each half.
// allow(may-not-terminate): each deeper call has half as many steps.
fn StepSearch.try_without(edit self, steps: [Step], spare: Set<Step>, patience: Int) {
  left = steps.filter(step => @best.has(step))
  if left.is_empty() or @effort <= 0 { return }
  answer = @choose_among(@best.difference(Set.of(left)).union(spare), patience)
  if answer is :found { return }
  if left.size > 1 {
    @try_without(left[..left.size / 2], spare, patience)
    @try_without(left[left.size / 2..], spare, patience)
  } else if answer is :impossible {
    @needed.add(left[0])
  }
}

// Looks for a cure among the allowed steps, which then becomes the best. It finds a timetable as if
// a booking needn't stand again until its steps are `taken`, and keeps the steps which that uses.
// If those do revive a booking that the timetable ignores, it tries with and without one of them.
// allow(may-not-terminate): each deeper call has more steps taken, or fewer allowed.
fn StepSearch.choose_among(
  edit self,
  allowed: Set<Step>,
  patience: Int,
  taken: Set<Step> = Set(),
) -> Answer {
  timetable = match @find_timetable(allowed, taken, patience) {
    :found(proposed) => proposed
    :impossible => return :impossible
    :undecided => return :undecided
  }

  used = @steps_for(timetable)
  for step in used {
    :cancel(name, experiment) = step else continue
    if allowed.has(step) { continue }

    // Usually every booking can stand again, which saves asking about them one at a time.
    if taken.is_empty() and @choose_among(allowed, patience, taken: allowed) is :found {
      return :found
    }

    reviving = @steps_to_attend(name, @course.pairs[name].bookings[experiment])
    open_question = reviving.first_where(it => not taken.has(it))
      else panic("the planner only moves a booking that's loose")
    with_it = @choose_among(allowed, patience, Set.of([open_question]).union(taken))
    if with_it is :found { return :found }
    without_it = @choose_among(allowed.difference(Set.of([open_question])), patience, taken)
    return if without_it is :impossible { with_it } else { without_it }
  }

  @best = used
  @timetable = timetable
  :found
}

// Looks for a timetable with every allowed step taken. A suspended booking only has to keep its
// date if the steps that revive it are `taken`.
fn StepSearch.find_timetable(
  edit self,
  allowed: Set<Step>,
  taken: Set<Step>,
  patience: Int,
) -> Proposal {
  if @effort <= 0 { return :undecided }
  var planner = Planner(take_all(@course, allowed), @now)
  for name, pair in @course.pairs {
    for experiment, date in pair.bookings {
      is_loose = @steps_to_attend(name, date).any(step => not taken.has(step))
      if is_loose { planner.loosen(name, experiment) }
    }
  }

  allowance = min(patience, @effort)
  @effort -= @overhead() + 5 * allowed.size

  // A minimal plan leaves no room to spare, which suits the auction, so that gets the most.
  lend(edit @effort, allowance, share => {
    planner.try_search_then_auction(@course.pairs.keys(), @timetable, allowance / 8, edit share)
  })
}

// The dates that this timetable needs, and the bookings that it can't be used with.
fn StepSearch.steps_for(self, timetable: Timetable) -> Set<Step> {
  var steps = Set<Step>(), occupied = Set<(Name, Date)>()
  for name, sessions in timetable {
    for bench, date in sessions {
      steps.extend(@steps_to_attend(name, date))
      occupied.add((bench, date))
    }
  }

  for name, pair in @course.pairs {
    for bench, date in pair.bookings {
      if not @now.is_before(date) or timetable[name].get(bench) == date { continue }
      stands = not @course.is_broken(bench, date)
        and @steps_to_attend(name, date).all(step => steps.has(step))
      if stands or occupied.has((bench, date)) { steps.add(:cancel(name, bench)) }
    }
  }

  steps
}

// What it would take for the pair to be in the laboratory on that date, allowed or not.
fn StepSearch.steps_to_attend(self, pair: Name, date: Date) -> List<Step> {
  var steps = List<Step>()
  if not @course.term.afternoons.has(date) { steps.push(:open(date)) }
  if not @course.pairs[pair].enrolment.attends(date) { steps.push(:extra(pair, date)) }
  steps
}
