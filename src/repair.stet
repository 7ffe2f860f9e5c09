// Mends the fallback timetable after something that can't be refused, such as a broken bench or a
// day that has gone by, and says who is left stranded.
import json { Json }
import ./budget { lend, max_effort }
import ./course { Course, Pair, Sessions }
import ./planner { Planner }
import ./promises
import ./term { Name, Now }
import ./timetable { Timetable, passes_check, plan_works }
import ./turn_budget { TurnBudget }

pub type Reason =
  | no_afternoon_left   // Some experiment has no afternoon left for this pair.
  | own_bookings        // Its bookings leave no room for their prerequisites or its other sessions.
  | too_few_afternoons  // It couldn't finish even with every free bench to itself.
  | crowded_out         // It could finish, but not along with the pairs that are in the timetable.
  | undecided           // The search gave up.

pub data Stranding is Json { reason: Reason, unavailable: List<Name> = [] }

pub data Repair { timetable: Timetable, stranded: Map<Name, Stranding> }

pub fn repair(course: Course, now: Now, held: Timetable, effort: Int = max_effort) -> Repair {
  claim promises.is_sound(course, now, result.timetable)
  claim every name, _ in course.pairs { result.stranded.has(name) != result.timetable.has(name) }

  planner = Planner(course, now)
  Fit { timetable, undecided } = fit(planner, course, now, held, effort)
  if not passes_check(course, now, timetable) { panic("the search proposed a bad timetable") }

  var stranded = Map<Name, Stranding>()
  for name, _ in course.pairs {
    if not timetable.has(name) { stranded[name] = explain(planner, name, undecided.has(name)) }
  }

  Repair { timetable, stranded }
}

// The plans of the pairs that fit, and the pairs that the search gave up on.
type Fit { timetable: Timetable = Map(), undecided: Set<Name> = Set() }

// Each cohort has its own share of the effort, so that a crowded one can't strand another's pairs.
// Half of it is for fitting whole cohorts, and the rest for those in which some pairs don't fit.
fn fit(planner: Planner, course: Course, now: Now, held: Timetable, effort: Int) -> Fit {
  var fitted = Fit {}, crowded = List<List<Name>>(), effort_left = effort / 2
  cohorts = planner.cohorts()
  for at, cohort in cohorts {
    even_share = effort_left / (cohorts.size - at)
    proposal =
      lend(edit effort_left, even_share, share => planner.try_search(cohort, held, edit share))
    match take proposal {
      :found(plans) => for name, plan in plans { fitted.timetable[name] = plan }
      :impossible | :undecided => crowded.push(cohort)
    }
  }

  for cohort in crowded {
    turns = by_priority(course, now, held, cohort)
    budget = TurnBudget(effort / 2 / crowded.size, whole_repair: effort)
    part = fit_in_turn(planner, turns, held, budget)
    for name, plan in part.timetable { fitted.timetable[name] = plan }
    fitted.undecided.add_all(part.undecided)
  }

  fitted
}

// Pairs whose plans still work come first, and those that had no plan come last.
fn by_priority(course: Course, now: Now, held: Timetable, pairs: [Name]) -> List<List<Name>> {
  var undisturbed = List<Name>(), disturbed = List<Name>(), unplanned = List<Name>()
  for name in pairs {
    match held.get(name) {
      some(plan) if still_works(course, now, course.pairs[name], plan) => undisturbed.push(name)
      some(_) => disturbed.push(name)
      none => unplanned.push(name)
    }
  }

  // The undisturbed pairs already fit together, so they share one turn.
  var turns: List<List<Name>> = [undisturbed]
  for name in disturbed + unplanned { turns.push([name]) }
  turns
}

// A held plan may have sessions that the pair no longer needs, as it does after a sign-off.
fn still_works(course: Course, now: Now, pair: Pair, plan: Sessions) -> Bool {
  needed = plan.filter((name, _) => course.term.experiments.has(name) and pair.needs(name))
  plan_works(course, now, pair, needed)
}

// Adds each turn's pairs to the timetable if they fit with those before them.
fn fit_in_turn(
  planner: Planner,
  turns: [List<Name>],
  held: Timetable,
  take budget: TurnBudget,
) -> Fit {
  var timetable: Timetable = Map(), undecided = Set<Name>(), latest_plans = copy held
  for at, pairs in turns {
    proposal = budget.take_turn(planner.days_of(pairs), turns.size - at, (search_effort, share) => {
      planner.try_search_then_auction(
        timetable.keys() + pairs,
        latest_plans,
        search_effort,
        edit share,
      )
    })

    match take proposal {
      :found(larger) => {
        for name, plan in larger { latest_plans[name] = plan }
        timetable = larger
      }
      :impossible => {}
      :undecided => undecided.extend(pairs)
    }
  }

  Fit { timetable, undecided }
}

// One pair by itself is a small search, which takes about a fifth of this on the largest course.
const effort_to_explain = 50_000

fn explain(
  planner: Planner,
  pair: Name,
  is_undecided: Bool,
  effort: Int = effort_to_explain,
) -> Stranding {
  unavailable = planner.unavailable_experiments(pair)
  if not unavailable.is_empty() { return Stranding { reason: :no_afternoon_left, unavailable } }

  var effort_left = effort
  reason: Reason = match planner.try_search([pair], Map(), edit effort_left) {
    :found(_) => if is_undecided { :undecided } else { :crowded_out }
    :undecided => :undecided
    :impossible => match planner.try_rebooking(pair, edit effort_left) {
      :found(_) => :own_bookings
      :undecided => :undecided
      :impossible => :too_few_afternoons
    }
  }

  Stranding { reason }
}
