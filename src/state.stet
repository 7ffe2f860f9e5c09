// The stored data, and the rules that every change to it has to pass.
import server/saved_state { Tx }
import server/store
import ./access { is_instructor }
import ./course { Course, Outages, Pair, Sessions }
import ./promises
import ./repair { Repair, repair }
import ./term { Name, Now, Term }
import ./timetable { Timetable, is_full }

pub const instructor_role = 1
pub const max_pairs = 100

// A choice depends on every pair's record, so the rows aren't Private. access.stet says whose a
// caller may be shown.
pub type State {
  pub term: Term = Term { afternoons: Set(), experiments: Map() },
  pub pairs: store.Table<Name, Pair> = store.Table(),
  pub outages: store.Table<Name, Outages> = store.Table(),
  plans: store.Table<Name, Sessions> = store.Table(),
}

pub State is store.Tables

pub const database = saved_state.Database<State>.new()

pub fn State.course(self) -> Course {
  claim identical(result.term, @term)
  claim every name: Name { identical(result.pairs.get(name), @pairs.row(name)) }
  claim every bench: Name { identical(result.outages.get(bench), @outages.row(bench)) }

  Course { term: @term, pairs: @pairs.all().to_map(), outages: @outages.all().to_map() }
}

// The fallback timetable as of the last change. Some of its afternoons may have gone by since.
fn State.held(self) -> Timetable { @plans.all().to_map() }

// The timetable that pairs are shown at this time, and who is stranded. Every route starts from
// this.
pub inline fn State.repaired(self, now: Now) -> Repair { repair(@course(), now, @held()) }

// Edits the course and repairs the timetable. It first catches up with the time, so that pairs are
// ranked by the plans that they've been shown.
pub inline fn State.revise<E>(edit self, moment: Moment, change: fn(edit State) fails E) {
  @hold(@repaired(@term.local_time(moment)).timetable)
  change(edit self)
  @hold(@repaired(@term.local_time(moment)).timetable)
}

pub fn State.hold(edit self, timetable: Timetable) {
  for name in @plans.all().keys() {
    if not timetable.has(name) { @plans.remove(name) }
  }

  for name, plan in timetable {
    if @plans.get(name) != plan { @plans.put(name, plan) }
  }
}

pub State is saved_state.Stored {
  keeps_members = true

  fn rules(before: State, after: State, edit tx: Tx) {
    kept_course = tx.keeps_rule(
      "only the instructor changes the course",
      is_instructor(tx.role) or changes_only_bookings(before, after),
    )
    proved require kept_course

    kept_choosers = tx.keeps_rule(
      "only a pair makes or moves its bookings",
      leaves_choices_to_pairs(before, after, tx.user_id, tx.role),
    )
    proved require kept_choosers

    kept_bookings =
      tx.keeps_rule("a booking goes only when it's released", drops_no_booking(before, after))
    proved require kept_bookings

    kept_outages =
      tx.keeps_rule("outages last until they're replaced", drops_no_outages(before, after))
    proved require kept_outages

    tx.guard_rule("a choice is saved with a full timetable", backs_choices(before, after, tx.now))

    // These are proved, and never run. Only tests skip them, to break the rules above on purpose.
    if not tx.skips_proof {
      proved require if before.has_no_clash() { after.has_no_clash() }
      (then, now) = (before.term.local_time(tx.now), after.term.local_time(tx.now))
      proved require if before.is_in_order(then) { after.is_in_order(now) }
    }
  }
}

// The rules' conditions follow, in the same order. Those that read the tables are `inline`, or the
// proof for a choice doesn't go through.

inline fn changes_only_bookings(before: State, after: State) -> Bool {
  changes_only_pairs(before, after)
    and after.pairs.all_changes(
      before.pairs,
      (_, was, pair) => without_bookings(was) == without_bookings(pair),
    )
}

inline fn changes_only_pairs(before: State, after: State) -> Bool {
  after.term == before.term
    and after.outages.all_changes(before.outages, (_, was, listed) => was == listed)
}

fn without_bookings(row: Pair?) -> Pair? { row.map(pair => Pair { ..pair, bookings: Map() }) }

// A pair may change its own record. The instructor may change any, but not choose for it.
inline fn leaves_choices_to_pairs(before: State, after: State, account: Str, role: Int) -> Bool {
  after.pairs.all_changes(before.pairs, (_, was, pair) => {
    was?.account == account or (is_instructor(role) and not has_new_choice(was, pair))
  })
}

fn has_new_choice(before: Pair?, after: Pair?) -> Bool {
  after is some(pair) and pair.bookings.any((name, date) => before?.bookings.get(name) != date)
}

// A change that's about anything else, such as an outage or another booking, can't drop one.
inline fn drops_no_booking(before: State, after: State) -> Bool {
  after.pairs.all_changes(before.pairs, (name, was, pair) => {
    record = was else return true
    record.bookings.all((experiment, date) => {
      pair?.bookings.get(experiment) == date
        or (changes_only_this_pair(before, after, name) and releases(experiment, record, pair))
    })
  })
}

inline fn changes_only_this_pair(before: State, after: State, name: Name) -> Bool {
  changes_only_pairs(before, after)
    and after.pairs.all_changes(before.pairs, (other, _, _) => other == name)
}

// Whether the pair was withdrawn, or all that happened to it is that this experiment was moved,
// cancelled or signed off.
fn releases(experiment: Name, before: Pair, after: Pair?) -> Bool {
  pair = after else return true
  pair.enrolment == before.enrolment
    and before.done.all(name => pair.done.has(name))
    and pair.done.all(name => name == experiment or before.done.has(name))
    and before.bookings.all((name, date) => name == experiment or pair.bookings.get(name) == date)
}

// Replacing a bench's outages is a change of its own, so no other can lose them.
inline fn drops_no_outages(before: State, after: State) -> Bool {
  after.outages.all_changes(before.outages, (bench, was, listed) => {
    listed == was or (listed is not none and changes_only_this_bench(before, after, bench))
  })
}

inline fn changes_only_this_bench(before: State, after: State, bench: Name) -> Bool {
  after.term == before.term
    and after.pairs.all_changes(before.pairs, (_, was, pair) => was == pair)
    and after.outages.all_changes(before.outages, (other, _, _) => other == bench)
}

// A change that makes or moves a booking leaves a full timetable held.
inline fn backs_choices(before: State, after: State, moment: Moment) -> Bool {
  after.pairs.all_changes(before.pairs, (_, was, pair) => not has_new_choice(was, pair))
    or is_full(after.course(), after.term.local_time(moment), after.held())
}

// No two pairs have booked one session, and no pair has booked two on one afternoon.
spec fn State.has_no_clash(self) -> Bool {
  every name: Name {
    if @pairs.row(name) is some(pair) {
      promises.books_one_bench_a_day(pair) and every other: Name {
        if other != name and @pairs.row(other) is some(rival) {
          promises.share_no_booking(pair, rival)
        }
      }
    }
  }
}

// Each pair's upcoming bookings are in order.
pub spec fn State.is_in_order(self, now: Now) -> Bool {
  every name: Name {
    if @pairs.row(name) is some(pair) { promises.books_in_order(@term, now, pair) }
  }
}

pub proof fn new_state_is_valid(now: Now) {
  claim State {}.has_no_clash() and State {}.is_in_order(now)
}

pub proof fn time_keeps_bookings_in_order(state: State, now: Now, later: Now) {
  require state.is_in_order(now), now.today <= later.today
  claim state.is_in_order(later)
}
