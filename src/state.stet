// The stored data, and the rules that every change to it has to pass.
import server/saved_state { Tx }
import server/store
import ./course { Course, Pair, Sessions }
import ./term { Name, Term }
import ./timetable { Timetable }

pub const instructor_role = 1
pub const max_pairs = 100

// A choice depends on every pair's record, so the rows aren't Private. access.stet says whose a
// caller may be shown.
pub type State {
  pub term: Term = Term { afternoons: Set(), experiments: Map() },
  pub pairs: store.Table<Name, Pair> = store.Table(),
  plans: store.Table<Name, Sessions> = store.Table(),
}

pub State is store.Tables

pub const database = saved_state.Database<State>.new()

pub fn State.course(self) -> Course { Course { term: @term, pairs: @pairs.all().to_map() } }

// The fallback timetable as of the last change. Some of its afternoons may have gone by since.
pub fn State.held(self) -> Timetable { @plans.all().to_map() }

pub fn State.hold(edit self, timetable: Timetable) {
  for name in @plans.all().keys() {
    if not timetable.has(name) { @plans.remove(name) }
  }

  for name, plan in timetable {
    if @plans.get(name) != plan { @plans.put(name, plan) }
  }
}

pub State is saved_state.Stored {
  keeps_members = true

  fn rules(before: State, after: State, edit tx: Tx) {
    State { term, pairs, plans: _ } = after
    is_instructor = tx.role >= instructor_role

    keeps_course = term == before.term and pairs.all_changes(before.pairs, (_, was, pair) => {
      was is some(old_pair)
        and pair is some(new_pair)
        and new_pair == Pair { ..old_pair, bookings: new_pair.bookings }
    })

    tx.guard_rule("only the instructor changes the course", is_instructor or keeps_course)
  }
}
