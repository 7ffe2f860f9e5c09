// The stored data, and the rules that every change to it has to pass.
import server/saved_state { Tx }
import server/store
import ./term { Term }

pub const instructor_role = 1

pub type State { pub term: Term = Term { afternoons: Set(), experiments: Map() } }
pub State is store.Tables

pub const database = saved_state.Database<State>.new()

pub State is saved_state.Stored {
  keeps_members = true

  fn rules(before: State, after: State, edit tx: Tx) {
    State { term } = after
    is_instructor = tx.role >= instructor_role

    tx.guard_rule("only the instructor changes the term", is_instructor or term == before.term)
  }
}
