// Who may reach a pair's record. Anyone else gets 404, as if there were no such pair.
import error
import ./course { Pair }
import ./state { State, instructor_role }
import ./term { Name }

// For the pair itself, and for the instructor.
pub fn visible_pair(state: State, name: Name, account: Str, role: Int) -> Pair {
  pair = error.found(state.pairs.get(name))
  if pair.account != account and role < instructor_role { fail error.not_found() }
  pair
}
