// Who may reach a pair's record. Anyone else gets 404, as if there were no such pair.
import error
import server/saved_state { Tx }
import ./course { Pair }
import ./state { State, instructor_role }
import ./term { Name }

pub fn is_instructor(role: Int) -> Bool {
  // The routes and `State.rules` both ask this, so a slip here would get past the rules' proofs.
  claim result == (role >= instructor_role)

  role >= instructor_role
}

// For the pair itself, and for the instructor.
pub fn visible_pair(state: State, name: Name, account: Str, role: Int) -> Pair {
  pair = error.found(state.pairs.get(name))
  if pair.account != account and not is_instructor(role) { fail error.not_found() }
  pair
}

// Not even the instructor may choose for a pair.
pub fn check_may_choose(state: State, name: Name, tx: Tx) {
  if visible_pair(state, name, tx.user_id, tx.role).account != tx.user_id {
    fail error.forbidden("Only the pair can choose its sessions.")
  }
}
