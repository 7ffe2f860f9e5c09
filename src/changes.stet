// What the instructor's changes to the course have in common.
import error
import json { Json }
import server/http { Request, Response }
import server/saved_state { Tx }
import ./conflicts
import ./contradiction { Contradiction }
import ./repair { Stranding }
import ./state { State }
import ./term { Name }

// The reply to a change that was saved.
pub data Settled is Json { stranded: Map<Name, Stranding> }

// Makes the change, repairs the timetable and says who is stranded. If the change contradicts a
// pair's record, it fails, which discards the change.
pub inline fn make(
  edit state: State,
  tx: Tx,
  status: http.Success,
  change: fn(edit State),
) -> Response {
  http.json_of(status, settle(edit state, tx.now, change))
}

inline fn settle(edit state: State, moment: Moment, change: fn(edit State)) -> Settled {
  // The reply has the pairs and the reasons that the timetable then shows.
  claim if succeeds {
    identical(result.stranded, state.repaired(state.term.local_time(moment)).stranded)
  }

  before = copy state
  state.revise(moment, revised => {
    change(edit revised)
    check_records(before, revised, moment)
  })

  // This starts from the plans that were just saved, so it may get further than their search did.
  Settled { stranded: state.repaired(state.term.local_time(moment)).stranded }
}

fn check_records(before: State, state: State, moment: Moment) {
  claim if succeeds and before.is_in_order(before.term.local_time(moment)) {
    state.is_in_order(state.term.local_time(moment))
  }

  (was, then) = (before.course(), before.term.local_time(moment))
  (course, now) = (state.course(), state.term.local_time(moment))
  for name, _ in course.pairs {
    found = contradiction.in_change(was, then, course, now, name) else continue
    conflict = error.conflict(explain(found), code: "{found}")
    fail error.with_attachment(conflict, "pair", copy name.bytes)
  }
}

// Responds to a failure of `make` with the name of the pair whose record is in the way.
pub fn name_the_pair(_: Request, failure: error.Error) -> Response {
  [("pair", name)] = failure.attachments() else fail failure
  conflicts.with_field(failure, "pair", name.utf8_lossy())
}

pub fn explain(found: Contradiction) -> error.Sentence {
  match found {
    :unknown_experiment => "A required experiment isn't one of the term's."
    :prerequisite_not_required => "A required experiment's prerequisite has to be required too."
    :prerequisite_not_done => "An experiment would be signed off without its prerequisite."
    :booking_not_needed => "The pair would have a booking for an experiment that it doesn't need."
    :out_of_order => "An experiment would be booked before its prerequisite."
    :pair_busy => "The pair already has a booking on that afternoon."
  }
}
