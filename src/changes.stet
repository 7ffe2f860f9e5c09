// What follows each of the instructor's changes to the course.
import error
import json { Json }
import server/http { Request, Response }
import server/saved_state { Tx }
import ./course { Contradiction }
import ./repair { Stranding, repair }
import ./state { State }
import ./term { Name }

data Contradicted is Json { error: Text, message: Text, pair: Text }
data Settled is Json { stranded: Map<Name, Stranding> }

// Call this last in a change, and return its response. It repairs the timetable and says who is
// stranded. If the change contradicts a pair's record, it fails, which discards the change.
pub fn settle(edit state: State, tx: Tx, status: http.Success = 200) -> Response {
  claim if succeeds { state.is_in_order(state.term.local_time(tx.now)) }

  (course, now) = (state.course(), state.term.local_time(tx.now))
  for name, pair in course.pairs {
    found = pair.contradiction(course.term, now) else continue
    conflict = error.conflict(explain(found), code: "{found}")
    fail error.with_attachment(conflict, "pair", copy name.bytes)
  }

  repaired = repair(course, now, state.held())
  state.hold(repaired.timetable)
  http.json_of(status, Settled { stranded: repaired.stranded })
}

// Responds to a failure of `settle` with the name of the pair whose record is in the way.
pub fn name_the_pair(_: Request, failure: error.Error) -> Response {
  [("pair", name)] = failure.attachments() else fail failure
  pair = name.utf8_lossy()
  body = Contradicted { error: failure.code, message: failure.public_message(), pair }
  http.json(409, json.encode(body))
}

pub fn explain(contradiction: Contradiction) -> error.Sentence {
  match contradiction {
    :unknown_experiment => "A required experiment isn't one of the term's."
    :prerequisite_not_required => "A required experiment's prerequisite has to be required too."
    :prerequisite_not_done => "An experiment would be signed off without its prerequisite."
    :booking_not_needed => "The pair would have a booking for an experiment that it doesn't need."
    :out_of_order => "An experiment would be booked before its prerequisite."
    :pair_busy => "The pair already has a booking on that afternoon."
  }
}
