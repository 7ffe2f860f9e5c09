// What follows each of the instructor's changes to the course.
import error
import json { Json }
import server/http { Response }
import server/saved_state { Tx }
import ./course { Contradiction }
import ./repair { Stranding, repair }
import ./state { State }
import ./term { Name }

data Contradicted is Json { error: Text, message: Text, pair: Name }
data Settled is Json { stranded: Map<Name, Stranding> }

// Call this last in a change, and return its response. It repairs the timetable and says who is
// stranded. If the change contradicts a pair's record, it responds with 409, which discards it.
pub fn settle(edit state: State, tx: Tx, status: http.Success = 200) -> Response {
  (course, now) = (state.course(), state.term.local_time(tx.now))
  for name, pair in course.pairs {
    found = pair.contradiction(course.term, now) else continue
    body = Contradicted { error: found.name, message: "{explain(found)}", pair: name }
    return http.json(409, json.encode(body))
  }

  repaired = repair(course, now, state.held())
  state.hold(repaired.timetable)
  http.json_of(status, Settled { stranded: repaired.stranded })
}

pub fn explain(contradiction: Contradiction) -> error.Sentence {
  match contradiction {
    :unknown_experiment => "A required experiment isn't one of the term's."
    :prerequisite_not_required => "A required experiment's prerequisite has to be required too."
    :prerequisite_not_done => "An experiment would be signed off without its prerequisite."
    :booking_not_needed => "The pair would have a booking for an experiment that it doesn't need."
    :out_of_order => "An experiment would be booked before its prerequisite."
    :pair_busy => "The pair already has a booking on that afternoon."
  }
}
