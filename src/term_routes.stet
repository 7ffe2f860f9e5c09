// The routes for the term.
import error
import server/http { Request, Response, SignedIn, Staff }
import server/verbs { Verbs }
import ./changes
import ./state { database }
import ./term { Term, TermFault }

pub fn add_routes(edit router: http.Router<Text>) {
  router.read("GET /term", show_term)

  // allow(mass-assignment): the instructor sets every field of the term.
  router.write("PUT /term", set_term)
}

fn show_term(_: SignedIn<Text>, request: Request) -> Term {
  database.read(request, state => state.term)
}

fn set_term(caller: Staff<Text>, request: Request, term: Term) -> Response {
  if term.fault() is some(fault) { fail error.bad_request(explain(fault), code: "{fault}") }

  database.write(request, caller, (state, tx) => {
    state.term = term
    changes.settle(edit state, tx)
  })
}

fn explain(fault: TermFault) -> error.Sentence {
  match fault {
    :unknown_time_zone => "The time zone needs a name such as Europe/London."
    :unknown_prerequisite => "A prerequisite isn't one of the experiments."
    :circular_prerequisites => "An experiment would have to come after itself."
  }
}
