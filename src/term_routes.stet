// The routes for the term and its benches.
import error
import json { Json }
import server/http { Request, Response, SignedIn, Staff }
import server/verbs { Verbs }
import ./changes
import ./course { Outages }
import ./state { database }
import ./term { Name, Term, TermFault }

pub fn add_routes(edit router: http.Router<Text>) {
  router.read("GET /term", show_term)

  // allow(mass-assignment): the instructor sets every field of the term.
  router.write("PUT /term", set_term)
  router.read("GET /benches", show_benches)

  // allow(mass-assignment): the instructor sets every field of an outage.
  router.write("PUT /benches/:experiment", set_bench)
}

fn show_term(_: SignedIn<Text>, request: Request) -> Term {
  database.read(request, state => state.term)
}

fn set_term(caller: Staff<Text>, request: Request, term: Term) -> Response {
  if term.fault() is some(fault) { fail error.bad_request(explain(fault), code: "{fault}") }

  database.write(request, caller, (state, tx) => {
    changes.make(edit state, tx, 200, revised => revised.term = term)
  })
}

fn explain(fault: TermFault) -> error.Sentence {
  match fault {
    :unknown_time_zone => "The time zone needs a name such as Europe/London."
    :unknown_prerequisite => "A prerequisite isn't one of the experiments."
    :circular_prerequisites => "An experiment would have to come after itself."
  }
}

data Bench is Json { outages: Outages }

fn show_benches(_: SignedIn<Text>, request: Request) -> Map<Name, Bench> {
  database.read(request, state => {
    Map.of(
      state.term.experiments.keys(),
      name => (name, Bench { outages: state.outages.get(name) else [] }),
    )
  })
}

fn set_bench(caller: Staff<Text>, request: Request, experiment: Name, bench: Bench) -> Response {
  database.write(request, caller, (state, tx) => {
    _ = error.found(state.term.experiments.get(experiment))
    changes.make(edit state, tx, 200, revised => revised.outages.put(experiment, bench.outages))
  })
}
