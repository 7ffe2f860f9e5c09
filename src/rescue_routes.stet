// The instructor's routes for rescuing stranded pairs.
import error
import json { Json, RawJson }
import time { Date }
import server/http { Request, Response, Staff }
import server/verbs { Verbs }
import ./changes { Settled }
import ./conflicts
import ./promises
import ./rescue { Additions, Refusal }
import ./rescue_plan
import ./state { State, database }
import ./term { Name, Now, Term, max_afternoons }

pub fn add_routes(edit router: http.Router<Text>) {
  router.read("POST /rescue/plan", show_plan)

  // A plan for the largest course can come to half a megabyte, or twice that if it's indented.
  router.with(http.Options { max_body: 2_000_000 }, group => group.write("POST /rescue", send))
}

data Offer is Json { dates: List<Date> }

fn show_plan(_: Staff<Text>, request: Request, offer: Offer) -> Response {
  moment = Clock.now()
  database.read(request, state => {
    now = state.term.local_time(moment)
    plan = rescue_plan.plan(state.course(), now, state.repaired(now), offer.dates) catch refusal {
      return respond_to(refusal)
    }

    http.json_of(200, plan)
  })
}

// `cancel` and `minimal` are only here so that a plan can be sent whole.
data Sent is Json {
  open: List<Date> = [],
  extra: Map<Text, List<Date>> = Map(),
  cancel: RawJson?,
  minimal: RawJson?,
}

fn send(caller: Staff<Text>, request: Request, sent: Sent) -> Response {
  database.write(request, caller, (state, tx) => {
    var additions = Additions { open: sent.open, extra: Map() }
    for text, dates in sent.extra {
      name = error.found(Name.of(text))
      _ = error.found(state.pairs.get(name))
      additions.extra[name] = dates
    }

    spec term = state.term
    save(edit state, state.term.local_time(tx.now), additions) catch refusal {
      return respond_to(refusal)
    }

    proof promises.order_ignores_afternoons(term, state.term)
    http.json_of(200, Settled { stranded: Map() })
  })
}

fn save(edit state: State, now: Now, additions: Additions) {
  claim keeps_bookings(old state, state)
  claim identical(state.outages, (old state).outages)
  claim identical(state.term, Term { ..(old state).term, afternoons: state.term.afternoons })

  rescued = rescue.carry_out(state.course(), now, state.repaired(now).timetable, additions)
  state.term = rescued.course.term
  for name, _ in additions.extra {
    invariant keeps_bookings(old state, state)

    state.pairs.put(name, rescued.course.pairs[name])
  }

  state.hold(rescued.timetable)
}

spec fn keeps_bookings(before: State, after: State) -> Bool {
  every name: Name {
    identical(after.pairs.row(name)?.bookings, before.pairs.row(name)?.bookings)
  }
}

fn respond_to(refusal: Refusal) -> Response {
  match refusal {
    :too_late => fail conflicts.too_late()
    :too_many_dates => fail error.bad_request(
      "The term and each pair's extra can have {max_afternoons} dates.",
      code: "too_many_dates",
    )
    :undecided => fail conflicts.undecided()
    :no_plan(stranded) => conflicts.with_field(
      error.conflict("No plan with those dates lets every pair finish.", code: "no_plan"),
      "stranded",
      stranded,
    )
    :would_strand(stranded) => conflicts.with_field(
      error.conflict("With those dates, some pair still couldn't finish.", code: "would_strand"),
      "stranded",
      stranded,
    )
  }
}
