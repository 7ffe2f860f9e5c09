// The routes by which a pair chooses its sessions.
import error
import json { Json }
import time { Date }
import server/http { Request, Response, SignedIn }
import server/verbs { Verbs }
import ./access
import ./booking_order
import ./changes
import ./choices { Choice, Confirmation, Refusal }
import ./conflicts
import ./course { Obstacle, Sessions }
import ./promises
import ./state { State, database }
import ./term { Name, Now }

pub fn add_routes(edit router: http.Router<Text>) {
  router.read("GET /pairs/:pair/options/:experiment", show_options)
  router.write("POST /pairs/:pair/bookings", book_the_rest)
  router.write("PUT /pairs/:pair/bookings/:experiment", book)
  router.write("DELETE /pairs/:pair/bookings/:experiment", cancel)
}

// `already_stranded` counts the pairs that can't finish as things are, which may be why there are
// no safe dates. `move_first` names the pair's own bookings that bar it from its fallback date.
data Options is Json { safe_dates: List<Date>, already_stranded: Int, move_first: List<Name> }

fn show_options(caller: SignedIn<Text>, request: Request, pair: Name, experiment: Name) -> Options {
  moment = Clock.now()
  database.read(request, state => {
    _ = access.visible_pair(state, pair, caller.id, caller.role)
    _ = error.found(state.term.experiments.get(experiment))
    options(state, state.term.local_time(moment), pair, experiment)
  })
}

fn options(state: State, now: Now, pair: Name, experiment: Name) -> Options {
  claim every date in result.safe_dates {
    decide(state, now, Choice { pair, experiment, date }) never fails
  }

  claim every other: Name {
    result.move_first.has(other)
      == (state.repaired(now).timetable.get(pair)?.get(experiment) is some(date)
        and state.pairs.row(pair) is some(record)
        and promises.is_in_the_way(state.term, now, record, other, experiment, date))
  }

  (course, repaired) = (state.course(), state.repaired(now))
  Options {
    safe_dates: choices.safe_dates(course, now, repaired.timetable, pair, experiment),
    already_stranded: repaired.stranded.size,
    move_first: match repaired.timetable.get(pair)?.get(experiment) {
      some(date) =>
        booking_order.bookings_in_the_way(course.term, now, course.pairs[pair], experiment, date)
      none => []
    },
  }
}

data Wanted is Json { date: Date }
data Confirmed is Json { experiment: Name, date: Date }

fn book(
  caller: SignedIn<Text>,
  request: Request,
  pair: Name,
  experiment: Name,
  wanted: Wanted,
) -> Response {
  database.write(request, caller, (state, tx) => {
    access.check_may_choose(state, pair, tx)
    _ = error.found(state.term.experiments.get(experiment))
    choice = Choice { pair, experiment, date: wanted.date }
    confirm(edit state, state.term.local_time(tx.now), choice)
    http.json_of(200, Confirmed { experiment, date: choice.date })
  }) catch failure {
    if failure.status != 409 or failure.cause is not :app { fail failure }

    // These take a search each, so they're found after the change, where no other pair has to wait.
    conflicts.with_field(failure, "alternatives", show_options(caller, request, pair, experiment))
  }
}

fn decide(state: State, now: Now, choice: Choice) -> Confirmation {
  choices.choose(state.course(), now, state.repaired(now).timetable, choice)
}

fn confirm(edit state: State, now: Now, choice: Choice) {
  confirmation = decide(state, now, choice) catch refusal { fail error_for(refusal) }
  save(edit state, choice.pair, confirmation)
}

// Stores the pair's new bookings, and the timetable that backs them.
inline fn save(edit state: State, pair: Name, confirmation: Confirmation) {
  state.pairs.put(pair, confirmation.course.pairs[pair])
  state.hold(confirmation.timetable)
}

data Booked is Json { booked: Sessions }

fn book_the_rest(caller: SignedIn<Text>, request: Request, pair: Name) -> Response {
  database.write(request, caller, (state, tx) => {
    access.check_may_choose(state, pair, tx)
    booked = confirm_the_rest(edit state, state.term.local_time(tx.now), pair) catch refusal {
      fail error_for(refusal)
    }

    http.json_of(200, Booked { booked })
  })
}

// Books the rest of the fallback that the pair is shown at this time, and returns those sessions.
fn confirm_the_rest(edit state: State, now: Now, pair: Name) -> Sessions {
  claim if fails { identical(state, old state) }

  // What's returned is what the fallback showed for each experiment that had no booking.
  claim if succeeds {
    (old state).repaired(now).timetable.get(pair) is some(fallback) and every experiment: Name {
      result.get(experiment)
        == if booking(old state, pair, experiment) is none {
          fallback.get(experiment)
        } else {
          none
        }
    }
  }

  // Those are the only new bookings, and nobody's has moved or gone.
  claim if succeeds {
    every name: Name, experiment: Name {
      booking(state, name, experiment)
        == (booking(old state, name, experiment)
          else if name == pair { result.get(experiment) } else { none })
    }
  }

  // The pair isn't left with an experiment that it still has to book.
  claim if succeeds {
    state.pairs.row(pair) is some(record) and every experiment, _ in state.term.experiments {
      if promises.is_outstanding(record, experiment) { record.bookings.has(experiment) }
    }
  }

  (course, shown) = (state.course(), state.repaired(now).timetable)
  rest = choices.rest_of_fallback(course, shown, pair)

  // With nothing to book, it doesn't matter whether the other pairs can finish.
  if rest.is_empty() { return rest }

  save(edit state, pair, choices.choose_the_rest(course, now, shown, pair))
  rest
}

spec fn booking(state: State, pair: Name, experiment: Name) -> Date? {
  state.pairs.row(pair)?.bookings.get(experiment)
}

fn error_for(refusal: Refusal) -> error.Error {
  match refusal {
    :stranded => error.conflict("The pair is stranded, so it has no fallback.", code: "stranded")
    :too_late => conflicts.too_late()
    :bench_taken => error.conflict("Another pair has booked that session.", code: "bench_taken")
    :obstacle(obstacle) => error.conflict(explain(obstacle), code: "{obstacle}")
    :contradiction(found) => error.conflict(changes.explain(found), code: "{found}")
    :would_strand =>
      error.conflict("With that choice, some pair couldn't finish.", code: "would_strand")
    :undecided => conflicts.undecided()
  }
}

fn explain(obstacle: Obstacle) -> error.Sentence {
  match obstacle {
    :laboratory_closed => "That isn't one of the term's afternoons."
    :not_attending => "The pair doesn't attend on that afternoon."
    :bench_broken => "The bench is out of use on that afternoon."
  }
}

fn cancel(caller: SignedIn<Text>, request: Request, pair: Name, experiment: Name) -> Response {
  database.write(request, caller, (state, tx) => {
    var record = access.visible_pair(state, pair, tx.user_id, tx.role)
    date = error.found(record.bookings.swap_remove(experiment))

    // Only its booking keeps a session in the timetable once it has started.
    now = state.term.local_time(tx.now)
    is_under_way = state.course().stands(now, record, experiment, date) and not now.is_before(date)
    if is_under_way and not access.is_instructor(tx.role) { fail error_for(:too_late) }

    state.revise(tx.now, revised => revised.pairs.put(pair, record))
    http.empty(204)
  })
}
