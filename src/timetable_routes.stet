// The routes that show where pairs stand. Each repairs the held timetable without saving it, since
// a pair can be stranded just by an afternoon going by.
import json { Json }
import time { Date }
import server/http { Request, SignedIn, Staff }
import server/verbs { Verbs }
import ./access
import ./course { Course, Enrolment, Pair, Sessions }
import ./promises
import ./repair { Repair, Stranding }
import ./state { database }
import ./term { Name, Now }

pub fn add_routes(edit router: http.Router<Text>) {
  router.read("GET /timetable", show_timetable)
  router.read("GET /pairs/:pair", show_pair)
}

data TimetableView is Json { stranded: Map<Name, Stranding>, pairs: Map<Name, PairView> }

// It has either a `fallback` or the reason that it's `stranded`.
data PairView is Json {
  enrolment: Enrolment,
  done: Set<Name>,
  bookings: Map<Name, BookingView>,
  fallback: Sessions?,
  stranded: Stranding?,
}

data BookingView { date: Date, status: Status }

type Status =
  | confirmed
  | missed
  | bench_broken
  | laboratory_closed
  | not_attending
  | awaiting_prerequisite

fn show_timetable(_: Staff<Text>, request: Request) -> TimetableView {
  moment = Clock.now()
  database.read(request, state => {
    (course, now) = (state.course(), state.term.local_time(moment))
    repaired = state.repaired(now)
    pairs = Map.of(course.pairs.keys(), name => (name, pair_view(course, now, repaired, name)))
    TimetableView { stranded: repaired.stranded, pairs }
  })
}

fn show_pair(caller: SignedIn<Text>, request: Request, pair: Name) -> PairView {
  moment = Clock.now()
  database.read(request, state => {
    _ = access.visible_pair(state, pair, caller.id, caller.role)
    (course, now) = (state.course(), state.term.local_time(moment))
    pair_view(course, now, state.repaired(now), pair)
  })
}

fn pair_view(course: Course, now: Now, repaired: Repair, name: Name) -> PairView {
  proved require promises.is_sound(course, now, repaired.timetable)
  proved require if course.pairs.has(name) {
    repaired.stranded.has(name) != repaired.timetable.has(name)
  }

  claim (result.stranded is none) == promises.finishes(course, repaired.timetable, name)
  claim identical(result.fallback, repaired.timetable.get(name))
  claim every experiment: Name {
    result.bookings.get(experiment)?.date == course.pairs[name].bookings.get(experiment)
  }

  claim every experiment, booking in result.bookings {
    if booking.status is :confirmed {
      can_go_ahead(course, now, course.pairs[name], result.fallback, experiment, booking.date)
    }
  }

  pair = course.pairs[name]
  var bookings = Map<Name, BookingView>()
  for experiment, date in pair.bookings {
    invariant every bench: Name {
      bookings.get(bench)?.date == if _rest.has(bench) { none } else { pair.bookings.get(bench) }
    }

    invariant every bench, booking in bookings {
      if booking.status is :confirmed {
        can_go_ahead(course, now, pair, repaired.timetable.get(name), bench, booking.date)
      }
    }

    status = booking_status(course, now, pair, experiment, repaired.stranded.has(name))
    bookings[experiment] = BookingView { date, status }
  }

  PairView {
    enrolment: pair.enrolment,
    done: pair.done,
    bookings,
    fallback: repaired.timetable.get(name),
    stranded: repaired.stranded.get(name),
  }
}

// The session can take place, and each prerequisite is done or has an earlier one in the plan.
spec fn can_go_ahead(
  course: Course,
  now: Now,
  pair: Pair,
  plan: Sessions?,
  bench: Name,
  date: Date,
) -> Bool {
  now.today <= date
    and promises.can_take_place(course, pair, bench, date)
    and course.term.experiments.get(bench) is some(experiment)
    and every earlier in experiment.after {
      pair.done.has(earlier) or (plan?.get(earlier) is some(first) and first < date)
    }
}

fn booking_status(
  course: Course,
  now: Now,
  pair: Pair,
  experiment: Name,
  is_stranded: Bool,
) -> Status {
  claim if result is :confirmed {
    pair.bookings.get(experiment) is some(date)
      and now.today <= date
      and promises.can_take_place(course, pair, experiment, date)
      and course.term.experiments.get(experiment) is some(listed)
      and (not is_stranded or every earlier in listed.after { pair.done.has(earlier) })
  }

  date = pair.bookings[experiment]
  is_prepared = pair.done.has_all(course.term.experiments[experiment].after)
  match course.obstacle(pair, experiment, date) {
    some(:bench_broken) => :bench_broken
    some(:laboratory_closed) => :laboratory_closed
    some(:not_attending) => :not_attending
    none if date < now.today => :missed
    // With no plan, nothing says that the prerequisites will be done in time.
    none if is_stranded and not is_prepared => :awaiting_prerequisite
    none => :confirmed
  }
}
