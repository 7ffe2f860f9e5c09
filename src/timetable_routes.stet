// The routes that show where pairs stand. Each repairs the held timetable without saving it, since
// a pair can be stranded just by an afternoon going by.
import json { Json }
import server/http { Request, SignedIn, Staff }
import server/verbs { Verbs }
import ./access
import ./course { Course, Enrolment, Sessions }
import ./repair { Repair, Stranding, repair }
import ./state { database }
import ./term { Name }

pub fn add_routes(edit router: http.Router<Text>) {
  router.read("GET /timetable", show_timetable)
  router.read("GET /pairs/:pair", show_pair)
}

data TimetableView is Json { stranded: Map<Name, Stranding>, pairs: Map<Name, PairView> }

// It has either a `fallback` or the reason that it's `stranded`.
data PairView is Json {
  enrolment: Enrolment,
  done: Set<Name>,
  fallback: Sessions?,
  stranded: Stranding?,
}

fn show_timetable(_: Staff<Text>, request: Request) -> TimetableView {
  moment = Clock.now()
  database.read(request, state => {
    (course, now) = (state.course(), state.term.local_time(moment))
    repaired = repair(course, now, state.held())
    pairs = Map.of(course.pairs.keys(), name => (name, pair_view(course, repaired, name)))
    TimetableView { stranded: repaired.stranded, pairs }
  })
}

fn show_pair(caller: SignedIn<Text>, request: Request, pair: Name) -> PairView {
  moment = Clock.now()
  database.read(request, state => {
    _ = access.visible_pair(state, pair, caller.id, caller.role)
    (course, now) = (state.course(), state.term.local_time(moment))
    pair_view(course, repair(course, now, state.held()), pair)
  })
}

fn pair_view(course: Course, repaired: Repair, name: Name) -> PairView {
  pair = course.pairs[name]
  PairView {
    enrolment: pair.enrolment,
    done: pair.done,
    fallback: repaired.timetable.get(name),
    stranded: repaired.stranded.get(name),
  }
}
