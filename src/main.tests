// Scenes, which run the real server. scenes/helpers.tests has their helpers.
import json
import time { Date }
import server/access_test { Customer }
import server/request_search
import server/scenarios { Reply, TestClient, anonymous, kill, start, wait }
import server/two_worlds
import ./course { Outage, Sessions, Weekday }
import ./drawn_term
import ./samples { long_course, march }
import ./weekly_term { day_of, large_term }
import ./scenes/helpers {
  book, book_the_rest, enrol, extra_for, log_in, short_term, with_course, with_server,
}

test "the largest course still offers every safe date after two quiet weeks" with scenarios {
  set_time_limit(5m)
  course = long_course(100)
  with_course(json.encode(course.term), [], instructor => {
    for name, _ in course.pairs {
      expect enrol(instructor, name, Weekday.all.map(day => day.name)).status() == 201
    }

    // Any afternoon that's left will do, once there have been enough for the 16 basic experiments.
    wait(24h * 14)
    options = log_in("pair-0").get("/pairs/pair-0/options/more-0")
    expect options.int_at("already_stranded") == 0
    expect options.int_at("safe_dates.size") == 256 - 14 - 16
  })
}

fn enrol_the_hundred(instructor: TestClient) {
  for number in 0..weekly_term.pair_count {
    weekday = weekly_term.weekday_of(number).name
    expect enrol(instructor, weekly_term.pair(number), [weekday]).status() == 201
  }
}

// Passes the instructor to `scene`.
fn with_large_course(scene: fn(TestClient)) {
  with_course(json.encode(large_term()), [], instructor => {
    enrol_the_hundred(instructor)
    scene(instructor)
  })
}

fn check_nobody_is_stranded(instructor: TestClient, reply: Reply) {
  expect instructor.get("/timetable").json_at("stranded") == `{}`
  expect reply.json_at("stranded") == `{}`
}

test "a new term's reply names nobody who has a fallback" with scenarios {
  set_time_limit(5m)
  with_server(() => {
    instructor = log_in("fresnel")
    enrol_the_hundred(instructor)
    term = weekly_term.term_of(1, 22, 8, [(4, [0]), (6, [0, 2])])
    check_nobody_is_stranded(instructor, instructor.put("/term", json.encode(term)))
  })
}

test "a broken bench's reply names nobody who has a fallback" with scenarios {
  set_time_limit(5m)
  with_large_course(instructor => {
    for week in 1..=4 {
      outages = [Outage { from: day_of(1, 0), through: day_of(week, 4) }]
      reply = instructor.put("/benches/e0", json.object().put("outages", outages).finish())
      check_nobody_is_stranded(instructor, reply)
    }
  })
}

test "a term with six weeks to spare strands nobody, and offers a fallback date" with scenarios {
  set_time_limit(5m)
  with_large_course(instructor => {
    shortened = json.encode(large_term(first_week: 2))
    check_nobody_is_stranded(instructor, instructor.put("/term", shortened))

    pair = log_in("p00")
    fallback = pair.get("/pairs/p00").json_at("fallback.e0")
    expect pair.get("/pairs/p00/options/e0").json_at("safe_dates").contains(fallback)
  })
}

test "a term with four weeks to spare strands nobody, and a fallback can be booked" with scenarios {
  set_time_limit(5m)
  with_large_course(instructor => {
    shortened = json.encode(large_term(first_week: 4))
    check_nobody_is_stranded(instructor, instructor.put("/term", shortened))

    kill()
    start([])
    expect instructor.get("/timetable").json_at("stranded") == `{}`
    expect instructor.post("/rescue", `{}`).status() == 200
    expect json.decode<Sessions>(book_the_rest(log_in("p00"), "p00").json_at("booked")).size == 24
  })
}

test "a pair with Tuesdays to itself isn't stranded by overfull Mondays" with scenarios {
  set_time_limit(5m)
  var term = weekly_term.term_of(1, 32, 32, List.filled_by(16, at => (at + 1, [0])))
  term.afternoons.retain(date => date.weekday() <= Weekday.tuesday.number)
  with_course(json.encode(term), [], instructor => {
    for number in 0..99 {
      expect enrol(instructor, weekly_term.pair(number), ["monday"]).status() == 201
    }

    tue = `
      {
        "name": "tue", "password": "tue password",
        "enrolment": {"weekdays": ["tuesday"], "required": ["e0"]}
      }
      `
    stranded = instructor.post("/pairs", tue).json_at("stranded")
    expect not stranded.contains(`"tue"`)
    timetable = instructor.get("/timetable")
    expect timetable.json_at("stranded") == stranded
    expect json.decode<Date>(timetable.json_at("pairs.tue.fallback.e0")).weekday()
      == Weekday.tuesday.number
  })
}

test "two pairs book, attend and finish the course" with scenarios {
  with_course(short_term, ["ann", "bo"], _ => {
    weeks: List<List<(Str, Str)>> = [
      [("ann", "lenses")],
      [("ann", "michelson"), ("bo", "lenses")],
      [("bo", "michelson")],
    ]

    for week, sessions in weeks {
      for (name, experiment) in sessions {
        expect book(log_in(name), name, experiment, 1 + 7 * week).status() == 200
      }

      wait(8h)
      instructor = log_in("fresnel")
      for (name, experiment) in sessions {
        expect instructor.put("/pairs/{name}/done/{experiment}", "").json_at("stranded") == `{}`
      }

      wait(24h * 7 - 8h)
    }

    timetable = log_in("fresnel").get("/timetable")
    expect timetable.json_at("stranded") == `{}` and timetable.json_at("pairs.bo.fallback") == `{}`
    expect timetable.json_at("pairs.bo.done") == `["lenses","michelson"]`
  })
}

test "through drawn terms, every reply agrees with the model" with scenarios {
  set_time_limit(5m)
  var seen = Set<Text>()
  for seed in 0..60 { with_server(() => seen.extend(drawn_term.play(u64(seed)))) }

  // Each case was tried, apart from those where the search gives up.
  for (kind, count) in [
    ("choice saved", 3),
    ("choice refused", 9),
    ("change saved", 7),
    ("change refused", 5),
    ("stranded", 4),
    ("booking", 6),
  ] {
    expect seen.count(event => event.starts_with(kind)) == count
  }
}

test "as days go by, a change ranks pairs by the plans that they were shown" with scenarios {
  set_time_limit(5m)
  for seed in 0..100 {
    with_server(() => drawn_term.play_against_the_clock(u64(seed)))
  }
}

test "whatever is suspended, a pair can book its fallback by doing as it's told" with scenarios {
  set_time_limit(5m)
  var seen = Set<Text>()
  for seed in 0..100 {
    with_server(() => seen.extend(drawn_term.play_with_suspensions(u64(seed))))
  }

  // One booking was in the way, or two were. They were suspended in each way, and fell before, on
  // and after the fallback date.
  for (kind, count) in [("bookings named", 2), ("suspended by", 3), ("side of the fallback", 3)] {
    expect seen.count(event => event.starts_with(kind)) == count
  }
}

test "whoever is stranded, a plan is accepted once its bookings are cancelled" with scenarios {
  set_time_limit(5m)
  var seen = Set<Text>()
  for seed in 0..60 {
    with_server(() => seen.extend(drawn_term.play_with_rescues(u64(seed))))
  }

  // There were plans with each kind of step, and emergencies with no plan.
  expect seen.count(event => event.starts_with("rescue")) == 4
}

test "whatever has happened, the rest of a fallback is booked as the model says" with scenarios {
  set_time_limit(5m)
  var seen = Set<Text>()
  for seed in 0..100 {
    with_server(() => seen.extend(drawn_term.play_with_fallbacks(u64(seed))))
  }

  // From none to three sessions were booked, and there was each refusal but `undecided`.
  expect seen.count(event => event.starts_with("the rest")) == 8
}

test "whatever is out of order, a change is refused only for what it adds" with scenarios {
  set_time_limit(5m)
  var seen = Set<Text>()
  for seed in 0..80 {
    with_server(() => seen.extend(drawn_term.play_with_the_clock_set_back(u64(seed))))
  }

  for event in ["term: 200", "term: 409", "outages: 200", "sign-off: 200", "new pair: 201"] {
    expect seen.has("out of order, then {event}")
  }
}

test "a pair can't tell what's been booked on afternoons that it doesn't attend" with scenarios {
  set_time_limit(5m)
  two_worlds.run(with_server, worlds => {
    instructor = log_in("fresnel")
    expect instructor.put("/term", short_term).status() == 200
    expect enrol(instructor, "ann", ["tuesday"]).status() == 201
    expect enrol(instructor, "bo", ["monday"]).status() == 201

    (ann, bo) = (log_in("ann"), log_in("bo"))
    _ = worlds.secretly(
      owner: ann,
      outsiders: [bo, anonymous()],
      () => book(ann, "ann", "lenses", 2),
    )
    expect book(bo, "bo", "lenses", 2).status() == 409
    expect book(bo, "bo", "lenses", 8).status() == 200
  })
}

fn enrol_and_book(instructor: TestClient, name: Str) -> Reply {
  expect enrol(instructor, name, ["monday"]).status() == 201
  book(log_in(name), name, "lenses", 1)
}

// Its fallback and options have to depend on what the others book, so the secret is just the name.
test "a pair can tell that another is in its way, but not what it's called" with scenarios {
  set_time_limit(5m)
  two_worlds.run(
    with_server,
    worlds => {
      instructor = log_in("fresnel")
      expect instructor.put("/term", short_term).status() == 200
      expect enrol(instructor, "bo", ["monday"]).status() == 201

      bo = log_in("bo")
      _ = worlds.secretly_either(
        owner: instructor,
        outsiders: [bo, anonymous()],
        () => enrol_and_book(instructor, "ann"),
        () => enrol_and_book(instructor, "abe"),
      )
      expect book(bo, "bo", "lenses", 1).text_at("error") == "bench_taken"
      expect book(bo, "bo", "michelson", 8).text_at("error") == "would_strand"
    },
    except: ["POST /login"],  // The test would hand the outsider the other pair's password.
  )
}

// This uses every field, so that the tests below try them all.
const full_term = `
  {
    "time_zone": "Europe/London",
    "starts_at": "13:30:00",
    "afternoons": ["2027-03-01", "2027-03-02", "2027-03-08", "2027-03-09", "2027-03-15"],
    "experiments": {"michelson": {"after": ["lenses", "prisms"]}, "lenses": {}, "prisms": {}}
  }
  `

// The next two tests find the routes by themselves, and copy these requests.
fn set_up_pair(name: Str) -> Customer {
  instructor = log_in("fresnel")
  _ = instructor.put("/term", full_term)
  enrolment =
    json.object().put("weekdays", ["monday", "tuesday"]).put("required", ["lenses", "prisms"])
  new_pair = json.object().put("name", name).put("password", "{name} password")
  _ = instructor.post("/pairs", new_pair.object("enrolment", enrolment).finish())
  _ = instructor.put("/pairs/{name}/enrolment", enrolment.finish())
  _ = instructor.put("/benches/lenses", `{"outages": [{"from": "2027-03-09"}]}`)
  _ = instructor.put("/pairs/{name}/done/lenses", "")
  _ = instructor.delete("/pairs/{name}/done/lenses")

  pair = log_in(name)
  date = pair.get("/pairs/{name}/options/lenses").text_at("safe_dates.0")
  _ = pair.put("/pairs/{name}/bookings/lenses", json.object().put("date", date).finish())
  _ = pair.get("/pairs/{name}")
  _ = instructor.post("/rescue", extra_for(name, [march(16)]))
  Customer {
    people: [pair],
    staff: [instructor],
    staff_only: [
      "PUT /term",
      "PUT /benches/*",
      "GET /timetable",
      "POST /pairs",
      "DELETE /pairs/:pair",
      "/pairs/:pair/enrolment",
      "/pairs/:pair/password",
      "/pairs/:pair/done/*",
      "POST /rescue",
      "POST /rescue/plan",
    ],
  }
}

test "each route keeps pairs apart" with scenarios {
  set_time_limit(5m)

  // A date belongs to nobody, though the test first sees it in one pair's options.
  access_test.run(with_server, set_up_pair, [
    :shared_input("PUT /pairs/:pair/bookings/:experiment", "date"),
    :shared("GET /term"),
    :shared("GET /benches"),
  ])
}

test "no sequence of requests breaks a rule" (seed: request_search.Seed) with scenarios {
  set_time_limit(5m)
  request_search.run(with_server, seed, set_up_pair)
}
