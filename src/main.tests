// Scenes, which run the real server. scenes/helpers.tests has their helpers.
import json
import tasks
import time { Date }
import server/access_test { Customer }
import server/request_search
import server/scenarios { Reply, TestClient, anonymous, kill, start, wait }
import server/two_worlds
import ./course { Outage, Sessions, Weekday }
import ./drawn_term
import ./rescue_plan { Plan }
import ./samples { long_course, march }
import ./weekly_term { day_of, large_term }
import ./scenes/helpers {
  a_then_b, book, book_the_rest, break_bench, enrol, everything, extra_for, just_a, log_in, mondays,
  opening, short_term, term_of, with_course, with_server,
}

test "the largest course still offers every safe date after two quiet weeks" with scenarios {
  set_time_limit(5m)
  course = long_course(100)
  with_course(json.encode(course.term), [], instructor => {
    for name, _ in course.pairs {
      expect enrol(instructor, name, Weekday.all.map(day => day.name)).status() == 201
    }

    // Any afternoon that's left will do, once there have been enough for the 16 basic experiments.
    wait(24h * 14)
    options = log_in("pair-0").get("/pairs/pair-0/options/more-0")
    expect options.int_at("already_stranded") == 0
    expect options.int_at("safe_dates.size") == 256 - 14 - 16
  })
}

fn enrol_the_hundred(instructor: TestClient) {
  for number in 0..weekly_term.pair_count {
    weekday = weekly_term.weekday_of(number).name
    expect enrol(instructor, weekly_term.pair(number), [weekday]).status() == 201
  }
}

// Passes the instructor to `scene`.
fn with_large_course(scene: fn(TestClient)) {
  with_course(json.encode(large_term()), [], instructor => {
    enrol_the_hundred(instructor)
    scene(instructor)
  })
}

fn check_nobody_is_stranded(instructor: TestClient, reply: Reply) {
  expect instructor.get("/timetable").json_at("stranded") == `{}`
  expect reply.json_at("stranded") == `{}`
}

test "a new term's reply names nobody who has a fallback" with scenarios {
  set_time_limit(5m)
  with_server(() => {
    instructor = log_in("fresnel")
    enrol_the_hundred(instructor)
    term = weekly_term.term_of(1, 22, 8, [(4, [0]), (6, [0, 2])])
    check_nobody_is_stranded(instructor, instructor.put("/term", json.encode(term)))
  })
}

test "a broken bench's reply names nobody who has a fallback" with scenarios {
  set_time_limit(5m)
  with_large_course(instructor => {
    for week in 1..=4 {
      outages = [Outage { from: day_of(1, 0), through: day_of(week, 4) }]
      reply = instructor.put("/benches/e0", json.object().put("outages", outages).finish())
      check_nobody_is_stranded(instructor, reply)
    }
  })
}

test "a term with six weeks to spare strands nobody, and offers a fallback date" with scenarios {
  set_time_limit(5m)
  with_large_course(instructor => {
    shortened = json.encode(large_term(first_week: 2))
    check_nobody_is_stranded(instructor, instructor.put("/term", shortened))

    pair = log_in("p00")
    fallback = pair.get("/pairs/p00").json_at("fallback.e0")
    expect pair.get("/pairs/p00/options/e0").json_at("safe_dates").contains(fallback)
  })
}

test "a term with four weeks to spare strands nobody, and a fallback can be booked" with scenarios {
  set_time_limit(5m)
  with_large_course(instructor => {
    shortened = json.encode(large_term(first_week: 4))
    check_nobody_is_stranded(instructor, instructor.put("/term", shortened))

    kill()
    start([])
    expect instructor.get("/timetable").json_at("stranded") == `{}`
    expect instructor.post("/rescue", `{}`).status() == 200
    expect json.decode<Sessions>(book_the_rest(log_in("p00"), "p00").json_at("booked")).size == 24
  })
}

test "a pair with Tuesdays to itself isn't stranded by overfull Mondays" with scenarios {
  set_time_limit(5m)
  var term = weekly_term.term_of(1, 32, 32, List.filled_by(16, at => (at + 1, [0])))
  term.afternoons.retain(date => date.weekday() <= Weekday.tuesday.number)
  with_course(json.encode(term), [], instructor => {
    for number in 0..99 {
      expect enrol(instructor, weekly_term.pair(number), ["monday"]).status() == 201
    }

    tue = `
      {
        "name": "tue", "password": "tue password",
        "enrolment": {"weekdays": ["tuesday"], "required": ["e0"]}
      }
      `
    stranded = instructor.post("/pairs", tue).json_at("stranded")
    expect not stranded.contains(`"tue"`)
    timetable = instructor.get("/timetable")
    expect timetable.json_at("stranded") == stranded
    expect json.decode<Date>(timetable.json_at("pairs.tue.fallback.e0")).weekday()
      == Weekday.tuesday.number
  })
}

// Bo's pair has booked the second of two Mondays, and the bench is broken on the first.
fn with_ann_stranded(scene: fn(TestClient)) {
  with_course(term_of(mondays(2), just_a), ["ann", "bo"], instructor => {
    expect book(log_in("bo"), "bo", "a", 8).status() == 200
    break_bench(instructor, "a", 1, 1)
    scene(instructor)
  })
}

fn dates_from_april(count: Size) -> List<Date> {
  List.filled_by(count, at => march(31).plus_days(1 + at) else panic("that's within a year"))
}

const tuesday_for_ann = `{"open": ["2027-03-09"], "extra": {"ann": ["2027-03-09"]}}`

test "a rescue adds its dates in one change, which outlasts a crash" with scenarios {
  with_ann_stranded(instructor => {
    rescued = instructor.post("/rescue", tuesday_for_ann)
    expect rescued.status() == 200 and rescued.body == `{"stranded":{}}`

    kill()
    start([])
    ann = log_in("ann")
    expect ann.get("/pairs/ann").text_at("fallback.a") == "2027-03-09"
    expect book(ann, "ann", "a", 9).status() == 200
    expect instructor.get("/pairs/bo").json_at("bookings.a")
      == `{"date":"2027-03-08","status":"confirmed"}`

    before = everything(instructor)
    for body in [tuesday_for_ann, `{}`] { expect instructor.post("/rescue", body).status() == 200 }
    expect everything(instructor) == before
  })
}

test "a rescue may name any pair, and ignores a plan's other parts" with scenarios {
  with_ann_stranded(instructor => {
    edited = `
      {
        "open": ["2027-03-15", "2027-03-15", "2027-03-08"], "extra": {"bo": ["2027-03-10"]},
        "cancel": {"bo": ["a"], "nobody": ["z"]}, "minimal": false
      }
      `
    expect instructor.post("/rescue", edited).status() == 200
    expect instructor.get("/term").json_at("afternoons") == json.encode([1, 8, 15].map(march))
    record = instructor.get("/pairs/bo")
    expect record.json_at("enrolment.extra") == `["2027-03-10"]`
    expect record.text_at("bookings.a.status") == "confirmed"
  })
}

test "a rescue that's refused saves nothing" with scenarios {
  with_ann_stranded(instructor => {
    before = everything(instructor)
    expect log_in("ann").post("/rescue", tuesday_for_ann).status() == 403

    half = instructor.post("/rescue", opening([march(9)]))
    expect half.status() == 409 and half.text_at("error") == "would_strand"
    expect half.text_at("message") == "With those dates, some pair still couldn't finish."
    expect half.json_at("stranded") == `{"ann":{"reason":"no_afternoon_left","unavailable":["a"]}}`

    for body in [`{"open": ["2020-03-02"]}`, `{"extra": {"bo": ["2020-03-02"]}}`] {
      late = instructor.post("/rescue", body)
      expect late.status() == 409 and late.text_at("error") == "too_late"
    }

    for body in [opening(dates_from_april(255)), extra_for("bo", dates_from_april(257))] {
      expect instructor.post("/rescue", body).status() == 400
    }

    for name in ["cy", "Not a name"] {
      body = json.object().put("open", [march(15)])
      extra = json.object().put(name, [march(15)])
      expect instructor.post("/rescue", body.object("extra", extra).finish()).status() == 404
    }

    expect everything(instructor) == before
    expect instructor.post("/rescue", opening(dates_from_april(254))).status() == 200
    expect instructor.post("/rescue", extra_for("bo", dates_from_april(256))).status() == 200
  })
}

test "simultaneous rescues each keep the other's dates" with scenarios {
  with_ann_stranded(instructor => {
    bodies = [tuesday_for_ann, tuesday_for_ann.replace("03-09", "03-10")]
    replies =
      simulate(only: [], () => tasks.map_index(2, at => instructor.post("/rescue", bodies[at])))
    expect replies.all(reply => reply.status() == 200)
    expect instructor.get("/term").int_at("afternoons.size") == 4
    expect instructor.get("/pairs/ann").int_at("enrolment.extra.size") == 2
  })
}

test "whatever fails, a rescue is saved whole or not at all" with scenarios {
  with_ann_stranded(instructor => {
    before = everything(instructor)
    reply = simulate(() => instructor.post("/rescue", tuesday_for_ann))
    if reply.end is :status(200) or everything(instructor) != before {
      expect instructor.get("/pairs/ann").json_at("fallback") == `{"a":"2027-03-09"}`
    }
  })
}

fn ask_for_plan(client: TestClient, dates: [Date]) -> Reply {
  client.post("/rescue/plan", json.object().put("dates", dates).finish())
}

fn plan_with(instructor: TestClient, days: [Int]) -> Reply {
  ask_for_plan(instructor, days.map(march))
}

// A minimal plan, in which only Ann's pair has steps of its own.
fn anns_plan(open: [Int] = [], extra: [Int] = [], cancel: [Str] = []) -> Text {
  var extras = json.object(), cancels = json.object()
  if not extra.is_empty() { extras = extras.put("ann", extra.map(march)) }
  if not cancel.is_empty() { cancels = cancels.put("ann", cancel) }
  plan = json.object().put("open", open.map(march)).object("extra", extras)
  plan.object("cancel", cancels).put("minimal", true).finish()
}

test "a plan opens a pair's own weekday, or another that it's then to attend" with scenarios {
  with_ann_stranded(instructor => {
    before = everything(instructor)
    monday = plan_with(instructor, [15])
    expect monday.status() == 200
    expect monday.body == `{"open":["2027-03-15"],"extra":{},"cancel":{},"minimal":true}`
    tuesday = plan_with(instructor, [9]).body
    expect tuesday == anns_plan(open: [9], extra: [9])
    expect everything(instructor) == before

    expect instructor.post("/rescue", tuesday).status() == 200
    expect instructor.get("/pairs/ann").text_at("fallback.a") == "2027-03-09"
    expect plan_with(instructor, [9, 15]).body == anns_plan()
  })
}

test "a pair's absence wins over an offered date" with scenarios {
  with_ann_stranded(instructor => {
    enrolment = `{"weekdays": ["monday"], "absent": ["2027-03-09"]}`
    expect instructor.put("/pairs/ann/enrolment", enrolment).status() == 200
    for refused in [plan_with(instructor, [9]), plan_with(instructor, [])] {
      expect refused.status() == 409 and refused.text_at("error") == "no_plan"
      expect refused.text_at("message") == "No plan with those dates lets every pair finish."
      expect refused.json_at("stranded")
        == `{"ann":{"reason":"no_afternoon_left","unavailable":["a"]}}`
    }

    expect plan_with(instructor, [9, 10]).body == anns_plan(open: [10], extra: [10])
  })
}

test "a plan doesn't open a date that's already in the term" with scenarios {
  with_course(term_of([1, 2].map(march), just_a), ["ann"], instructor => {
    break_bench(instructor, "a", 1, 1)
    expect plan_with(instructor, [2]).body == anns_plan(extra: [2])
  })
}

// Ann's pair has booked a and then b on the first two Mondays, and loses the first of those.
fn with_b_too_soon(weeks: Size, scene: fn(TestClient)) {
  with_course(term_of(mondays(weeks), a_then_b), ["ann"], instructor => {
    ann = log_in("ann")
    expect book(ann, "ann", "a", 1).status() == 200 and book(ann, "ann", "b", 8).status() == 200
    break_bench(instructor, "a", 1, 1)
    scene(instructor)
  })
}

test "a plan keeps a booking if it can, and a rescue waits for a cancellation" with scenarios {
  with_b_too_soon(2, instructor => {
    expect plan_with(instructor, [2, 15]).body == anns_plan(open: [2], extra: [2])
    plan = plan_with(instructor, [15]).body
    expect plan == anns_plan(open: [15], cancel: ["b"])

    before = everything(instructor)
    too_soon = instructor.post("/rescue", plan)
    expect too_soon.status() == 409 and too_soon.text_at("error") == "would_strand"
    expect too_soon.json_at("stranded") == `{"ann":{"reason":"own_bookings","unavailable":[]}}`
    expect everything(instructor) == before

    expect instructor.delete("/pairs/ann/bookings/b").status() == 204
    expect instructor.post("/rescue", plan).status() == 200
    expect instructor.get("/pairs/ann").json_at("fallback") == `{"a":"2027-03-08","b":"2027-03-15"}`
  })
}

test "a plan may be just a cancellation" with scenarios {
  with_b_too_soon(3, instructor => {
    expect plan_with(instructor, []).body == anns_plan(cancel: ["b"])
  })
}

test "a plan allows for a booking that would stand again" with scenarios {
  with_course(term_of(mondays(3), a_then_b), ["ann"], instructor => {
    expect book(log_in("ann"), "ann", "b", 8).status() == 200
    expect instructor.put("/term", term_of([1, 15].map(march), a_then_b)).status() == 200
    break_bench(instructor, "a", 1, 1)
    expect plan_with(instructor, [8]).body == anns_plan(open: [8], cancel: ["b"])
    expect plan_with(instructor, [22]).body == anns_plan(open: [22])
    expect plan_with(instructor, [8, 22]).body == anns_plan(open: [22])
  })
}

test "a plan gives two pairs an afternoon each" with scenarios {
  with_course(term_of(mondays(2), just_a), ["ann", "bo"], instructor => {
    break_bench(instructor, "a", 1, 8)
    plan = json.decode<Plan>(plan_with(instructor, [16, 17, 18]).body)
    expect plan.minimal and plan.cancel.is_empty() and plan.open.size == 2
    expect plan.extra.map((name, dates) => (name, dates.size)) == [("ann", 1), ("bo", 1)]
    expect (plan.extra["ann"] + plan.extra["bo"]).sorted() == plan.open
    expect plan.open.all(date => march(16) <= date <= march(18))

    refused = plan_with(instructor, [16])
    expect refused.status() == 409 and refused.text_at("error") == "no_plan"
    expect refused.json_at("stranded") == `{"bo":{"reason":"crowded_out","unavailable":[]}}`

    before = everything(instructor)
    too_few = instructor.post("/rescue", opening([march(15)]))
    expect too_few.status() == 409 and too_few.text_at("error") == "would_strand"
    expect everything(instructor) == before
  })
}

test "only the instructor gets a plan, and only for dates that could be added" with scenarios {
  with_ann_stranded(instructor => {
    expect plan_with(log_in("ann"), [15]).status() == 403
    late = instructor.post("/rescue/plan", `{"dates": ["2027-03-15", "2020-03-02"]}`)
    expect late.status() == 409 and late.text_at("error") == "too_late"
    expect ask_for_plan(instructor, dates_from_april(255)).status() == 400
    expect ask_for_plan(instructor, dates_from_april(254)).status() == 200

    // Only a stranded pair's list could be added to.
    enrolment =
      json.object().put("weekdays", ["monday"]).put("extra", dates_from_april(256)).finish()
    for (name, status) in [("bo", 200), ("ann", 400)] {
      expect instructor.put("/pairs/{name}/enrolment", enrolment).status() == 200
      expect plan_with(instructor, [9]).status() == status
    }
  })
}

test "two pairs book, attend and finish the course" with scenarios {
  with_course(short_term, ["ann", "bo"], _ => {
    weeks: List<List<(Str, Str)>> = [
      [("ann", "lenses")],
      [("ann", "michelson"), ("bo", "lenses")],
      [("bo", "michelson")],
    ]

    for week, sessions in weeks {
      for (name, experiment) in sessions {
        expect book(log_in(name), name, experiment, 1 + 7 * week).status() == 200
      }

      wait(8h)
      instructor = log_in("fresnel")
      for (name, experiment) in sessions {
        expect instructor.put("/pairs/{name}/done/{experiment}", "").json_at("stranded") == `{}`
      }

      wait(24h * 7 - 8h)
    }

    timetable = log_in("fresnel").get("/timetable")
    expect timetable.json_at("stranded") == `{}` and timetable.json_at("pairs.bo.fallback") == `{}`
    expect timetable.json_at("pairs.bo.done") == `["lenses","michelson"]`
  })
}

test "through drawn terms, every reply agrees with the model" with scenarios {
  set_time_limit(5m)
  var seen = Set<Text>()
  for seed in 0..60 { with_server(() => seen.extend(drawn_term.play(u64(seed)))) }

  // Each case was tried, apart from those where the search gives up.
  for (kind, count) in [
    ("choice saved", 3),
    ("choice refused", 9),
    ("change saved", 7),
    ("change refused", 5),
    ("stranded", 4),
    ("booking", 6),
  ] {
    expect seen.count(event => event.starts_with(kind)) == count
  }
}

test "as days go by, a change ranks pairs by the plans that they were shown" with scenarios {
  set_time_limit(5m)
  for seed in 0..100 {
    with_server(() => drawn_term.play_against_the_clock(u64(seed)))
  }
}

test "whatever is suspended, a pair can book its fallback by doing as it's told" with scenarios {
  set_time_limit(5m)
  var seen = Set<Text>()
  for seed in 0..100 {
    with_server(() => seen.extend(drawn_term.play_with_suspensions(u64(seed))))
  }

  // One booking was in the way, or two were. They were suspended in each way, and fell before, on
  // and after the fallback date.
  for (kind, count) in [("bookings named", 2), ("suspended by", 3), ("side of the fallback", 3)] {
    expect seen.count(event => event.starts_with(kind)) == count
  }
}

test "whoever is stranded, a plan is accepted once its bookings are cancelled" with scenarios {
  set_time_limit(5m)
  var seen = Set<Text>()
  for seed in 0..60 {
    with_server(() => seen.extend(drawn_term.play_with_rescues(u64(seed))))
  }

  // There were plans with each kind of step, and emergencies with no plan.
  expect seen.count(event => event.starts_with("rescue")) == 4
}

test "whatever has happened, the rest of a fallback is booked as the model says" with scenarios {
  set_time_limit(5m)
  var seen = Set<Text>()
  for seed in 0..100 {
    with_server(() => seen.extend(drawn_term.play_with_fallbacks(u64(seed))))
  }

  // From none to three sessions were booked, and there was each refusal but `undecided`.
  expect seen.count(event => event.starts_with("the rest")) == 8
}

test "whatever is out of order, a change is refused only for what it adds" with scenarios {
  set_time_limit(5m)
  var seen = Set<Text>()
  for seed in 0..80 {
    with_server(() => seen.extend(drawn_term.play_with_the_clock_set_back(u64(seed))))
  }

  for event in ["term: 200", "term: 409", "outages: 200", "sign-off: 200", "new pair: 201"] {
    expect seen.has("out of order, then {event}")
  }
}

test "a pair can't tell what's been booked on afternoons that it doesn't attend" with scenarios {
  set_time_limit(5m)
  two_worlds.run(with_server, worlds => {
    instructor = log_in("fresnel")
    expect instructor.put("/term", short_term).status() == 200
    expect enrol(instructor, "ann", ["tuesday"]).status() == 201
    expect enrol(instructor, "bo", ["monday"]).status() == 201

    (ann, bo) = (log_in("ann"), log_in("bo"))
    _ = worlds.secretly(
      owner: ann,
      outsiders: [bo, anonymous()],
      () => book(ann, "ann", "lenses", 2),
    )
    expect book(bo, "bo", "lenses", 2).status() == 409
    expect book(bo, "bo", "lenses", 8).status() == 200
  })
}

fn enrol_and_book(instructor: TestClient, name: Str) -> Reply {
  expect enrol(instructor, name, ["monday"]).status() == 201
  book(log_in(name), name, "lenses", 1)
}

// Its fallback and options have to depend on what the others book, so the secret is just the name.
test "a pair can tell that another is in its way, but not what it's called" with scenarios {
  set_time_limit(5m)
  two_worlds.run(
    with_server,
    worlds => {
      instructor = log_in("fresnel")
      expect instructor.put("/term", short_term).status() == 200
      expect enrol(instructor, "bo", ["monday"]).status() == 201

      bo = log_in("bo")
      _ = worlds.secretly_either(
        owner: instructor,
        outsiders: [bo, anonymous()],
        () => enrol_and_book(instructor, "ann"),
        () => enrol_and_book(instructor, "abe"),
      )
      expect book(bo, "bo", "lenses", 1).text_at("error") == "bench_taken"
      expect book(bo, "bo", "michelson", 8).text_at("error") == "would_strand"
    },
    except: ["POST /login"],  // The test would hand the outsider the other pair's password.
  )
}

// This uses every field, so that the tests below try them all.
const full_term = `
  {
    "time_zone": "Europe/London",
    "starts_at": "13:30:00",
    "afternoons": ["2027-03-01", "2027-03-02", "2027-03-08", "2027-03-09", "2027-03-15"],
    "experiments": {"michelson": {"after": ["lenses", "prisms"]}, "lenses": {}, "prisms": {}}
  }
  `

// The next two tests find the routes by themselves, and copy these requests.
fn set_up_pair(name: Str) -> Customer {
  instructor = log_in("fresnel")
  _ = instructor.put("/term", full_term)
  enrolment =
    json.object().put("weekdays", ["monday", "tuesday"]).put("required", ["lenses", "prisms"])
  new_pair = json.object().put("name", name).put("password", "{name} password")
  _ = instructor.post("/pairs", new_pair.object("enrolment", enrolment).finish())
  _ = instructor.put("/pairs/{name}/enrolment", enrolment.finish())
  _ = instructor.put("/benches/lenses", `{"outages": [{"from": "2027-03-09"}]}`)
  _ = instructor.put("/pairs/{name}/done/lenses", "")
  _ = instructor.delete("/pairs/{name}/done/lenses")

  pair = log_in(name)
  date = pair.get("/pairs/{name}/options/lenses").text_at("safe_dates.0")
  _ = pair.put("/pairs/{name}/bookings/lenses", json.object().put("date", date).finish())
  _ = pair.get("/pairs/{name}")
  _ = instructor.post("/rescue", extra_for(name, [march(16)]))
  Customer {
    people: [pair],
    staff: [instructor],
    staff_only: [
      "PUT /term",
      "PUT /benches/*",
      "GET /timetable",
      "POST /pairs",
      "DELETE /pairs/:pair",
      "/pairs/:pair/enrolment",
      "/pairs/:pair/password",
      "/pairs/:pair/done/*",
      "POST /rescue",
      "POST /rescue/plan",
    ],
  }
}

test "each route keeps pairs apart" with scenarios {
  set_time_limit(5m)

  // A date belongs to nobody, though the test first sees it in one pair's options.
  access_test.run(with_server, set_up_pair, [
    :shared_input("PUT /pairs/:pair/bookings/:experiment", "date"),
    :shared("GET /term"),
    :shared("GET /benches"),
  ])
}

test "no sequence of requests breaks a rule" (seed: request_search.Seed) with scenarios {
  set_time_limit(5m)
  request_search.run(with_server, seed, set_up_pair)
}
