// Carrying out a rescue, and planning one.
import json
import tasks
import time { Date }
import server/scenarios { Reply, TestClient, kill, start }
import /src/rescue_plan { Plan }
import /src/samples { march }
import ./helpers {
  a_then_b, book, break_bench, dates_from_april, everything, extra_for, just_a, log_in, mondays,
  opening, term_of, with_course,
}

const tuesday_for_ann = `{"open": ["2027-03-09"], "extra": {"ann": ["2027-03-09"]}}`

// Bo's pair has booked the second of two Mondays, and the bench is broken on the first.
fn with_ann_stranded(scene: fn(TestClient)) {
  with_course(term_of(mondays(2), just_a), ["ann", "bo"], instructor => {
    expect book(log_in("bo"), "bo", "a", 8).status() == 200
    break_bench(instructor, "a", 1, 1)
    scene(instructor)
  })
}

// Ann's pair has booked a and then b on the first two Mondays, and loses the first of those.
fn with_b_too_soon(weeks: Size, scene: fn(TestClient)) {
  with_course(term_of(mondays(weeks), a_then_b), ["ann"], instructor => {
    ann = log_in("ann")
    expect book(ann, "ann", "a", 1).status() == 200 and book(ann, "ann", "b", 8).status() == 200
    break_bench(instructor, "a", 1, 1)
    scene(instructor)
  })
}

fn ask_for_plan(client: TestClient, dates: [Date]) -> Reply {
  client.post("/rescue/plan", json.object().put("dates", dates).finish())
}

fn plan_with(instructor: TestClient, days: [Int]) -> Reply {
  ask_for_plan(instructor, days.map(march))
}

// A minimal plan, in which only Ann's pair has steps of its own.
fn anns_plan(open: [Int] = [], extra: [Int] = [], cancel: [Str] = []) -> Text {
  var extras = json.object(), cancels = json.object()
  if not extra.is_empty() { extras = extras.put("ann", extra.map(march)) }
  if not cancel.is_empty() { cancels = cancels.put("ann", cancel) }
  plan = json.object().put("open", open.map(march)).object("extra", extras)
  plan.object("cancel", cancels).put("minimal", true).finish()
}

test "a rescue adds its dates in one change, which outlasts a crash" with scenarios {
  with_ann_stranded(instructor => {
    rescued = instructor.post("/rescue", tuesday_for_ann)
    expect rescued.status() == 200 and rescued.body == `{"stranded":{}}`

    kill()
    start([])
    ann = log_in("ann")
    expect ann.get("/pairs/ann").text_at("fallback.a") == "2027-03-09"
    expect book(ann, "ann", "a", 9).status() == 200
    expect instructor.get("/pairs/bo").json_at("bookings.a")
      == `{"date":"2027-03-08","status":"confirmed"}`

    before = everything(instructor)
    for body in [tuesday_for_ann, `{}`] { expect instructor.post("/rescue", body).status() == 200 }
    expect everything(instructor) == before
  })
}

test "a rescue may name any pair, and ignores a plan's other parts" with scenarios {
  with_ann_stranded(instructor => {
    edited = `
      {
        "open": ["2027-03-15", "2027-03-15", "2027-03-08"], "extra": {"bo": ["2027-03-10"]},
        "cancel": {"bo": ["a"], "nobody": ["z"]}, "minimal": false
      }
      `
    expect instructor.post("/rescue", edited).status() == 200
    expect instructor.get("/term").json_at("afternoons") == json.encode([1, 8, 15].map(march))
    record = instructor.get("/pairs/bo")
    expect record.json_at("enrolment.extra") == `["2027-03-10"]`
    expect record.text_at("bookings.a.status") == "confirmed"
  })
}

test "a rescue that's refused saves nothing" with scenarios {
  with_ann_stranded(instructor => {
    before = everything(instructor)
    expect log_in("ann").post("/rescue", tuesday_for_ann).status() == 403

    half = instructor.post("/rescue", opening([march(9)]))
    expect half.status() == 409 and half.text_at("error") == "would_strand"
    expect half.text_at("message") == "With those dates, some pair still couldn't finish."
    expect half.json_at("stranded") == `{"ann":{"reason":"no_afternoon_left","unavailable":["a"]}}`

    for body in [`{"open": ["2020-03-02"]}`, `{"extra": {"bo": ["2020-03-02"]}}`] {
      late = instructor.post("/rescue", body)
      expect late.status() == 409 and late.text_at("error") == "too_late"
    }

    for body in [opening(dates_from_april(255)), extra_for("bo", dates_from_april(257))] {
      expect instructor.post("/rescue", body).status() == 400
    }

    for name in ["cy", "Not a name"] {
      body = json.object().put("open", [march(15)])
      extra = json.object().put(name, [march(15)])
      expect instructor.post("/rescue", body.object("extra", extra).finish()).status() == 404
    }

    expect everything(instructor) == before
    expect instructor.post("/rescue", opening(dates_from_april(254))).status() == 200
    expect instructor.post("/rescue", extra_for("bo", dates_from_april(256))).status() == 200
  })
}

test "a rescue's faults come in order: unknown pair, started date, too many dates" with scenarios {
  with_course(term_of(mondays(3), a_then_b), ["ann"], instructor => {
    too_many = dates_from_april(257)
    with_past = [Date.of(2020, 3, 2) else panic("that's a date")] + too_many
    extra = json.object().put("cy", List<Date>())
    with_cy = json.object().put("open", with_past).object("extra", extra)
    expect instructor.post("/rescue", with_cy.finish()).status() == 404

    late = instructor.post("/rescue", opening(with_past))
    expect late.status() == 409 and late.text_at("error") == "too_late"
    long = instructor.post("/rescue", opening(too_many))
    expect long.status() == 400 and long.text_at("error") == "too_many_dates"
    expect instructor.get("/term").int_at("afternoons.size") == 3
  })
}

test "simultaneous rescues each keep the other's dates" with scenarios {
  with_ann_stranded(instructor => {
    bodies = [tuesday_for_ann, tuesday_for_ann.replace("03-09", "03-10")]
    replies =
      simulate(only: [], () => tasks.map_index(2, at => instructor.post("/rescue", bodies[at])))
    expect replies.all(reply => reply.status() == 200)
    expect instructor.get("/term").int_at("afternoons.size") == 4
    expect instructor.get("/pairs/ann").int_at("enrolment.extra.size") == 2
  })
}

test "whatever fails, a rescue is saved whole or not at all" with scenarios {
  with_ann_stranded(instructor => {
    before = everything(instructor)
    reply = simulate(() => instructor.post("/rescue", tuesday_for_ann))
    if reply.end is :status(200) or everything(instructor) != before {
      expect instructor.get("/pairs/ann").json_at("fallback") == `{"a":"2027-03-09"}`
    }
  })
}

test "a plan opens a pair's own weekday, or another that it's then to attend" with scenarios {
  with_ann_stranded(instructor => {
    before = everything(instructor)
    monday = plan_with(instructor, [15])
    expect monday.status() == 200
    expect monday.body == `{"open":["2027-03-15"],"extra":{},"cancel":{},"minimal":true}`
    tuesday = plan_with(instructor, [9]).body
    expect tuesday == anns_plan(open: [9], extra: [9])
    expect everything(instructor) == before

    expect instructor.post("/rescue", tuesday).status() == 200
    expect instructor.get("/pairs/ann").text_at("fallback.a") == "2027-03-09"
    expect plan_with(instructor, [9, 15]).body == anns_plan()
  })
}

test "a pair's absence wins over an offered date" with scenarios {
  with_ann_stranded(instructor => {
    enrolment = `{"weekdays": ["monday"], "absent": ["2027-03-09"]}`
    expect instructor.put("/pairs/ann/enrolment", enrolment).status() == 200
    for refused in [plan_with(instructor, [9]), plan_with(instructor, [])] {
      expect refused.status() == 409 and refused.text_at("error") == "no_plan"
      expect refused.text_at("message") == "No plan with those dates lets every pair finish."
      expect refused.json_at("stranded")
        == `{"ann":{"reason":"no_afternoon_left","unavailable":["a"]}}`
    }

    expect plan_with(instructor, [9, 10]).body == anns_plan(open: [10], extra: [10])
  })
}

test "a plan doesn't open a date that's already in the term" with scenarios {
  with_course(term_of([1, 2].map(march), just_a), ["ann"], instructor => {
    break_bench(instructor, "a", 1, 1)
    expect plan_with(instructor, [2]).body == anns_plan(extra: [2])
  })
}

test "a plan keeps a booking if it can, and a rescue waits for a cancellation" with scenarios {
  with_b_too_soon(2, instructor => {
    expect plan_with(instructor, [2, 15]).body == anns_plan(open: [2], extra: [2])
    plan = plan_with(instructor, [15]).body
    expect plan == anns_plan(open: [15], cancel: ["b"])

    before = everything(instructor)
    too_soon = instructor.post("/rescue", plan)
    expect too_soon.status() == 409 and too_soon.text_at("error") == "would_strand"
    expect too_soon.json_at("stranded") == `{"ann":{"reason":"own_bookings","unavailable":[]}}`
    expect everything(instructor) == before

    expect instructor.delete("/pairs/ann/bookings/b").status() == 204
    expect instructor.post("/rescue", plan).status() == 200
    expect instructor.get("/pairs/ann").json_at("fallback") == `{"a":"2027-03-08","b":"2027-03-15"}`
  })
}

test "a plan may be just a cancellation" with scenarios {
  with_b_too_soon(3, instructor => {
    expect plan_with(instructor, []).body == anns_plan(cancel: ["b"])
  })
}

test "a plan allows for a booking that would stand again" with scenarios {
  with_course(term_of(mondays(3), a_then_b), ["ann"], instructor => {
    expect book(log_in("ann"), "ann", "b", 8).status() == 200
    expect instructor.put("/term", term_of([1, 15].map(march), a_then_b)).status() == 200
    break_bench(instructor, "a", 1, 1)
    expect plan_with(instructor, [8]).body == anns_plan(open: [8], cancel: ["b"])
    expect plan_with(instructor, [22]).body == anns_plan(open: [22])
    expect plan_with(instructor, [8, 22]).body == anns_plan(open: [22])
  })
}

test "a plan gives two pairs an afternoon each" with scenarios {
  with_course(term_of(mondays(2), just_a), ["ann", "bo"], instructor => {
    break_bench(instructor, "a", 1, 8)
    plan = json.decode<Plan>(plan_with(instructor, [16, 17, 18]).body)
    expect plan.minimal and plan.cancel.is_empty() and plan.open.size == 2
    expect plan.extra.map((name, dates) => (name, dates.size)) == [("ann", 1), ("bo", 1)]
    expect (plan.extra["ann"] + plan.extra["bo"]).sorted() == plan.open
    expect plan.open.all(date => march(16) <= date <= march(18))

    refused = plan_with(instructor, [16])
    expect refused.status() == 409 and refused.text_at("error") == "no_plan"
    expect refused.json_at("stranded") == `{"bo":{"reason":"crowded_out","unavailable":[]}}`

    before = everything(instructor)
    too_few = instructor.post("/rescue", opening([march(15)]))
    expect too_few.status() == 409 and too_few.text_at("error") == "would_strand"
    expect everything(instructor) == before
  })
}

test "only the instructor gets a plan, and only for dates that could be added" with scenarios {
  with_ann_stranded(instructor => {
    expect plan_with(log_in("ann"), [15]).status() == 403
    late = instructor.post("/rescue/plan", `{"dates": ["2027-03-15", "2020-03-02"]}`)
    expect late.status() == 409 and late.text_at("error") == "too_late"
    expect ask_for_plan(instructor, dates_from_april(255)).status() == 400
    expect ask_for_plan(instructor, dates_from_april(254)).status() == 200

    // Only a stranded pair's list could be added to.
    enrolment =
      json.object().put("weekdays", ["monday"]).put("extra", dates_from_april(256)).finish()
    for (name, status) in [("bo", 200), ("ann", 400)] {
      expect instructor.put("/pairs/{name}/enrolment", enrolment).status() == 200
      expect plan_with(instructor, [9]).status() == status
    }
  })
}
