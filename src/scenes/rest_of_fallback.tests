// Booking the rest of a fallback in one request.
import json
import tasks
import server/scenarios { TestClient, anonymous, kill, start, wait }
import /src/course { Sessions }
import /src/samples { march }
import /src/term { Name }
import ./helpers {
  a_b_c, a_then_b, any_order, book, book_the_rest, booking_on, break_bench, enrol, everything,
  log_in, mondays, opening, short_term, term_of, with_course,
}

// Ann's pair asks for the rest of its fallback, and gets just these days.
fn check_ann_gets(ann: TestClient, days: [(Name, Int)]) {
  booked = Map.of(days, ((experiment, day)) => (experiment, march(day)))
  reply = book_the_rest(ann, "ann")
  expect reply.status() == 200
    and json.decode<Map<Text, Sessions>>(reply.body) == Map.of_pairs([(Text("booked"), booked)])
}

// Ann's pair asks, and is refused with just this code and a message. Nothing changes.
fn check_ann_is_refused(instructor: TestClient, ann: TestClient, code: Str) {
  before = everything(instructor)
  reply = book_the_rest(ann, "ann")
  expect reply.status() == 409 and reply.text_at("error") == code
  expect json.decode<Map<Text, Text>>(reply.body).keys() == ["error", "message"]
  expect everything(instructor) == before
}

test "a pair books its whole fallback in one request, which outlasts a crash" with scenarios {
  with_course(term_of(mondays(2), a_then_b), ["ann"], _ => {
    ann = log_in("ann")
    reply = book_the_rest(ann, "ann")
    expect reply.status() == 200 and reply.body == `{"booked":{"a":"2027-03-01","b":"2027-03-08"}}`
    record = ann.get("/pairs/ann")
    expect record.json_at("bookings.a") == booking_on(1)
    expect record.json_at("bookings.b") == booking_on(8)

    kill()
    start([])
    expect ann.get("/pairs/ann").body == record.body
    again = book_the_rest(ann, "ann")
    expect again.status() == 200 and again.body == `{"booked":{}}`
  })
}

test "the rest of a fallback leaves out what's booked" with scenarios {
  with_course(term_of(mondays(3), a_b_c), ["ann"], _ => {
    ann = log_in("ann")
    expect book(ann, "ann", "b", 8).status() == 200
    check_ann_gets(ann, [("a", 1), ("c", 15)])
    expect ann.get("/pairs/ann").json_at("bookings.b") == booking_on(8)
  })
}

test "a pair books the fallback that it read, and nobody else's" with scenarios {
  with_course(term_of(mondays(2), any_order), ["ann", "bo"], _ => {
    (ann, bo) = (log_in("ann"), log_in("bo"))
    fallback = ann.get("/pairs/ann").json_at("fallback")
    anns = book_the_rest(ann, "ann")
    expect anns.json_at("booked") == fallback
    expect bo.get("/pairs/bo").json_at("bookings") == `{}`

    bos = book_the_rest(bo, "bo")
    expect bos.text_at("booked.a") == anns.text_at("booked.b")
    expect bos.text_at("booked.b") == anns.text_at("booked.a")
  })
}

test "the rest of a fallback is just what's needed, and can be cancelled" with scenarios {
  experiments = `{"a": {}, "b": {"after": ["a"]}, "c": {}}`
  with_course(term_of(mondays(2), experiments), ["ann"], instructor => {
    ann = log_in("ann")
    enrolment = `{"weekdays": ["monday"], "required": ["a", "b"]}`
    expect instructor.put("/pairs/ann/enrolment", enrolment).status() == 200
    expect instructor.put("/pairs/ann/done/a", "").status() == 200
    break_bench(instructor, "b", 1, 1)
    check_ann_gets(ann, [("b", 8)])
    expect ann.delete("/pairs/ann/bookings/b").status() == 204
  })
}

test "the rest of a fallback leaves a suspended booking alone" with scenarios {
  with_course(term_of(mondays(3), any_order), ["ann"], instructor => {
    ann = log_in("ann")
    expect book(ann, "ann", "a", 1).status() == 200
    break_bench(instructor, "a", 1, 1)
    break_bench(instructor, "b", 1, 8)
    check_ann_gets(ann, [("b", 15)])
    record = ann.get("/pairs/ann")
    expect record.json_at("bookings.a") == booking_on(1, "bench_broken")
    expect record.text_at("fallback.a") == "2027-03-08"
  })
}

test "a stranded pair has no fallback to book until it's rescued" with scenarios {
  with_course(term_of(mondays(2), any_order), ["ann"], instructor => {
    ann = log_in("ann")
    break_bench(instructor, "a", 1, 8)
    break_bench(instructor, "b", 1, 1)
    check_ann_is_refused(instructor, ann, "stranded")
    expect ann.get("/pairs/ann").json_at("bookings") == `{}`

    expect instructor.post("/rescue", opening([march(15)])).status() == 200
    check_ann_gets(ann, [("a", 15), ("b", 8)])

    // It's refused even with nothing to book.
    break_bench(instructor, "a", 1, 15)
    check_ann_is_refused(instructor, ann, "stranded")
  })
}

test "only the pair itself may book the rest of its fallback" with scenarios {
  with_course(term_of(mondays(2), any_order), ["ann", "bo"], instructor => {
    before = everything(instructor)
    expect book_the_rest(instructor, "ann").status() == 403
    expect book_the_rest(log_in("bo"), "ann").status() == 404
    expect book_the_rest(anonymous(), "ann").status() == 401
    expect book_the_rest(log_in("ann"), "cy").status() == 404
    expect book_the_rest(instructor, "cy").status() == 404
    expect everything(instructor) == before
  })
}

test "none of a fallback is booked while it shares an afternoon with a booking" with scenarios {
  experiments = `{"a": {}, "b": {}, "c": {}}`
  with_course(term_of(mondays(3), experiments), ["ann"], instructor => {
    ann = log_in("ann")
    expect book(ann, "ann", "a", 1).status() == 200
    break_bench(instructor, "a", 1, 1)
    check_ann_is_refused(instructor, ann, "pair_busy")

    expect ann.delete("/pairs/ann/bookings/a").status() == 204
    expect book_the_rest(ann, "ann").status() == 200
  })
}

test "none of a fallback is booked while it's out of order with a booking" with scenarios {
  with_course(term_of(mondays(4), a_then_b), ["ann"], instructor => {
    ann = log_in("ann")

    // Either the booking is too early for its prerequisite's fallback, or it's too late for b's.
    if each(true, false) {
      expect book(ann, "ann", "b", 8).status() == 200
      for bench in ["a", "b"] { break_bench(instructor, bench, 1, 8) }
    } else {
      expect book(ann, "ann", "a", 15).status() == 200
      for bench in ["a", "b"] { break_bench(instructor, bench, 15, 22) }
    }

    check_ann_is_refused(instructor, ann, "out_of_order")
  })
}

test "a fallback isn't booked while another pair is stranded" with scenarios {
  with_course(term_of(mondays(2), a_then_b), ["ann"], instructor => {
    ann = log_in("ann")
    expect enrol(instructor, "bo", ["tuesday"]).status() == 201
    check_ann_is_refused(instructor, ann, "would_strand")
    expect instructor.delete("/pairs/bo").status() == 200
    check_ann_gets(ann, [("a", 1), ("b", 8)])

    // With nothing to book, there's nothing to refuse.
    expect enrol(instructor, "bo", ["tuesday"]).status() == 201
    check_ann_gets(ann, [])
  })
}

test "a pair's own booking is reported before another pair's stranding" with scenarios {
  with_course(term_of(mondays(2), any_order), ["ann"], instructor => {
    ann = log_in("ann")
    expect book(ann, "ann", "a", 1).status() == 200
    break_bench(instructor, "a", 1, 1)
    expect enrol(instructor, "bo", ["tuesday"]).text_at("stranded.bo.reason") == "no_afternoon_left"
    check_ann_is_refused(instructor, ann, "pair_busy")

    expect ann.delete("/pairs/ann/bookings/a").status() == 204
    check_ann_is_refused(instructor, ann, "would_strand")
    expect ann.get("/pairs/ann").json_at("bookings") == `{}`
  })
}

test "the fallback that's booked is the one shown after an afternoon has gone by" with scenarios {
  with_course(short_term, ["ann", "bo"], instructor => {
    expect instructor.delete("/pairs/bo").status() == 200
    has_missed = each(true, false)
    if has_missed {
      expect book(log_in("ann"), "ann", "lenses", 1).status() == 200
    }

    wait(if has_missed { 24h } else { 6h })

    ann = log_in("ann")
    booked = book_the_rest(ann, "ann").json_at("booked")
    if has_missed {
      expect booked == `{"michelson":"2027-03-15"}`
      expect ann.get("/pairs/ann").json_at("bookings.lenses")
        == `{"date":"2027-03-01","status":"missed"}`
    } else {
      expect booked == `{"lenses":"2027-03-08","michelson":"2027-03-15"}`
    }
  })
}

test "of simultaneous requests for the rest, each session is booked once" with scenarios {
  with_course(term_of(mondays(2), any_order), ["ann", "bo"], instructor => {
    names = ["ann", "bo", "ann"]
    (clients, before) = (names.map(name => log_in(name)), instructor.get("/timetable"))
    replies =
      simulate(only: [], () => tasks.map_index(3, at => book_the_rest(clients[at], names[at])))
    booked = replies.map(reply => reply.json_at("booked"))
    expect booked[1] == before.json_at("pairs.bo.fallback")
    expect [booked[0], booked[2]].sorted() == [before.json_at("pairs.ann.fallback"), `{}`]
  })
}

test "whatever fails, and whatever another pair picks, the rest is booked whole or not at all"
    with scenarios {
  with_course(term_of(mondays(2), any_order), ["ann", "bo"], instructor => {
    (ann, bo) = (log_in("ann"), log_in("bo"))
    wanted = json.object().put("date", ann.get("/pairs/ann").text_at("fallback.a")).finish()
    replies = simulate(() => tasks.map_index(2, turn => {
      if turn == 0 { book_the_rest(ann, "ann") } else { bo.put("/pairs/bo/bookings/a", wanted) }
    }))

    // Bo's choice either swaps the two fallbacks first, or finds the bench taken.
    expect instructor.get("/timetable").json_at("stranded") == `{}`
    record = ann.get("/pairs/ann")
    if replies[0].end is :status(200) or record.json_at("bookings") != `{}` {
      for name in ["a", "b"] {
        expect record.text_at("bookings.{name}.date") == record.text_at("fallback.{name}")
      }
    }

    expect replies[0].end is not :status(409)
    if replies[0].end is :status(200) {
      expect replies[0].json_at("booked") == record.json_at("fallback")
    }

    if replies[1].end is :status(200) {
      expect bo.get("/pairs/bo").text_at("bookings.a.date") == replies[1].text_at("date")
    }
  })
}
