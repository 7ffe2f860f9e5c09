// Enrolling and withdrawing pairs, their records, and sign-offs.
import json
import server/scenarios { start, wait }
import /src/course { Sessions }
import ./helpers {
  a_then_b, any_order, book, enrol, log_in, mondays, short_term, term_of, with_course,
}

test "a pair sees its own fallback, and nobody else's" with scenarios {
  with_course(short_term, ["ann", "bo"], instructor => {
    ann = log_in("ann")
    fallback = ann.get("/pairs/ann").json_at("fallback")
    expect fallback == instructor.get("/timetable").json_at("pairs.ann.fallback")
    expect ann.get("/pairs/bo").status() == 404
    expect ann.get("/timetable").status() == 403
  })
}

test "a name is taken until its pair is withdrawn, which logs the pair out" with scenarios {
  with_course(short_term, ["ann", "bo"], instructor => {
    ann = log_in("ann")
    expect enrol(instructor, "ann", ["tuesday"]).status() == 409
    expect instructor.delete("/pairs/ann").status() == 200
    expect enrol(instructor, "ann", ["tuesday"]).status() == 201
    expect ann.get("/pairs/ann").status() == 401
  })
}

test "a change that contradicts a pair's record isn't saved" with scenarios {
  with_course(short_term, ["ann", "bo"], instructor => {
    before = instructor.get("/timetable").body
    reply = instructor.put("/pairs/bo/enrolment", `{"weekdays": [], "required": ["michelson"]}`)
    expect reply.status() == 409 and reply.text_at("error") == "prerequisite_not_required"
    expect reply.text_at("message")
      == "A required experiment's prerequisite has to be required too."
    expect reply.text_at("pair") == "bo"
    expect instructor.get("/timetable").body == before
  })
}

test "a session that isn't signed off by midnight counts as missed until it is" with scenarios {
  with_course(short_term, ["ann", "bo"], instructor => {
    expect book(log_in("ann"), "ann", "lenses", 1).status() == 200
    wait(14h)
    expect instructor.get("/timetable").json_at("stranded") == `{}`

    wait(1h)
    timetable = instructor.get("/timetable")
    expect timetable.text_at("pairs.ann.bookings.lenses.status") == "missed"
    expect timetable.text_at("stranded.ann.reason") == "crowded_out"
    expect instructor.put("/pairs/ann/done/lenses", "").json_at("stranded") == `{}`
  })
}

test "an experiment is never signed off without its prerequisite" with scenarios {
  with_course(short_term, ["ann", "bo"], instructor => {
    (lenses, michelson) = ("/pairs/ann/done/lenses", "/pairs/ann/done/michelson")
    expect instructor.put(michelson, "").text_at("error") == "prerequisite_not_done"
    expect instructor.put(lenses, "").status() == 200
    expect book(log_in("ann"), "ann", "lenses", 8).text_at("error") == "booking_not_needed"
    expect instructor.put(michelson, "").status() == 200
    expect instructor.delete(lenses).text_at("error") == "prerequisite_not_done"
    expect instructor.delete(michelson).status() == 200
    expect instructor.get("/pairs/ann").json_at("done") == `["lenses"]`
  })
}

test "taking back a sign-off doesn't restore the booking that it used up" with scenarios {
  with_course(term_of(mondays(3), a_then_b), ["ann"], instructor => {
    ann = log_in("ann")
    expect book(ann, "ann", "a", 1).status() == 200
    expect instructor.put("/pairs/ann/done/a", "").status() == 200
    expect ann.get("/pairs/ann").json_at("bookings") == `{}`

    expect instructor.delete("/pairs/ann/done/a").status() == 200
    record = ann.get("/pairs/ann")
    expect record.json_at("done") == `[]` and record.json_at("bookings") == `{}`
    expect json.decode<Sessions>(record.json_at("fallback")).has("a")
    expect instructor.delete("/pairs/ann/done/a").status() == 404
  })
}

test "a sign-off lasts while its experiment is out of the term" with scenarios {
  with_course(term_of(mondays(3), any_order), ["ann"], instructor => {
    ann = log_in("ann")
    expect instructor.put("/pairs/ann/done/a", "").status() == 200
    expect instructor.put("/term", term_of(mondays(3), `{"b": {}}`)).status() == 200
    expect ann.get("/pairs/ann").json_at("done") == `["a"]`

    start([])
    expect instructor.put("/term", term_of(mondays(3), any_order)).status() == 200
    expect json.decode<Sessions>(ann.get("/pairs/ann").json_at("fallback")).keys() == ["b"]
    refused = book(ann, "ann", "a", 1)
    expect refused.status() == 409 and refused.text_at("error") == "booking_not_needed"
  })
}
