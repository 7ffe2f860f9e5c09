// Enrolling and withdrawing pairs, their records, and sign-offs.
import server/scenarios { wait }
import ./helpers { book, enrol, log_in, short_term, with_course }

test "a pair sees its own fallback, and nobody else's" with scenarios {
  with_course(short_term, ["ann", "bo"], instructor => {
    ann = log_in("ann")
    fallback = ann.get("/pairs/ann").json_at("fallback")
    expect fallback == instructor.get("/timetable").json_at("pairs.ann.fallback")
    expect ann.get("/pairs/bo").status() == 404
    expect ann.get("/timetable").status() == 403
  })
}

test "a name is taken until its pair is withdrawn, which logs the pair out" with scenarios {
  with_course(short_term, ["ann", "bo"], instructor => {
    ann = log_in("ann")
    expect enrol(instructor, "ann", ["tuesday"]).status() == 409
    expect instructor.delete("/pairs/ann").status() == 200
    expect enrol(instructor, "ann", ["tuesday"]).status() == 201
    expect ann.get("/pairs/ann").status() == 401
  })
}

test "a change that contradicts a pair's record isn't saved" with scenarios {
  with_course(short_term, ["ann", "bo"], instructor => {
    before = instructor.get("/timetable").body
    reply = instructor.put("/pairs/bo/enrolment", `{"weekdays": [], "required": ["michelson"]}`)
    expect reply.status() == 409 and reply.text_at("error") == "prerequisite_not_required"
    expect reply.text_at("message")
      == "A required experiment's prerequisite has to be required too."
    expect reply.text_at("pair") == "bo"
    expect instructor.get("/timetable").body == before
  })
}

test "a session that isn't signed off by midnight counts as missed until it is" with scenarios {
  with_course(short_term, ["ann", "bo"], instructor => {
    expect book(log_in("ann"), "ann", "lenses", 1).status() == 200
    wait(14h)
    expect instructor.get("/timetable").json_at("stranded") == `{}`

    wait(1h)
    timetable = instructor.get("/timetable")
    expect timetable.text_at("pairs.ann.bookings.lenses.status") == "missed"
    expect timetable.text_at("stranded.ann.reason") == "crowded_out"
    expect instructor.put("/pairs/ann/done/lenses", "").json_at("stranded") == `{}`
  })
}

test "an experiment is never signed off without its prerequisite" with scenarios {
  with_course(short_term, ["ann", "bo"], instructor => {
    (lenses, michelson) = ("/pairs/ann/done/lenses", "/pairs/ann/done/michelson")
    expect instructor.put(michelson, "").text_at("error") == "prerequisite_not_done"
    expect instructor.put(lenses, "").status() == 200
    expect book(log_in("ann"), "ann", "lenses", 8).text_at("error") == "booking_not_needed"
    expect instructor.put(michelson, "").status() == 200
    expect instructor.delete(lenses).text_at("error") == "prerequisite_not_done"
    expect instructor.delete(michelson).status() == 200
    expect instructor.get("/pairs/ann").json_at("done") == `["lenses"]`
  })
}
