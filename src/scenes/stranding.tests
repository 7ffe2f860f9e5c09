// Who is stranded when not every pair fits, and what frees them.
import server/scenarios { wait }
import ./helpers { book, enrol, log_in, short_term, with_course }

test "a pair that doesn't fit is stranded until the instructor makes room" with scenarios {
  with_course(short_term, ["ann", "bo"], instructor => {
    expect enrol(instructor, "cy", ["monday"]).text_at("stranded.cy.reason") == "crowded_out"
    expect log_in("cy").get("/pairs/cy").text_at("stranded.reason") == "crowded_out"

    reply = if each(true, false) {
      instructor.put("/pairs/cy/enrolment", `{"weekdays": ["tuesday"]}`)
    } else {
      instructor.delete("/pairs/bo")
    }

    expect reply.json_at("stranded") == `{}`
  })
}

test "a broken bench strands a pair, and no choice is confirmed until it's mended" with scenarios {
  with_course(short_term, ["ann", "bo"], instructor => {
    (ann, bo) = (log_in("ann"), log_in("bo"))
    expect book(ann, "ann", "lenses", 8).status() == 200

    broken = instructor.put("/benches/lenses", `{"outages": [{"from": "2027-03-05"}]}`)
    expect broken.json_at("stranded") == `{"ann":{"reason":"crowded_out","unavailable":[]}}`
    expect instructor.get("/timetable").json_at("stranded") == broken.json_at("stranded")
    expect ann.get("/benches").text_at("lenses.outages.0.from") == "2027-03-05"
    expect ann.get("/pairs/ann").json_at("bookings.lenses")
      == `{"date":"2027-03-08","status":"bench_broken"}`
    expect book(ann, "ann", "lenses", 15).text_at("error") == "bench_broken"
    expect book(bo, "bo", "lenses", 1).json_at("alternatives")
      == `{"safe_dates":[],"already_stranded":1,"move_first":[]}`

    expect instructor.put("/benches/lenses", `{"outages": []}`).json_at("stranded") == `{}`
    expect ann.get("/pairs/ann").json_at("bookings.lenses")
      == `{"date":"2027-03-08","status":"confirmed"}`
    expect book(bo, "bo", "lenses", 1).status() == 200
  })
}

test "a pair that's stranded by its own booking can move it" with scenarios {
  with_course(short_term, ["ann", "bo"], instructor => {
    ann = log_in("ann")
    expect instructor.delete("/pairs/bo").status() == 200
    expect book(ann, "ann", "michelson", 8).status() == 200

    outage = `{"outages": [{"from": "2027-03-01", "through": "2027-03-01"}]}`
    expect instructor.put("/benches/lenses", outage).text_at("stranded.ann.reason")
      == "own_bookings"
    expect ann.get("/pairs/ann").json_at("bookings.michelson")
      == `{"date":"2027-03-08","status":"awaiting_prerequisite"}`

    expect book(ann, "ann", "michelson", 15).status() == 200
    expect ann.get("/pairs/ann").text_at("fallback.lenses") == "2027-03-08"
  })
}

test "a pair that gets a plan by cancelling doesn't lose it to a new pair" with scenarios {
  with_course(short_term, ["ann", "bo"], instructor => {
    ann = log_in("ann")
    expect book(ann, "ann", "michelson", 8).status() == 200
    postponed = instructor.put("/term", short_term.replace("03-01", "03-22"))
    expect postponed.text_at("stranded.ann.reason") == "own_bookings"

    expect ann.delete("/pairs/ann/bookings/michelson").status() == 204
    expect instructor.get("/timetable").json_at("stranded") == `{}`
    expect enrol(instructor, "al", ["monday"]).json_at("stranded")
      == `{"al":{"reason":"crowded_out","unavailable":[]}}`
  })
}

test "an outage doesn't take a plan that was remade when an afternoon went by" with scenarios {
  with_course(short_term, ["ann", "bo"], instructor => {
    expect instructor.put("/term", short_term.replace("03-02", "03-22")).status() == 200
    expect book(log_in("ann"), "ann", "lenses", 8).status() == 200
    expect instructor.get("/pairs/bo").text_at("fallback.lenses") == "2027-03-01"

    wait(6h)
    timetable = instructor.get("/timetable")
    expect timetable.text_at("pairs.ann.fallback.michelson") == "2027-03-15"
    expect timetable.text_at("pairs.bo.fallback.michelson") == "2027-03-22"

    outage = `{"outages": [{"from": "2027-03-15", "through": "2027-03-15"}]}`
    expect instructor.put("/benches/michelson", outage).json_at("stranded")
      == `{"ann":{"reason":"crowded_out","unavailable":[]}}`
  })
}
