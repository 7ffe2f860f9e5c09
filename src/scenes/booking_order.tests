// Bookings that would be out of order with their prerequisites, or already are.
import server/scenarios { TestClient, move_clock }
import /src/samples { march }
import ./helpers {
  a_b_c, book, booking_on, break_bench, enrol, everything, log_in, mondays, short_term, term_of,
  with_course,
}

// Ann's pair has booked c on the 15th and a on the 22nd. The first version allowed that. Here it
// books a once c is missed, and the clock is then set back. `scene` gets the instructor and Bo.
fn with_ann_out_of_order(scene: fn(TestClient, TestClient)) {
  with_course(term_of(mondays(8), a_b_c), ["ann", "bo"], instructor => {
    expect book(log_in("ann"), "ann", "c", 15).status() == 200
    break_bench(instructor, "c", 15, 15)

    move_clock(march(16).start_of_day() - Clock.now())
    expect book(log_in("ann"), "ann", "a", 22).status() == 200
    move_clock(-24h * 20)
    scene(log_in("fresnel"), log_in("bo"))
  })
}

test "a suspended booking stays after its prerequisite's prerequisite" with scenarios {
  with_course(short_term, ["ann", "bo"], instructor => {
    ann = log_in("ann")
    expect instructor.delete("/pairs/bo").status() == 200
    expect instructor.put("/term", term_of(mondays(6), a_b_c)).status() == 200
    expect book(ann, "ann", "c", 15).status() == 200

    // The pair could finish from the 22nd, but would be due at c first if that bench were mended.
    outage = `{"outages": [{"from": "2027-03-15", "through": "2027-03-15"}]}`
    expect instructor.put("/benches/c", outage).json_at("stranded") == `{}`
    refused = book(ann, "ann", "a", 22)
    expect refused.status() == 409 and refused.text_at("error") == "out_of_order"
  })
}

test "one pair's out-of-order bookings hold up only its own choices" with scenarios {
  with_ann_out_of_order((instructor, bo) => {
    expect book(bo, "bo", "a", 1).status() == 200
    break_bench(instructor, "a", 1, 1)
    expect bo.get("/pairs/bo").json_at("bookings.a") == booking_on(1, "bench_broken")

    expect instructor.put("/pairs/bo/done/a", "").status() == 200
    expect enrol(instructor, "cy", ["monday"]).status() == 201
    expect instructor.put("/term", term_of(mondays(8), a_b_c)).status() == 200
    expect instructor.delete("/pairs/bo").status() == 200

    ann = log_in("ann")
    record = ann.get("/pairs/ann")
    expect record.json_at("bookings.a") == booking_on(22)
    expect record.json_at("bookings.c") == booking_on(15, "bench_broken")
    refused = book(ann, "ann", "b", 29)
    expect refused.status() == 409 and refused.text_at("error") == "out_of_order"
  })
}

test "a term is refused for the pair whose bookings it newly puts out of order" with scenarios {
  with_ann_out_of_order((instructor, bo) => {
    expect book(bo, "bo", "a", 1).status() == 200
    expect book(bo, "bo", "b", 8).status() == 200

    before = everything(instructor)
    b_a_c = `{"a": {"after": ["b"]}, "b": {}, "c": {"after": ["a"]}}`
    refused = instructor.put("/term", term_of(mondays(8), b_a_c))
    expect refused.status() == 409 and refused.text_at("error") == "out_of_order"
    expect refused.text_at("pair") == "bo"
    expect everything(instructor) == before
  })
}
