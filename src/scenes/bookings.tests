// Making, moving and cancelling one booking.
import tasks
import server/scenarios { Reply, TestClient, wait }
import ./helpers { book, book_the_rest, log_in, short_term, with_course }

// Each of these is safe by itself, but after either one, the other would strand a pair.
fn race(ann: TestClient, bo: TestClient) -> List<Reply> {
  tasks.map_index(2, turn => {
    if turn == 0 { book(ann, "ann", "lenses", 1) } else { book(bo, "bo", "michelson", 8) }
  })
}

test "a choice that would strand another pair is refused, with a safe alternative" with scenarios {
  with_course(short_term, ["ann", "bo"], instructor => {
    (ann, bo) = (log_in("ann"), log_in("bo"))
    expect book(ann, "ann", "lenses", 1).status() == 200

    // Bo's pair now has to do lenses on the 8th and michelson on the 15th.
    before = instructor.get("/timetable").body
    refused = book(ann, "ann", "michelson", 15)
    expect refused.status() == 409 and refused.text_at("error") == "would_strand"
    expect refused.json_at("alternatives")
      == `{"safe_dates":["2027-03-08"],"already_stranded":0,"move_first":[]}`
    expect instructor.get("/timetable").body == before

    expect book(ann, "ann", "michelson", 8).status() == 200
    expect ann.get("/pairs/ann").text_at("bookings.michelson.status") == "confirmed"
    expect bo.get("/pairs/bo/options/michelson").json_at("safe_dates") == `["2027-03-15"]`
  })
}

test "a session can be booked years ahead" with scenarios {
  with_course(short_term.replace("2027", "2032"), ["ann"], _ => {
    ann = log_in("ann")
    expect ann.put("/pairs/ann/bookings/lenses", `{"date": "2032-03-08"}`).status() == 200
    expect ann.get("/pairs/ann").text_at("bookings.lenses.status") == "confirmed"
    expect book_the_rest(ann, "ann").json_at("booked") == `{"michelson":"2032-03-15"}`
  })
}

test "a refusal says what's wrong" with scenarios {
  with_course(short_term, ["ann", "bo"], instructor => {
    (ann, bo) = (log_in("ann"), log_in("bo"))
    expect book(ann, "ann", "lenses", 8).status() == 200
    expect book(bo, "bo", "lenses", 8).text_at("error") == "bench_taken"
    expect book(bo, "bo", "lenses", 2).text_at("error") == "not_attending"
    expect book(bo, "bo", "lenses", 22).text_at("error") == "laboratory_closed"
    expect book(ann, "ann", "michelson", 8).text_at("error") == "pair_busy"
    expect book(ann, "ann", "michelson", 1).text_at("error") == "out_of_order"
    expect book(ann, "ann", "prisms", 1).status() == 404
    expect book(bo, "ann", "lenses", 1).status() == 404
    expect book(instructor, "ann", "lenses", 1).status() == 403
    wait(5h)
    expect book(bo, "bo", "lenses", 1).text_at("error") == "too_late"
  })
}

test "a pair can cancel its own booking until the session starts" with scenarios {
  with_course(short_term, ["ann", "bo"], instructor => {
    (ann, bo) = (log_in("ann"), log_in("bo"))
    expect book(ann, "ann", "lenses", 1).status() == 200
    expect bo.delete("/pairs/ann/bookings/lenses").status() == 404
    expect ann.delete("/pairs/ann/bookings/lenses").status() == 204
    expect book(bo, "bo", "lenses", 1).status() == 200
    wait(5h)
    expect bo.delete("/pairs/bo/bookings/lenses").text_at("error") == "too_late"
    expect instructor.delete("/pairs/bo/bookings/lenses").status() == 204
  })
}

test "a pair can move a session that has started, and then cancel it" with scenarios {
  with_course(short_term, ["ann", "bo"], instructor => {
    ann = log_in("ann")
    expect instructor.delete("/pairs/bo").status() == 200
    expect book(ann, "ann", "lenses", 1).status() == 200
    wait(6h)
    expect book(ann, "ann", "lenses", 8).status() == 200
    expect ann.delete("/pairs/ann/bookings/lenses").status() == 204
  })
}

test "of two simultaneous choices that don't fit together, just one is confirmed" with scenarios {
  with_course(short_term, ["ann", "bo"], _ => {
    (ann, bo) = (log_in("ann"), log_in("bo"))
    replies = simulate(only: [], () => race(ann, bo))
    expect replies.map(reply => reply.status()).sorted() == [200, 409]
  })
}

test "whatever fails, a confirmed choice is kept and nobody is stranded" with scenarios {
  with_course(short_term, ["ann", "bo"], instructor => {
    (ann, bo) = (log_in("ann"), log_in("bo"))
    replies = simulate(() => race(ann, bo))
    timetable = instructor.get("/timetable")
    expect timetable.json_at("stranded") == `{}`
    for at, booking in ["ann.bookings.lenses", "bo.bookings.michelson"] {
      if replies[at].end is not :status(200) { continue }
      expect timetable.text_at("pairs.{booking}.date") == replies[at].text_at("date")
    }
  })
}
