// The bookings that a pair is told to move before it can have its fallback date.
import server/scenarios { TestClient, wait }
import ./helpers {
  a_b_c, a_then_b, any_order, book, break_bench, enrol, log_in, mondays, offer, short_term, term_of,
  with_course,
}

fn anns_options(client: TestClient, experiment: Str) -> Text {
  client.get("/pairs/ann/options/{experiment}").body
}

test "a pair is told of a suspended booking on its fallback's afternoon" with scenarios {
  with_course(term_of(mondays(2), any_order), ["ann"], instructor => {
    ann = log_in("ann")
    expect book(ann, "ann", "a", 1).status() == 200
    break_bench(instructor, "a", 1, 1)

    barred = `{"safe_dates":[],"already_stranded":0,"move_first":["a"]}`
    expect anns_options(ann, "b") == barred and anns_options(instructor, "b") == barred
    refused = book(ann, "ann", "b", 1)
    expect refused.status() == 409 and refused.text_at("error") == "pair_busy"
    expect refused.json_at("alternatives") == barred
    expect anns_options(ann, "a") == offer([8], [])

    expect book(ann, "ann", "a", 8).status() == 200
    expect anns_options(ann, "b") == offer([1], [])
    expect book(ann, "ann", "b", 1).status() == 200
  })
}

test "a pair is told of a booking that's too early, along a whole chain" with scenarios {
  with_course(term_of(mondays(7), a_b_c), ["ann"], instructor => {
    ann = log_in("ann")
    expect book(ann, "ann", "c", 15).status() == 200
    break_bench(instructor, "c", 15, 15)
    break_bench(instructor, "a", 1, 15)

    for experiment in ["a", "b"] { expect anns_options(ann, experiment) == offer([], ["c"]) }
    refused = book(ann, "ann", "a", 22)
    expect refused.status() == 409 and refused.text_at("error") == "out_of_order"
    expect refused.json_at("alternatives") == offer([], ["c"])

    expect ann.delete("/pairs/ann/bookings/c").status() == 204
    expect anns_options(ann, "a") == offer([22, 29], [])
  })
}

test "a pair is told of every booking that's in the way" with scenarios {
  experiments = `{"a": {}, "b": {"after": ["a"]}, "c": {"after": ["a"]}}`
  with_course(term_of(mondays(6), experiments), ["ann"], instructor => {
    ann = log_in("ann")
    expect book(ann, "ann", "c", 15).status() == 200
    expect book(ann, "ann", "b", 8).status() == 200
    break_bench(instructor, "b", 8, 8)
    break_bench(instructor, "c", 15, 15)
    break_bench(instructor, "a", 1, 15)

    expect anns_options(ann, "a") == offer([], ["b", "c"])
    expect ann.delete("/pairs/ann/bookings/b").status() == 204
    expect anns_options(ann, "a") == offer([], ["c"])
    expect ann.delete("/pairs/ann/bookings/c").status() == 204
    expect anns_options(ann, "a") == offer([22], [])
  })
}

test "a pair is told of a prerequisite's booking that's in the way" with scenarios {
  with_course(term_of(mondays(3), a_then_b), ["ann"], instructor => {
    ann = log_in("ann")
    expect book(ann, "ann", "a", 8).status() == 200
    break_bench(instructor, "a", 8, 15)
    break_bench(instructor, "b", 15, 15)

    expect anns_options(ann, "b") == offer([], ["a"])
    expect book(ann, "ann", "a", 1).status() == 200
    expect anns_options(ann, "b") == offer([8], [])
  })
}

test "a suspended booking that isn't in the way isn't named" with scenarios {
  with_course(term_of(mondays(3), any_order), ["ann"], instructor => {
    ann = log_in("ann")
    expect book(ann, "ann", "a", 1).status() == 200
    expect book(ann, "ann", "b", 8).status() == 200
    break_bench(instructor, "a", 1, 1)
    expect anns_options(ann, "b") == offer([8, 15], [])
  })
}

test "a stranded pair has no fallback for a booking to be in the way of" with scenarios {
  with_course(term_of(mondays(2), any_order), ["ann"], instructor => {
    ann = log_in("ann")
    expect book(ann, "ann", "a", 1).status() == 200
    break_bench(instructor, "a", 1, 8)
    expect anns_options(ann, "b") == `{"safe_dates":[],"already_stranded":1,"move_first":[]}`
  })
}

test "a booking is in the way until midnight, and can be cancelled until then" with scenarios {
  with_course(short_term, ["ann", "bo"], instructor => {
    expect instructor.delete("/pairs/bo").status() == 200
    expect instructor.put("/term", short_term.replace("03-02", "03-22")).status() == 200
    expect book(log_in("ann"), "ann", "michelson", 8).status() == 200
    outage = `{"outages": [{"from": "2027-03-01", "through": "2027-03-08"}]}`
    for bench in ["michelson", "lenses"] {
      expect instructor.put("/benches/{bench}", outage).json_at("stranded") == `{}`
    }

    wait(24h * 7 + 14h)
    ann = log_in("ann")
    expect ann.get("/pairs/ann/options/lenses").json_at("move_first") == `["michelson"]`
    if each(true, false) {
      expect ann.delete("/pairs/ann/bookings/michelson").status() == 204
    } else {
      wait(1h)
    }

    expect ann.get("/pairs/ann/options/lenses").json_at("move_first") == `[]`
    expect book(ann, "ann", "lenses", 15).status() == 200
  })
}

test "a pair is told what's in its way while another is stranded, unless it's done" with scenarios {
  with_course(term_of(mondays(2), any_order), ["ann"], instructor => {
    ann = log_in("ann")
    expect book(ann, "ann", "a", 1).status() == 200
    break_bench(instructor, "a", 1, 1)
    expect enrol(instructor, "bo", ["tuesday"]).status() == 201
    expect book(ann, "ann", "b", 15).json_at("alternatives")
      == `{"safe_dates":[],"already_stranded":1,"move_first":["a"]}`

    expect instructor.put("/pairs/ann/done/b", "").status() == 200
    expect anns_options(ann, "b") == `{"safe_dates":[],"already_stranded":1,"move_first":[]}`
  })
}
