// Setting the term, and its benches' outages.
import json
import server/scenarios { anonymous, kill, start }
import /src/course { Outage }
import /src/large_samples { bench_name }
import ./helpers {
  a_then_b, any_order, book, break_bench, dates_from_april, everything, log_in, mondays, offer,
  short_term, term_of, with_course, with_server,
}

fn experiments_of(count: Size) -> Text {
  var experiments = json.object()
  for number in 0..count {
    experiments = experiments.object(bench_name(number), json.object())
  }

  experiments.finish()
}

fn outages_of(count: Size) -> Text {
  outages = dates_from_april(count).map(date => Outage { from: date, through: date })
  json.object().put("outages", outages).finish()
}

test "the term outlasts a crash" with scenarios {
  with_server(() => {
    instructor = log_in("fresnel")
    expect anonymous().put("/term", short_term).status() == 401
    expect instructor.put("/term", short_term).status() == 200

    kill()
    start([])
    term = instructor.get("/term")
    expect term.int_at("afternoons.size") == 5
    expect term.text_at("experiments.michelson.after.0") == "lenses"
  })
}

test "a term that makes no sense is refused" with scenarios {
  with_server(() => {
    instructor = log_in("fresnel")
    for (fields, code) in [
      (`"experiments": {}, "time_zone": "Mars/Olympus"`, "unknown_time_zone"),
      (`"experiments": {"a": {"after": ["b"]}}`, "unknown_prerequisite"),
      (`"experiments": {"a": {"after": ["a"]}}`, "circular_prerequisites"),
      (`"experiments": {"a": {"after": ["b"]}, "b": {"after": ["a"]}}`, "circular_prerequisites"),
    ] {
      reply = instructor.put("/term", `{"afternoons": [], ` + fields + "}")
      expect reply.status() == 400 and reply.text_at("error") == code
    }
  })
}

test "a term has up to 256 afternoons and 32 experiments, and a bench 32 outages" with scenarios {
  with_course(term_of(mondays(3), a_then_b), ["ann"], instructor => {
    before = everything(instructor)
    expect instructor.put("/term", term_of(dates_from_april(257), a_then_b)).status() == 400
    expect instructor.put("/term", term_of(mondays(3), experiments_of(33))).status() == 400
    expect instructor.put("/benches/a", outages_of(33)).status() == 400
    expect everything(instructor) == before

    expect instructor.put("/benches/a", outages_of(32)).status() == 200
    longest = term_of(dates_from_april(256), experiments_of(32))
    expect instructor.put("/term", longest).status() == 200
  })
}

test "a change of term or enrolment can suspend a booking, but can't drop it" with scenarios {
  with_course(short_term, ["ann", "bo"], instructor => {
    ann = log_in("ann")
    expect book(ann, "ann", "lenses", 8).status() == 200
    emptied = instructor.put("/term", `{"afternoons": [], "experiments": {}}`)
    expect emptied.text_at("error") == "booking_not_needed" and emptied.text_at("pair") == "ann"

    expect instructor.put("/pairs/ann/enrolment", `{"weekdays": ["tuesday"]}`).status() == 200
    record = ann.get("/pairs/ann")
    expect record.json_at("bookings.lenses") == `{"date":"2027-03-08","status":"not_attending"}`
    expect record.text_at("fallback.lenses") == "2027-03-02"

    expect instructor.put("/term", short_term.replace("03-08", "03-22")).status() == 200
    expect ann.get("/pairs/ann").text_at("bookings.lenses.status") == "laboratory_closed"
  })
}

test "an outage needs a real bench, and dates in order" with scenarios {
  with_course(short_term, ["ann", "bo"], instructor => {
    backward = `{"outages": [{"from": "2027-03-08", "through": "2027-03-01"}]}`
    expect instructor.put("/benches/lenses", backward).status() == 400
    expect instructor.put("/benches/prisms", `{"outages": []}`).status() == 404
  })
}

test "a bench's outages come back with its experiment" with scenarios {
  with_course(term_of(mondays(3), any_order), ["ann"], instructor => {
    break_bench(instructor, "a", 1, 8)
    expect instructor.put("/term", term_of(mondays(3), `{"b": {}}`)).status() == 200
    expect instructor.get("/benches").body == `{"b":{"outages":[]}}`
    expect instructor.put("/benches/a", `{"outages": []}`).status() == 404

    kill()
    start([])
    expect instructor.put("/term", term_of(mondays(3), any_order)).status() == 200
    expect instructor.get("/benches").json_at("a.outages")
      == `[{"from":"2027-03-01","through":"2027-03-08"}]`
    refused = book(log_in("ann"), "ann", "a", 1)
    expect refused.status() == 409 and refused.text_at("error") == "bench_broken"
    expect refused.json_at("alternatives") == offer([15], [])
  })
}
