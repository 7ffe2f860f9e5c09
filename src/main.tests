// Scenes that take in the whole server. Those on one subject are in scenes/, as are the helpers.
import json
import server/access_test { Customer }
import server/request_search
import server/scenarios { anonymous, wait }
import ./samples { march }
import ./scenes/helpers {
  book, everything, extra_for, log_in, short_term, with_course, with_server,
}

// This uses every field, so that the tests below try them all.
const full_term = `
  {
    "time_zone": "Europe/London",
    "starts_at": "13:30:00",
    "afternoons": ["2027-03-01", "2027-03-02", "2027-03-08", "2027-03-09", "2027-03-15"],
    "experiments": {"michelson": {"after": ["lenses", "prisms"]}, "lenses": {}, "prisms": {}}
  }
  `

// The last two tests find the routes by themselves, and copy these requests.
fn set_up_pair(name: Str) -> Customer {
  instructor = log_in("fresnel")
  _ = instructor.put("/term", full_term)
  enrolment =
    json.object().put("weekdays", ["monday", "tuesday"]).put("required", ["lenses", "prisms"])
  new_pair = json.object().put("name", name).put("password", "{name} password")
  _ = instructor.post("/pairs", new_pair.object("enrolment", enrolment).finish())
  _ = instructor.put("/pairs/{name}/enrolment", enrolment.finish())
  _ = instructor.put("/benches/lenses", `{"outages": [{"from": "2027-03-09"}]}`)
  _ = instructor.put("/pairs/{name}/done/lenses", "")
  _ = instructor.delete("/pairs/{name}/done/lenses")

  pair = log_in(name)
  date = pair.get("/pairs/{name}/options/lenses").text_at("safe_dates.0")
  _ = pair.put("/pairs/{name}/bookings/lenses", json.object().put("date", date).finish())
  _ = pair.get("/pairs/{name}")
  _ = instructor.post("/rescue", extra_for(name, [march(16)]))
  Customer {
    people: [pair],
    staff: [instructor],
    staff_only: [
      "PUT /term",
      "PUT /benches/*",
      "GET /timetable",
      "POST /pairs",
      "DELETE /pairs/:pair",
      "/pairs/:pair/enrolment",
      "/pairs/:pair/password",
      "/pairs/:pair/done/*",
      "POST /rescue",
      "POST /rescue/plan",
    ],
  }
}

test "a new course is empty" with scenarios {
  with_server(() => {
    expect anonymous().get("/healthz").status() == 200 and anonymous().get("/term").status() == 401
    expect everything(log_in("fresnel")) == [
      `{"time_zone":"UTC","starts_at":"14:00:00","afternoons":[],"experiments":{}}`,
      `{}`,
      `{"stranded":{},"pairs":{}}`,
    ]
  })
}

test "two pairs book, attend and finish the course" with scenarios {
  with_course(short_term, ["ann", "bo"], _ => {
    weeks: List<List<(Str, Str)>> = [
      [("ann", "lenses")],
      [("ann", "michelson"), ("bo", "lenses")],
      [("bo", "michelson")],
    ]

    for week, sessions in weeks {
      for (name, experiment) in sessions {
        expect book(log_in(name), name, experiment, 1 + 7 * week).status() == 200
      }

      wait(8h)
      instructor = log_in("fresnel")
      for (name, experiment) in sessions {
        expect instructor.put("/pairs/{name}/done/{experiment}", "").json_at("stranded") == `{}`
      }

      wait(24h * 7 - 8h)
    }

    timetable = log_in("fresnel").get("/timetable")
    expect timetable.json_at("stranded") == `{}` and timetable.json_at("pairs.bo.fallback") == `{}`
    expect timetable.json_at("pairs.bo.done") == `["lenses","michelson"]`
  })
}

test "each route keeps pairs apart" with scenarios {
  set_time_limit(5m)

  // A date belongs to nobody, though the test first sees it in one pair's options.
  access_test.run(with_server, set_up_pair, [
    :shared_input("PUT /pairs/:pair/bookings/:experiment", "date"),
    :shared("GET /term"),
    :shared("GET /benches"),
  ])
}

test "no sequence of requests breaks a rule" (seed: request_search.Seed) with scenarios {
  set_time_limit(5m)
  request_search.run(with_server, seed, set_up_pair)
}
