// Courses of a hundred pairs, where the search has real work to do.
import json
import time { Date }
import server/scenarios { Reply, TestClient, kill, start, wait }
import /src/course { Outage, Sessions, Weekday }
import /src/large_samples {
  day_of, large_term, long_course, pair_name, weekday_of, weekly_term, working_dates,
}
import ./helpers {
  book_the_rest, enrol, just_a, log_in, restart_as, term_of, try_login, with_course, with_server,
}

fn enrol_the_hundred(instructor: TestClient) {
  for number in 0..100 {
    expect enrol(instructor, pair_name(number), [weekday_of(number).name]).status() == 201
  }
}

// Passes the instructor to `scene`.
fn with_large_course(scene: fn(TestClient)) {
  with_course(json.encode(large_term()), [], instructor => {
    enrol_the_hundred(instructor)
    scene(instructor)
  })
}

fn check_nobody_is_stranded(instructor: TestClient, reply: Reply) {
  expect instructor.get("/timetable").json_at("stranded") == `{}`
  expect reply.json_at("stranded") == `{}`
}

test "the largest course still offers every safe date after two quiet weeks" with scenarios {
  set_time_limit(5m)
  course = long_course(100)
  with_course(json.encode(course.term), [], instructor => {
    for name, _ in course.pairs {
      expect enrol(instructor, name, Weekday.all.map(day => day.name)).status() == 201
    }

    // Any afternoon that's left will do, once there have been enough for the 16 basic experiments.
    wait(24h * 14)
    options = log_in("p00").get("/pairs/p00/options/more-0")
    expect options.int_at("already_stranded") == 0
    expect options.int_at("safe_dates.size") == 256 - 14 - 16
  })
}

test "a new term's reply names nobody who has a fallback" with scenarios {
  set_time_limit(5m)
  with_server(() => {
    instructor = log_in("fresnel")
    enrol_the_hundred(instructor)
    term = weekly_term(1, 22, 8, [(4, [0]), (6, [0, 2])])
    check_nobody_is_stranded(instructor, instructor.put("/term", json.encode(term)))
  })
}

test "a broken bench's reply names nobody who has a fallback" with scenarios {
  set_time_limit(5m)
  with_large_course(instructor => {
    for week in 1..=4 {
      outages = [Outage { from: day_of(1, :monday), through: day_of(week, :friday) }]
      reply = instructor.put("/benches/e0", json.object().put("outages", outages).finish())
      check_nobody_is_stranded(instructor, reply)
    }
  })
}

test "a term with six weeks to spare strands nobody, and offers a fallback date" with scenarios {
  set_time_limit(5m)
  with_large_course(instructor => {
    shortened = json.encode(large_term(first_week: 2))
    check_nobody_is_stranded(instructor, instructor.put("/term", shortened))

    pair = log_in("p00")
    fallback = pair.get("/pairs/p00").json_at("fallback.e0")
    expect pair.get("/pairs/p00/options/e0").json_at("safe_dates").contains(fallback)
  })
}

test "a term with four weeks to spare strands nobody, and a fallback can be booked" with scenarios {
  set_time_limit(5m)
  with_large_course(instructor => {
    shortened = json.encode(large_term(first_week: 4))
    check_nobody_is_stranded(instructor, instructor.put("/term", shortened))

    kill()
    start([])
    expect instructor.get("/timetable").json_at("stranded") == `{}`
    expect instructor.post("/rescue", `{}`).status() == 200
    expect json.decode<Sessions>(book_the_rest(log_in("p00"), "p00").json_at("booked")).size == 24
  })
}

test "a pair with Tuesdays to itself isn't stranded by overfull Mondays" with scenarios {
  set_time_limit(5m)
  var term = weekly_term(1, 32, 32, List.filled_by(16, at => (at + 1, [0])))
  term.afternoons.retain(date => date.weekday() <= Weekday.tuesday.number)
  with_course(json.encode(term), [], instructor => {
    for number in 0..99 {
      expect enrol(instructor, pair_name(number), ["monday"]).status() == 201
    }

    tue = `
      {
        "name": "tue", "password": "tue password",
        "enrolment": {"weekdays": ["tuesday"], "required": ["e0"]}
      }
      `
    stranded = instructor.post("/pairs", tue).json_at("stranded")
    expect not stranded.contains(`"tue"`)
    timetable = instructor.get("/timetable")
    expect timetable.json_at("stranded") == stranded
    expect json.decode<Date>(timetable.json_at("pairs.tue.fallback.e0")).weekday()
      == Weekday.tuesday.number
  })
}

test "a course takes a hundred pairs, and keeps them as instructors come and go" with scenarios {
  set_time_limit(5m)
  with_course(term_of(working_dates(1, 20), just_a), [], fresnel => {
    enrol_the_hundred(fresnel)
    refused = enrol(fresnel, "ann", ["monday"])
    expect refused.status() == 409 and refused.text_at("error") == "too_many_pairs"
    expect try_login("ann", "ann password").status() == 401

    expect fresnel.delete("/pairs/p00").status() == 200
    enrolled = enrol(fresnel, "ann", ["monday"])
    expect enrolled.status() == 201
    check_nobody_is_stranded(fresnel, enrolled)
    ann = log_in("ann")

    restart_as("young", "young password")
    young = log_in("young")
    restart_as("airy", "airy password")
    for earlier in [fresnel, young] { expect earlier.get("/timetable").status() == 401 }
    pairs = log_in("airy").get("/timetable").json_at("pairs")
    expect json.decode<Map<Text, json.RawJson>>(pairs).size == 100
    expect ann.get("/pairs/ann").status() == 200
  })
}
