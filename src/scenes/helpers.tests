// Helpers for scenes, which run the real server on a simulated network, disk and clock. Each scene
// begins on the morning of Monday 2027-03-01, and a bare day number is always a day of that March.
import json
import time { Date }
import server/scenarios { Reply, TestClient, anonymous, as_user, start }
import /src/course { Outage }
import /src/large_samples { day_of }
import /src/main
import /src/samples { march }

// Terms

// Three Mondays and two Tuesdays. Two Monday pairs only just fit.
pub const short_term = `
  {
    "afternoons": ["2027-03-01", "2027-03-02", "2027-03-08", "2027-03-09", "2027-03-15"],
    "experiments": {"lenses": {}, "michelson": {"after": ["lenses"]}}
  }
  `

pub const just_a = `{"a": {}}`
pub const any_order = `{"a": {}, "b": {}}`
pub const a_then_b = `{"a": {}, "b": {"after": ["a"]}}`
pub const a_b_c = `{"a": {}, "b": {"after": ["a"]}, "c": {"after": ["b"]}}`

pub fn mondays(count: Size) -> List<Date> { List.filled_by(count, at => day_of(1 + at, :monday)) }

pub fn dates_from_april(count: Size) -> List<Date> {
  List.filled_by(count, at => march(31).plus_days(1 + at) else panic("that's within a year"))
}

// The body of `PUT /term`.
pub fn term_of(afternoons: [Date], experiments: Str) -> Text {
  `{"afternoons": ` + json.encode(afternoons) + `, "experiments": ` + experiments + "}"
}

// Setting a scene

const environment: List<Text> = ["INSTRUCTOR_NAME=fresnel", "INSTRUCTOR_PASSWORD=fresnel password"]

pub fn with_server(scene: fn()) { scenarios.run(main.main, settings: environment, scene) }

// Sets the term, enrols these pairs on Mondays, and passes the instructor to `scene`.
pub fn with_course(term: Str, pairs: [Str], scene: fn(TestClient)) {
  with_server(() => {
    instructor = log_in("fresnel")
    expect instructor.put("/term", term).status() == 200
    for name in pairs { expect enrol(instructor, name, ["monday"]).status() == 201 }
    scene(instructor)
  })
}

// Starts the server again with these settings for the instructor. An empty name is as if unset.
pub fn restart_as(name: Str, password: Str) {
  start(["INSTRUCTOR_NAME={name}", "INSTRUCTOR_PASSWORD={password}"])
}

// Requests

pub fn log_in(name: Str) -> TestClient {
  as_user(name)
    .with_login(anonymous().post("/login", "name={name}&password={name}+password", :form))
}

pub fn try_login(name: Str, password: Str) -> Reply {
  anonymous().post("/login", json.object().put("name", name).put("password", password).finish())
}

pub fn enrol(instructor: TestClient, name: Str, weekdays: [Str]) -> Reply {
  enrolment = json.object().put("weekdays", weekdays)
  pair = json.object().put("name", name).put("password", "{name} password")
  instructor.post("/pairs", pair.object("enrolment", enrolment).finish())
}

pub fn book(client: TestClient, pair: Str, experiment: Str, day: Int) -> Reply {
  client.put("/pairs/{pair}/bookings/{experiment}", json.object().put("date", march(day)).finish())
}

pub fn book_the_rest(client: TestClient, pair: Str) -> Reply {
  client.post("/pairs/{pair}/bookings", "")
}

pub fn break_bench(instructor: TestClient, bench: Str, first_day: Int, last_day: Int) {
  outages = [Outage { from: march(first_day), through: march(last_day) }]
  body = json.object().put("outages", outages).finish()
  expect instructor.put("/benches/{bench}", body).status() == 200
}

// The bodies of a rescue that just opens these dates, and one that just adds them for a pair.
pub fn opening(dates: [Date]) -> Text { json.object().put("open", dates).finish() }

pub fn extra_for(pair: Str, dates: [Date]) -> Text {
  json.object().object("extra", json.object().put(pair, dates)).finish()
}

// Replies

// All that the instructor can see of the course.
pub fn everything(instructor: TestClient) -> List<Text> {
  ["/term", "/benches", "/timetable"].map(path => instructor.get(path).body)
}

// A booking, as a pair's record shows it.
pub fn booking_on(day: Int, status: Str = "confirmed") -> Text {
  json.object().put("date", march(day)).put("status", status).finish()
}

// An experiment's options, when nobody is stranded.
pub fn offer(safe_days: [Int], move_first: [Str]) -> Text {
  json.object()
    .put("safe_dates", safe_days.map(march))
    .put("already_stranded", 0)
    .put("move_first", move_first)
    .finish()
}
