// Runs the built server on the largest course that it allows, and on one that its search can't
// decide. Prints how long the slower requests take, which is several times longer
// without --thorough, since the server then isn't optimized.
import exec
import json
import settings
import time { Date }
import web

const password = "a long password"
const pair_count = 100
const experiment_count = 32
const afternoon_count = 256

// Starts the server, and waits until it says that it's ready.
fn start() -> exec.Child {
  program = settings.program("PROGRAM") else panic("PROGRAM isn't set")
  options = exec.Start {
    output: :pipe,
    error: :inherit,
    overrides: exec.any_environment(),
    settings: [
      exec.EnvVar { name: "INSTRUCTOR_NAME", value: "fresnel" },
      exec.EnvVar { name: "INSTRUCTOR_PASSWORD", value: password },
    ],
  }

  :started(server) = exec.start(program, options) else panic("the server didn't start")
  if Exec.stream(server, :output)?.next() is none { panic("the server didn't start") }
  server
}

fn call(client: web.Client, method: Str, path: Url, body: Str, status: Int = 200) -> json.Doc {
  began = Clock.monotonic()
  request = web.Request {
    method,
    body: if body == "" { :empty } else { :bytes("application/json", body) },
  }

  :response(response) = client.send(path, request) else panic("the server didn't answer")
  if response.status != status { panic("{method} {Str(path)} got {response.status}") }

  took = Clock.monotonic() - began
  if took > 200ms { Console.print("{method} {Str(path)} took {took}") }
  if status == 204 { json.parse("null") } else { json.parse(response.body) }
}

fn log_in(name: Str) -> web.Client {
  url = settings.url("URL") else panic("URL isn't set")
  var client = web.Client { site: web.site(url), timeout: 60s }
  login = json.object().put("name", name).put("password", password).finish()
  token = call(client, "POST", "/login", login).at("token").text()
  client.auth = web.bearer_from_secret(copy token, url)
  client
}

fn long_name(number: Int) -> Text { number.zero_pad(40) }

fn afternoon(number: Int) -> Date {
  time.date(Clock.now()).plus_days(2 + number) else panic("that's within a year")
}

fn term(afternoons: Int, prerequisites: fn(Int) -> List<Text>) -> Text {
  var experiments = json.object()
  for number in 0..experiment_count {
    experiment = json.object().put("after", prerequisites(number))
    experiments = experiments.object(long_name(number), experiment)
  }

  dates = List.filled_by(afternoons, afternoon)
  json.object().put("afternoons", dates).object("experiments", experiments).finish()
}

// A pair needs every afternoon, and only 16 experiments can be done on the first. The search can't
// see that a 17th pair won't fit, so it spends all of its effort.
fn crowded_term() -> Text {
  term(experiment_count, number => if number < 16 { [] } else { [long_name(number - 16)] })
}

// Each experiment follows all of those before it.
fn longest_term() -> Text {
  term(afternoon_count, number => List.filled_by(number, long_name))
}

fn check_stranded(reply: json.Doc, expected: Int) {
  stranded = reply.at("stranded").entries().count()
  if stranded != expected { panic("{stranded} pairs are stranded, and not {expected}") }
}

fn enrol_everyone(instructor: web.Client) {
  dates = List.filled_by(afternoon_count, afternoon)
  for number in 0..pair_count {
    enrolment = json.object().put("weekdays", List<Text>()).put("extra", dates)
    pair = json.object().put("name", long_name(number)).put("password", password)
    check_stranded(
      call(instructor, "POST", "/pairs", pair.object("enrolment", enrolment).finish(), 201),
      0,
    )
  }
}

// A pair books every experiment but the first, and then no bench works until those sessions are
// over. So all of its bookings are in the way of the first experiment.
fn check_the_longest_move_first(instructor: web.Client, name: Text) {
  pair = log_in(name)
  booked = List.filled_by(experiment_count - 1, at => long_name(at + 1))
  for at, bench in booked {
    date = json.object().put("date", afternoon(at + 1)).finish()
    _ = call(pair, "PUT", "/pairs/{name}/bookings/{bench}", date)
  }

  outage = json.object().put("from", afternoon(0)).put("through", afternoon(booked.size)).finish()
  for number in reverse 0..experiment_count {
    path: Url = "/benches/{long_name(number)}"
    check_stranded(call(instructor, "PUT", path, `{"outages": [` + outage + "]}"), 0)
  }

  options = call(pair, "GET", "/pairs/{name}/options/{long_name(0)}", "")
  if options.at("move_first").decode<List<Text>>() != booked { panic("the list is wrong") }

  for bench in booked {
    _ = call(pair, "DELETE", "/pairs/{name}/bookings/{bench}", "", 204)
  }

  fallback = call(pair, "GET", "/pairs/{name}", "").at("fallback").at(long_name(0)).decode<Date>()
  date = json.object().put("date", fallback).finish()
  _ = call(pair, "PUT", "/pairs/{name}/bookings/{long_name(0)}", date)
}

// In the crowded term, it takes a long repair to find a pair's fallback, and most pairs have none.
fn check_a_refusal_of_the_rest(instructor: web.Client) {
  stranded =
    call(instructor, "GET", "/timetable", "").at("stranded").decode<Map<Text, json.RawJson>>()
  names = List.filled_by(pair_count, long_name)
  name = names.first_where(name => not stranded.has(name)) else panic("every pair is stranded")
  refusal = call(log_in(name), "POST", "/pairs/{name}/bookings", "", 409)
  if refusal.at("error").text() != "would_strand" { panic("the reason is wrong") }
}

// A pair with no bookings books every experiment in one request, and then cancels each.
fn check_the_longest_fallback(name: Text) {
  pair = log_in(name)
  fallback = call(pair, "GET", "/pairs/{name}", "").at("fallback").decode<Map<Text, Date>>()
  booked = call(pair, "POST", "/pairs/{name}/bookings", "").at("booked").decode<Map<Text, Date>>()
  if booked != fallback or booked.size != experiment_count { panic("that isn't the fallback") }

  for bench, _ in booked {
    _ = call(pair, "DELETE", "/pairs/{name}/bookings/{bench}", "", 204)
  }
}

// Most pairs are stranded, and attend only the few afternoons of the term. So the search for a plan
// uses all of its effort, and the plan has thousands of steps.
fn check_the_largest_rescue(instructor: web.Client) {
  (names, dates) =
    (List.filled_by(pair_count, long_name), List.filled_by(afternoon_count, afternoon))
  enrolment =
    json.object().put("weekdays", List<Text>()).put("extra", dates[..experiment_count]).finish()
  for name in names {
    _ = call(instructor, "PUT", "/pairs/{name}/enrolment", enrolment)
  }

  for bench in names[..experiment_count] {
    _ = call(instructor, "PUT", "/benches/{bench}", `{"outages": []}`)
  }

  check_stranded(call(instructor, "PUT", "/term", crowded_term()), pair_count - 16)

  _ = call(instructor, "POST", "/rescue/plan", `{"dates": []}`, 409)
  _ = call(instructor, "POST", "/rescue", `{}`, 409)
  plan = call(instructor, "POST", "/rescue/plan", json.object().put("dates", dates).finish())
  for name, benches in plan.at("cancel").decode<Map<Text, List<Text>>>() {
    for bench in benches {
      _ = call(instructor, "DELETE", "/pairs/{name}/bookings/{bench}", "", 204)
    }
  }

  check_stranded(call(instructor, "POST", "/rescue", plan.root().json()), 0)
  check_stranded(call(instructor, "GET", "/timetable", ""), 0)

  // No plan could be longer than this.
  longest = json.object()
    .put("open", dates)
    .put("extra", Map.of(names, name => (name, copy dates)))
    .put("cancel", Map.of(names, name => (name, copy names[..experiment_count])))
    .put("minimal", false)
  check_stranded(call(instructor, "POST", "/rescue", json.pretty(longest.finish())), 0)
}

fn main() {
  var server = start()
  instructor = log_in("fresnel")

  _ = call(instructor, "PUT", "/term", longest_term())
  enrol_everyone(instructor)

  (name, bench) = (long_name(pair_count - 1), long_name(experiment_count - 1))
  pair = log_in(name)
  booking: Url = "/pairs/{name}/bookings/{bench}"
  refusal = call(pair, "PUT", booking, json.object().put("date", afternoon(0)).finish(), 409)
  safe_dates = refusal.at("alternatives").at("safe_dates").decode<List<Date>>()
  if safe_dates != afternoon(experiment_count - 1).through(afternoon(afternoon_count - 1)) {
    panic("only {safe_dates.size} dates were offered")
  }

  _ = call(pair, "PUT", booking, json.object().put("date", safe_dates[0]).finish())

  // The last bench can now take just 60 pairs.
  outage = `{"outages": [{"from": "` + "{afternoon(experiment_count - 1 + 60)}" + `"}]}`
  check_stranded(call(instructor, "PUT", "/benches/{bench}", outage), pair_count - 60)

  _ = exec.stop(server, :kill, 0s)
  server = start()
  check_stranded(call(instructor, "GET", "/timetable", ""), pair_count - 60)
  record = call(pair, "GET", "/pairs/{name}", "")
  if record.at("bookings").at(bench).at("date").decode<Date>() != safe_dates[0] {
    panic("the booking is lost")
  }

  check_stranded(call(instructor, "PUT", "/benches/{bench}", `{"outages": []}`), 0)

  check_stranded(call(instructor, "PUT", "/term", crowded_term()), pair_count - 16)
  check_a_refusal_of_the_rest(instructor)

  check_stranded(call(instructor, "PUT", "/term", longest_term()), 0)
  check_the_longest_fallback(long_name(0))
  check_the_longest_move_first(instructor, name)
  check_the_largest_rescue(instructor)

  if exec.stop(server, :term, 10s) is not :exited(0) { panic("the server didn't stop cleanly") }
}
