// Plays a randomly drawn term through the server's routes, and compares every reply with the model.
import json { Json }
import random
import time { Date, TimeOfDay }
import server/scenarios { Reply, TestClient, move_clock, wait }
import ./choices { Choice }
import ./course { Course, Enrolment, Outage, Outages, Pair, Sessions, Weekday }
import ./draws { dates, one_of, zones }
import ./model { benches, pair_names }
import ./repair { Stranding }
import ./rescue_model { Emergency }
import ./rescue_plan { Plan }
import ./samples { march }
import ./scenes/helpers { log_in }
import ./term { Experiment, Name, Now, Term }
import ./timetable { Timetable }

type Play {
  rng: random.Rng,
  instructor: TestClient,
  clients: Map<Name, TestClient> = Map(),
  course: Course = Course { term: Term { afternoons: Set(), experiments: Map() } },
  shown: Timetable = Map(),  // what the pairs were last shown
  held: Timetable = Map(),   // what they were shown after the last change
  seen: List<Text> = [],
}

// Starts with a drawn term, and no pairs.
fn Play.new(seed: u64) -> Play {
  var run = Play { rng: random.new(seed), instructor: log_in("fresnel") }
  run.set_term(draws.term(edit run.rng))
  run
}

fn some_pairs(edit rng: random.Rng) -> List<Name> { copy pair_names.first_items(rng.between(1, 3)) }

fn Play.enrol_drawn(edit self, names: [Name]) {
  for name in names { @enrol(name, draws.enrolment(edit @rng)) }
}

fn Play.enrol_daily(edit self, names: [Name]) {
  for name in names { @enrol(name, Enrolment { weekdays: Set.of(Weekday.all) }) }
}

// Returns a word for each thing that happened, so that a test can see what was tried.
pub fn play(seed: u64) -> List<Text> {
  var run = Play(seed)
  run.enrol_drawn(pair_names)
  for _ in 0..30 { run.take_a_step() }
  run.seen
}

// Here the pairs all want the same afternoons, and a day goes by between changes. So a change often
// decides who is crowded out, just after the plans have been remade.
pub fn play_against_the_clock(seed: u64) {
  var run = Play(seed)
  run.enrol_daily(pair_names)
  for _ in 0..7 {
    run.pass_time(24h)
    if run.rng.choice(run.course.term.experiments.keys()) is some(bench) and run.rng.chance(0.5) {
      run.set_outages(bench, draws.outages(edit run.rng))
    } else {
      run.take_a_step()
    }
  }
}

// Here bookings are suspended on purpose, since that's how one gets in the way of a fallback.
pub fn play_with_suspensions(seed: u64) -> List<Text> {
  var run = Play(seed)
  run.enrol_daily(some_pairs(edit run.rng))
  for _ in 0..3 {
    pair = run.rng.choice(run.course.pairs.keys()) else break
    experiments = run.course.term.experiments.keys()
    for experiment in experiments {
      if run.rng.chance(0.7) { run.book(pair, experiment) }
    }

    for experiment in experiments {
      if run.rng.chance(0.7) { run.suspend(pair, experiment) }
    }

    if run.rng.chance(0.3) { run.pass_time(one_of(edit run.rng, [6h, 24h])) }
    for experiment in experiments { _ = run.compare_options(pair, experiment) }
    for experiment in experiments { run.book_the_fallback(pair, experiment) }
    run.take_a_step()
  }

  run.seen
}

// Here pairs have few afternoons, and the instructor asks for a plan whenever some are stranded.
pub fn play_with_rescues(seed: u64) -> List<Text> {
  var run = Play(seed)
  run.enrol_drawn(some_pairs(edit run.rng))
  for _ in 0..3 {
    pair = run.rng.choice(run.course.pairs.keys()) else break
    experiments = run.course.term.experiments.keys()
    for experiment in experiments { run.book(pair, experiment) }
    for experiment in experiments {
      if run.rng.chance(0.5) { run.suspend(pair, experiment) }
    }

    run.pass_time(one_of(edit run.rng, [0h, 6h, 24h]))
    run.rescue()
  }

  run.seen
}

// Here pairs book some sessions, lose some of those, and then ask for the rest of their fallback.
pub fn play_with_fallbacks(seed: u64) -> List<Text> {
  var run = Play(seed)
  run.enrol_drawn(some_pairs(edit run.rng))
  for _ in 0..4 {
    pair = run.rng.choice(run.course.pairs.keys()) else break
    for experiment in run.course.term.experiments.keys() {
      if run.rng.chance(0.4) { run.book(pair, experiment) }
      if run.rng.chance(0.6) { run.suspend(pair, experiment) }
    }

    run.pass_time(one_of(edit run.rng, [0h, 6h, 24h]))
    run.book_the_rest(pair)
    run.take_a_step()
  }

  run.seen
}

// Here pairs miss sessions and book their prerequisites again. The clock is then set back, which
// leaves those bookings out of order.
pub fn play_with_the_clock_set_back(seed: u64) -> List<Text> {
  var run = Play(seed)
  for name in pair_names.first_items(2) {
    run.enrol_daily([name])
    if run.rng.chance(0.8) { run.book_the_rest(name) }
  }

  run.pass_time(24h * 4)
  for name in run.course.pairs.keys() {
    for experiment in run.course.term.experiments.keys() {
      if run.rng.chance(0.5) { run.book(name, experiment) }
    }
  }

  move_clock(-24h * 4)
  run.compare_timetable()
  for _ in 0..8 {
    if run.rng.chance(0.3) { run.set_term(draws.term(edit run.rng)) } else { run.take_a_step() }
  }

  run.seen
}

fn Play.book_the_rest(edit self, pair: Name) {
  (before, shown) = (@instructor.get("/timetable").body, copy @shown)
  rest = shown.get(pair).map(fallback => model.rest_of(@course, pair, fallback))
  objections: List<Text> = match rest {
    some(sessions) => model.objections_to_all(@course, @now(), pair, sessions)
    none => ["stranded"]
  }

  reply = @clients[pair].post("/pairs/{pair}/bookings", "")
  if rest is some(sessions) and objections.is_empty() {
    expect reply.status() == 200 and json.decode<Sessions>(reply.json_at("booked")) == sessions
    @seen.push("the rest: booked {sessions.size}")
    for experiment, date in sessions { @course.pairs[pair].bookings[experiment] = date }
    if not sessions.is_empty() {
      @compare_after_change()
      expect @shown == shown
      return
    }
  } else {
    expect reply.status() == 409 and objections.has(reply.text_at("error"))
    @seen.push("the rest: {reply.text_at("error")}")
  }

  expect @instructor.get("/timetable").body == before
}

// Asks for a plan, has its bookings cancelled in any order, and sends it as it came.
fn Play.rescue(edit self) {
  now = @now()
  var offered = dates.filter(date => now.is_before(date))
  @rng.shuffle(edit offered)
  offered.truncate(2)

  stranded = model.strandings(@course, now, @held).keys()
  emergency = Emergency { course: @course, now, stranded, offered }
  before = @instructor.get("/timetable").body
  reply = @instructor.post("/rescue/plan", json.object().put("dates", offered).finish())
  expect @instructor.get("/timetable").body == before
  if not emergency.has_plan() {
    expect reply.status() == 409 and reply.text_at("error") == "no_plan"
    return @seen.push("rescue: no plan")
  }

  plan = json.decode<Plan>(reply.body)
  emergency.check(plan)
  var steps = rescue_model.steps_of(plan)
  @rng.shuffle(edit steps)
  for step in steps {
    :cancel(pair, experiment) = step else continue
    refused = @instructor.post("/rescue", reply.body)
    expect refused.status() == 409 and refused.text_at("error") == "would_strand"
    widened = rescue_model.after(@course, steps.filter(other => other is not :cancel(_, _)))
    expect strandings_in(refused) == model.strandings(widened, now, @shown)

    client = if @rng.chance(0.5) { @clients[pair] } else { @instructor }
    expect client.delete("/pairs/{pair}/bookings/{experiment}").status() == 204
    @course.pairs[pair].bookings.swap_remove(experiment)
    @compare_after_change()
    @seen.push("rescue: cancellation")
  }

  expect @instructor.post("/rescue", reply.body).body == `{"stranded":{}}`
  @course = rescue_model.after(@course, steps)
  expect json.decode<Term>(@instructor.get("/term").body) == @course.term
  @compare_after_change()
  expect @shown.size == @course.pairs.size
  if not plan.open.is_empty() { @seen.push("rescue: open") }
  if not plan.extra.is_empty() { @seen.push("rescue: extra") }
}

fn Play.pass_time(edit self, duration: Duration) {
  wait(duration)
  @compare_timetable()
}

fn Play.take_a_step(edit self) {
  (pair, experiment) = (one_of(edit @rng, pair_names), one_of(edit @rng, benches))
  if not @course.pairs.has(pair) { return @enrol_drawn([pair]) }
  if not @course.term.experiments.has(experiment) { return @set_term(draws.term(edit @rng)) }

  match @rng.below(24) {
    0..=9 => @book(pair, experiment)
    10..=11 => @cancel(pair, @rng.choice(@course.pairs[pair].bookings.keys()) else experiment)
    12..=14 => @set_outages(experiment, draws.outages(edit @rng))
    15..=16 => @toggle_sign_off(pair, experiment)
    17..=18 => @set_enrolment(pair, draws.enrolment(edit @rng))
    19 => @set_term(draws.term(edit @rng))
    20 => @withdraw(pair)
    else => @pass_time(12h)
  }
}

fn now_in(term: Term) -> Now {
  (_, hours_ahead) = zones.first_where(zone => zone.0 == term.time_zone) else panic("it was drawn")
  local = Clock.now() + 1h * hours_ahead
  today = time.date(local)
  Now { today, has_started: local >= today.at(term.starts_at) }
}

fn Play.now(self) -> Now { now_in(@course.term) }

data ShownOptions is Json { safe_dates: List<Date>, already_stranded: Int, move_first: List<Name> }

// Compares the options that the pair and the instructor are shown with the model.
fn Play.compare_options(self, pair: Name, experiment: Name) -> ShownOptions {
  now = @now()
  options = ShownOptions {
    safe_dates: dates.filter(date => {
      model.objections(@course, now, Choice { pair, experiment, date }).is_empty()
    }),
    already_stranded: model.strandings(@course, now, @held).size,
    move_first: match @shown.get(pair)?.get(experiment) {
      some(date) => model.bookings_in_the_way(@course, now, Choice { pair, experiment, date })
      none => []
    },
  }

  path = "/pairs/{pair}/options/{experiment}"
  expect @clients[pair].get(path).body == json.encode(options)
  expect @instructor.get(path).body == json.encode(options)
  options
}

fn Play.choose(self, pair: Name, experiment: Name, date: Date) -> Reply {
  body = json.object().put("date", date).finish()
  @clients[pair].put("/pairs/{pair}/bookings/{experiment}", body)
}

// Does as a pair would, going by the replies alone: cancels what it's told is in the way, and books
// the session in its fallback. That has to work, and no cancellation may be needless.
fn Play.book_the_fallback(edit self, pair: Name, experiment: Name) {
  date = @shown.get(pair)?.get(experiment) else return
  options = json.decode<ShownOptions>(@clients[pair].get("/pairs/{pair}/options/{experiment}").body)
  if options.already_stranded > 0 or not @now().is_before(date) { return }
  expect options.safe_dates.has(date) == options.move_first.is_empty()
  if options.move_first.is_empty() { return }

  var in_the_way = options.move_first
  @rng.shuffle(edit in_the_way)
  @seen.push("bookings named: {in_the_way.size}")
  for other in in_the_way {
    expect @choose(pair, experiment, date).status() == 409
    record = @clients[pair].get("/pairs/{pair}")
    @seen.push("suspended by: {record.text_at("bookings.{other}.status")}")
    days_later = @course.pairs[pair].bookings[other].day - date.day
    @seen.push("side of the fallback: {days_later.sign()}")

    expect @clients[pair].delete("/pairs/{pair}/bookings/{other}").status() == 204
    @course.pairs[pair].bookings.swap_remove(other)
    @compare_after_change()
  }

  expect @choose(pair, experiment, date).status() == 200
  @course.pairs[pair].bookings[experiment] = date
  @compare_after_change()
}

fn Play.book(edit self, pair: Name, experiment: Name) {
  options = @compare_options(pair, experiment)
  safe = options.safe_dates

  // A date that somebody has booked is the likeliest to be refused for a rare reason.
  booked = @course.pairs.values().flat_map(other => other.bookings.values())
  likely = if @rng.chance(0.6) {
    safe[..]
  } else if @rng.chance(0.5) {
    booked[..]
  } else {
    dates[..]
  }

  date = @rng.choice(likely) else one_of(edit @rng, dates)
  reply = @choose(pair, experiment, date)
  if safe.has(date) {
    expect reply.status() == 200 and reply.text_at("date") == "{date}"
    is_move = @course.pairs[pair].bookings.has(experiment)
    @seen.push(if is_move { "choice saved: moved" } else { "choice saved: booked" })
    @course.pairs[pair].bookings[experiment] = date
    @compare_after_change()
  } else {
    expect reply.status() == 409 and reply.json_at("alternatives") == json.encode(options)
    code = reply.text_at("error")
    expect model.objections(@course, @now(), Choice { pair, experiment, date }).has(code)
    @seen.push("choice refused: {code}")
    @compare_timetable()
  }
}

fn Play.cancel(edit self, pair: Name, experiment: Name) {
  is_by_pair = @rng.chance(0.7)
  client = if is_by_pair { @clients[pair] } else { @instructor }
  reply = client.delete("/pairs/{pair}/bookings/{experiment}")
  if not @course.pairs[pair].bookings.has(experiment) {
    expect reply.status() == 404
  } else if is_by_pair and model.is_under_way(@course, @now(), pair, experiment) {
    expect reply.status() == 409 and reply.text_at("error") == "too_late"
  } else {
    expect reply.status() == 204
    @course.pairs[pair].bookings.swap_remove(experiment)
    @seen.push("choice saved: cancelled")
    return @compare_after_change()
  }

  @compare_timetable()
}

// Has the instructor suspend the pair's booking for this experiment, in any of the three ways.
fn Play.suspend(edit self, pair: Name, experiment: Name) {
  date = @course.pairs[pair].bookings.get(experiment) else return
  match @rng.below(4) {
    0 => @set_term(Term {
      ..@course.term,
      afternoons: @course.term.afternoons.difference(Set.of([date])),
    })
    1 => @set_enrolment(pair, Enrolment { ..@course.pairs[pair].enrolment, absent: Set.of([date]) })
    else => {
      (first, last) = (@rng.between(1, date.day), date.day + @rng.below(3))
      @set_outages(experiment, [Outage { from: march(first), through: march(last) }])
    }
  }
}

fn Play.set_term(edit self, term: Term) {
  @settle("term", @instructor.put("/term", json.encode(term)), course => course.term = term)
}

fn Play.set_outages(edit self, bench: Name, outages: Outages) {
  reply = @instructor.put("/benches/{bench}", json.object().put("outages", outages).finish())
  @settle("outages", reply, course => course.outages[bench] = outages)
}

fn Play.enrol(edit self, name: Name, enrolment: Enrolment) {
  pair = json.object().put("name", name).put("password", "{name} password")
  reply = @instructor.post("/pairs", pair.put("enrolment", enrolment).finish())
  if reply.status() == 201 { @clients[name] = log_in(name) }
  @settle("new pair", reply, course => course.pairs[name] = Pair { account: "", enrolment }, 201)
}

fn Play.set_enrolment(edit self, pair: Name, enrolment: Enrolment) {
  reply = @instructor.put("/pairs/{pair}/enrolment", json.encode(enrolment))
  @settle("enrolment", reply, course => course.pairs[pair].enrolment = enrolment)
}

fn Play.withdraw(edit self, pair: Name) {
  reply = @instructor.delete("/pairs/{pair}")
  @settle("withdrawal", reply, course => { course.pairs.swap_remove(pair) })
}

fn Play.toggle_sign_off(edit self, pair: Name, experiment: Name) {
  path = "/pairs/{pair}/done/{experiment}"
  if @course.pairs[pair].done.has(experiment) {
    return @settle("undo", @instructor.delete(path), course => {
      course.pairs[pair].done.swap_remove(experiment)
    })
  }

  @settle("sign-off", @instructor.put(path, ""), course => {
    course.pairs[pair].done.add(experiment)
    course.pairs[pair].bookings.swap_remove(experiment)
  })
}

// Checks the reply to one of the instructor's changes, and makes it in the model if it's allowed.
fn Play.settle(edit self, what: Str, reply: Reply, change: fn(edit Course), status: Int = 200) {
  var changed = copy @course
  change(edit changed)
  now = now_in(changed.term)
  objections = Map.of(changed.pairs.keys(), name => {
    (name, model.objections_to_change(@course, @now(), changed, now, name))
  })

  if @course.pairs.any((_, pair) => not model.disorder(@course.term, @now(), pair).is_empty()) {
    @seen.push("out of order, then {what}: {reply.status()}")
  }

  if objections.all((_, codes) => codes.is_empty()) {
    expect reply.status() == status
    @course = changed
    expect strandings_in(reply) == model.strandings(@course, now, @shown)
    @seen.push("change saved: {what}")
    @compare_after_change()
  } else {
    expect reply.status() == 409
    (code, name) = (reply.text_at("error"), Name(reply.text_at("pair")))
    expect objections[name].has(code)
    @seen.push("change refused: {code}")
    @compare_timetable()
  }
}

// The order of the unavailable experiments doesn't matter.
fn strandings_in(reply: Reply) -> Map<Name, Stranding> {
  var stranded = json.decode<Map<Name, Stranding>>(reply.json_at("stranded"))
  for _, edit stranding in stranded { stranding.unavailable.sort() }
  stranded
}

data ShownBooking { date: Date, status: Text }

data ShownPair is Json {
  enrolment: Enrolment,
  done: Set<Name>,
  bookings: Map<Name, ShownBooking>,
  fallback: Sessions?,
  stranded: Stranding?,
}

// A change ranks the pairs by the plans that they were shown just before it, saved or not.
fn Play.compare_after_change(edit self) {
  @held = @shown
  @compare_timetable()
  @held = @shown
}

// Compares all that the instructor is shown with the model.
fn Play.compare_timetable(edit self) {
  (reply, now) = (@instructor.get("/timetable"), @now())
  stranded = model.strandings(@course, now, @held)
  expect strandings_in(reply) == stranded
  for _, stranding in stranded { @seen.push("stranded: {stranding.reason.name}") }

  shown = json.decode<Map<Name, ShownPair>>(reply.json_at("pairs"))
  expect shown.keys() == @course.pairs.keys().sorted()

  var plans: Timetable = Map()
  for name, record in shown {
    pair = @course.pairs[name]
    expect record.enrolment == pair.enrolment and record.done == pair.done
    expect Map.of_pairs(record.bookings.map((bench, it) => (bench, it.date))) == pair.bookings
    for experiment, ShownBooking { date, status } in record.bookings {
      booking = Choice { pair: name, experiment, date }
      expect model.statuses(@course, now, booking, stranded.has(name)).has(status)
      @seen.push("booking: {status}")
    }

    expect record.stranded?.reason == stranded.get(name)?.reason
    expect (record.fallback is none) == stranded.has(name)
    if record.fallback is some(plan) { plans[name] = plan }
  }

  if @rng.choice(shown.keys()) is some(name) {
    expect @clients[name].get("/pairs/{name}").body == reply.json_at("pairs.{name}")
  }

  expect model.is_timetable(@course, now, plans)
  @shown = plans
}
