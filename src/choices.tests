import random
import ./booking_order { bookings_in_the_way }
import ./course { Enrolment, Pair }
import ./draws { one_of }
import ./large_samples { long_course }
import ./model { benches, pair_names }
import ./repair { Repair, repair }
import ./samples { march, morning_of, pair_on, two_pairs }

fn pick(course: Course, pair: Name, experiment: Name, day: Int) -> Confirmation {
  choose(course, morning_of(1), Map(), Choice { pair, experiment, date: march(day) })
}

test "a pair can't take the only afternoon that lets another finish" {
  var course = two_pairs([1, 2, 8, 9])
  course.pairs["ann"] = pair_on([:monday, :tuesday])
  expect pick(course, "ann", "lenses", 1) fails Refusal.would_strand
  expect safe_dates(course, morning_of(1), Map(), "ann", "lenses") == [march(2), march(8)]
}

test "a choice moves another pair's fallback, but never its booking" {
  course = two_pairs([1, 8, 15])
  (ours, theirs) = each((1, 8), (8, 1))
  confirmed = pick(course, "ann", "lenses", ours)
  expect confirmed.timetable["bo"]["lenses"] == march(theirs)
  expect pick(confirmed.course, "bo", "lenses", ours) fails Refusal.bench_taken
  expect pick(confirmed.course, "bo", "michelson", ours + 7) fails Refusal.would_strand
  expect pick(confirmed.course, "ann", "lenses", theirs).timetable["bo"]["lenses"] == march(ours)
}

test "a choice isn't confirmed if the search gives up" {
  choice = Choice { pair: "ann", experiment: "lenses", date: march(1) }
  expect choose(two_pairs([1, 8, 15, 22]), morning_of(1), Map(), choice, 0) fails Refusal.undecided
}

test "a pair can get ahead of the others in a term that's half empty" {
  course = long_course(100)
  held = repair(course, morning_of(1), Map()).timetable
  choice = Choice { pair: "p99", experiment: "more-15", date: march(each(17, 24, 31)) }
  expect choose(course, morning_of(1), held, choice).timetable.size == 100
}

test "the rest of a fallback waits for a timetable that includes a pair which was left out" {
  (course, now) = (two_pairs([1, 8, 15, 22]), morning_of(1))
  shown = repair(course, now, Map()).timetable.filter((name, _) => name == "ann")
  expect choose_the_rest(course, now, shown, "bo") fails Refusal.stranded
  expect choose_the_rest(course, now, shown, "ann", 0) fails Refusal.undecided

  confirmed = choose_the_rest(course, now, shown, "ann")
  expect confirmed.course.pairs["ann"].bookings == shown["ann"] and confirmed.timetable.has("bo")
}

// The rest compares whole terms with the plain model. It needs no server, so it gets through far
// more of them than drawn_term.tests does.

// Makes any of the changes that aren't a choice, though it may contradict a pair's record.
fn draw_change(edit rng: random.Rng, edit course: Course) {
  (name, experiment) = (one_of(edit rng, pair_names), one_of(edit rng, benches))
  if not course.pairs.has(name) {
    course.pairs[name] = Pair { account: "", enrolment: draws.enrolment(edit rng) }
    course.pairs = Map.of(course.pairs.keys().sorted(), it => (it, course.pairs[it]))
    return
  }

  match rng.below(16) {
    0..=4 => course.outages.get_or_insert(experiment, []).push(draws.outage(edit rng))
    5..=6 => course.outages.clear()
    7..=9 => course.pairs[name].sign_off(experiment)
    10 => course.pairs[name].done.clear()
    11 => course.pairs[name].bookings.swap_remove(experiment)
    12..=13 => course.pairs[name].enrolment = draws.enrolment(edit rng)
    14 => course.term = draws.term(edit rng)
    else => course.pairs.retain((other, _) => other != name)
  }
}

// Also checks that the code and the model agree on that.
fn is_consistent(course: Course, now: Now) -> Bool {
  course.pairs.all((_, pair) => {
    expected = model.contradictions(course.term, now, pair)
    found = contradiction.in_record(course.term, now, pair)
    expect if found is some(reason) { expected.has(reason.name) } else { expected.is_empty() }
    found is none
  })
}

// Checks who is stranded and why.
fn checked_repair(course: Course, now: Now, held: Timetable) -> Repair {
  var repaired = repair(course, now, held)
  for _, edit stranding in repaired.stranded { stranding.unavailable.sort() }
  expect repaired.stranded == model.strandings(course, now, held)
  expect repaired.stranded.is_empty() == model.can_finish(course, now, course.pairs.keys())
  repaired
}

// With nobody stranded, only the pair's own bookings bar a session of its fallback. Once they're
// gone it takes no search, so it can't be lost for want of effort.
fn check_fallback(course: Course, now: Now, held: Timetable, pair: Name) {
  for experiment, date in held[pair] {
    if not now.is_before(date) { continue }
    choice = Choice { pair, experiment, date }
    in_the_way = bookings_in_the_way(course.term, now, course.pairs[pair], experiment, date)
    expect in_the_way == model.bookings_in_the_way(course, now, choice)
    expect in_the_way.is_empty() == model.objections(course, now, choice).is_empty()

    var cleared = copy course
    cleared.pairs[pair].bookings.retain((other, _) => not in_the_way.has(other))
    expect choose(cleared, now, held, choice, effort: 0).timetable == held
  }
}

// The rest of a fallback is refused only if the model objects. Otherwise it takes no search, and
// nobody's fallback moves.
fn check_the_rest(course: Course, now: Now, shown: Timetable, pair: Name) {
  fallback = shown.get(pair) else {
    expect rest_of_fallback(course, shown, pair) fails Refusal.stranded
    return
  }

  rest = model.rest_of(course, pair, fallback)
  expect rest_of_fallback(course, shown, pair) == rest
  if rest.is_empty() { return }

  objections = model.objections_to_all(course, now, pair, rest)
  if objections.is_empty() {
    var booked = copy course
    for experiment, date in rest { booked.pairs[pair].bookings[experiment] = date }
    expect choose_the_rest(course, now, shown, pair, effort: 0)
      == Confirmation { course: booked, timetable: shown }
  } else if objections.has("would_strand") {
    expect choose_the_rest(course, now, shown, pair) fails Refusal.would_strand
  } else if objections.has("pair_busy") {
    expect choose_the_rest(course, now, shown, pair) fails Refusal.contradiction(:pair_busy)
  } else {
    expect objections.has("out_of_order")
    expect choose_the_rest(course, now, shown, pair) fails Refusal.contradiction(:out_of_order)
  }
}

fn play_term(edit rng: random.Rng, edit seen: Map<Text, Int>) {
  var course = Course { term: draws.term(edit rng) }, held: Timetable = Map(), half_days = 0
  for name in pair_names {
    course.pairs[name] = pair_on([])
    course.pairs[name].enrolment = Enrolment { ..draws.enrolment(edit rng), required: none }
  }

  for _ in 0..12 {
    if rng.chance(0.3) { half_days += 1 }
    now = Now { today: march(1 + half_days / 2), has_started: half_days % 2 == 1 }

    var changed = copy course
    if rng.chance(0.6) { draw_change(edit rng, edit changed) }
    if is_consistent(changed, now) { course = changed }

    repaired = checked_repair(course, now, held)
    held = repaired.timetable
    for _, stranding in repaired.stranded { seen.increment(stranding.reason.name) }

    pair = rng.choice(course.pairs.keys()) else continue
    if repaired.stranded.is_empty() { check_fallback(course, now, held, pair) }
    check_the_rest(course, now, held, pair)

    experiment = rng.choice(course.term.experiments.keys()) else continue
    safe = safe_dates(course, now, held, pair, experiment)
    expect safe == draws.dates.filter(date => {
      model.objections(course, now, Choice { pair, experiment, date }).is_empty()
    })

    date = rng.choice(safe) else continue
    confirmation = choose(course, now, held, Choice { pair, experiment, date })
    course = confirmation.course
    held = confirmation.timetable
    seen.increment("confirmed")
  }
}

test "through a term of mishaps, choices and strandings agree with the model" {
  set_time_limit(120s)
  var rng = random.new(3), seen = Map<Text, Int>()
  for _ in 0..1000 { play_term(edit rng, edit seen) }
  expect seen.size == 5 and seen.all((_, count) => count > 500)  // Each was well tried.
}

// `stet test --for 5m` keeps trying new ones.
test "so do those of any other term" (seed: u64) {
  var rng = random.new(seed), seen = Map<Text, Int>()
  play_term(edit rng, edit seen)
}
