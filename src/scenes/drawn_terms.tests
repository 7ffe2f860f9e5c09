// Drawn terms, which src/drawn_term.tests plays against the model.
import server/scenarios
import /src/drawn_term
import ./helpers { with_server }

test "through drawn terms, every reply agrees with the model" with scenarios {
  set_time_limit(5m)
  var seen = Set<Text>()
  for seed in 0..60 { with_server(() => seen.extend(drawn_term.play(u64(seed)))) }

  // Each case was tried, apart from those where the search gives up.
  for (kind, count) in [
    ("choice saved", 3),
    ("choice refused", 9),
    ("change saved", 7),
    ("change refused", 5),
    ("stranded", 4),
    ("booking", 6),
  ] {
    expect seen.count(event => event.starts_with(kind)) == count
  }
}

test "as days go by, a change ranks pairs by the plans that they were shown" with scenarios {
  set_time_limit(5m)
  for seed in 0..100 {
    with_server(() => drawn_term.play_against_the_clock(u64(seed)))
  }
}

test "whatever is suspended, a pair can book its fallback by doing as it's told" with scenarios {
  set_time_limit(5m)
  var seen = Set<Text>()
  for seed in 0..100 {
    with_server(() => seen.extend(drawn_term.play_with_suspensions(u64(seed))))
  }

  // One booking was in the way, or two were. They were suspended in each way, and fell before, on
  // and after the fallback date.
  for (kind, count) in [("bookings named", 2), ("suspended by", 3), ("side of the fallback", 3)] {
    expect seen.count(event => event.starts_with(kind)) == count
  }
}

test "whoever is stranded, a plan is accepted once its bookings are cancelled" with scenarios {
  set_time_limit(5m)
  var seen = Set<Text>()
  for seed in 0..60 {
    with_server(() => seen.extend(drawn_term.play_with_rescues(u64(seed))))
  }

  // There were plans with each kind of step, and emergencies with no plan.
  expect seen.count(event => event.starts_with("rescue")) == 4
}

test "whatever has happened, the rest of a fallback is booked as the model says" with scenarios {
  set_time_limit(5m)
  var seen = Set<Text>()
  for seed in 0..100 {
    with_server(() => seen.extend(drawn_term.play_with_fallbacks(u64(seed))))
  }

  // From none to three sessions were booked, and there was each refusal but `undecided`.
  expect seen.count(event => event.starts_with("the rest")) == 8
}

test "whatever is out of order, a change is refused only for what it adds" with scenarios {
  set_time_limit(5m)
  var seen = Set<Text>()
  for seed in 0..80 {
    with_server(() => seen.extend(drawn_term.play_with_the_clock_set_back(u64(seed))))
  }

  for event in ["term: 200", "term: 409", "outages: 200", "sign-off: 200", "new pair: 201"] {
    expect seen.has("out of order, then {event}")
  }
}
