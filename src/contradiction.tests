import ./samples { march, morning_of, pair_on, two_pairs }
import ./term { Experiment }

fn contradiction_after(change: fn(edit Pair)) -> Contradiction? {
  var pair = pair_on([:monday])
  pair.bookings["lenses"] = march(15)
  change(edit pair)
  in_record(two_pairs([1, 8, 15, 22]).term, morning_of(2), pair)
}

test "a pair's upcoming bookings are on different days, and in order" {
  expect contradiction_after(pair => pair.bookings["michelson"] = march(22)) is none
  expect contradiction_after(pair => pair.bookings["michelson"] = march(15)) == :pair_busy
  expect contradiction_after(pair => pair.bookings["michelson"] = march(8)) == :out_of_order

  // It was missed.
  expect contradiction_after(pair => pair.bookings["michelson"] = march(1)) is none
}

test "bookings are in order even if the experiment between them isn't booked" {
  var term = two_pairs([1, 8, 15, 22]).term, pair = pair_on([:monday])
  term.experiments["holography"] = Experiment { after: Set.of([Name("michelson")]) }
  pair.bookings["lenses"] = march(15)
  pair.bookings["holography"] = march(22)
  expect in_record(term, morning_of(8), pair) is none

  pair.bookings["holography"] = march(8)
  expect in_record(term, morning_of(8), pair) == :out_of_order
  expect in_record(term, morning_of(9), pair) is none
}

fn contradiction_if_requiring(names: [Name]) -> Contradiction? {
  contradiction_after(pair => pair.enrolment.required = Set.of(names))
}

test "a required set has its prerequisites, and whatever is booked" {
  expect contradiction_if_requiring(["lenses"]) is none
  expect contradiction_if_requiring(["lenses", "prisms"]) == :unknown_experiment
  expect contradiction_if_requiring([]) == :booking_not_needed
  expect contradiction_after(pair => {
    pair.bookings.clear()
    pair.enrolment.required = Set.of([Name("michelson")])
  }) == :prerequisite_not_required
}

test "a prerequisite is signed off first" {
  expect contradiction_after(pair => pair.sign_off("lenses")) is none
  expect contradiction_after(pair => pair.sign_off("michelson")) == :prerequisite_not_done
}
