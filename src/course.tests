import zone
import ./samples { march, morning_of, pair_on, two_pairs }
import ./term { Experiment }

test "an afternoon closes when it starts, by the laboratory's clock" {
  var term = two_pairs([1]).term
  term.time_zone = "Pacific/Auckland"  // 13 hours ahead in March
  midnight = march(1).start_of_day()
  expect term.local_time(midnight + 59m).is_before(march(1))
  expect not term.local_time(midnight + 1h).is_before(march(1))
  expect term.local_time(midnight + 11h) == morning_of(2)
}

test "a pair attends on its weekdays and extra dates, unless it's absent" {
  var enrolment = pair_on([:monday, :sunday]).enrolment
  enrolment.extra = Set.of([march(2), march(3)])
  enrolment.absent = Set.of([march(3), march(8)])
  expect march(1).through(march(9)).filter(date => enrolment.attends(date)) == [1, 2, 7].map(march)
}

test "each weekday is the calendar's" {
  weekday = each(Weekday.all)
  expect zone.format("%A", march(weekday.number).start_of_day()).lower_ascii() == weekday.name
}

test "an outage includes both of its ends, and may have no end" {
  var course = two_pairs([1])
  course.outages["lenses"] = [
    Outage { from: march(7) },
    Outage { from: march(2), through: march(4) },
  ]
  broken = march(1).through(march(8)).filter(date => course.is_broken("lenses", date))
  expect broken == [2, 3, 4, 7, 8].map(march)
  expect not course.is_broken("michelson", march(3))
}

fn contradiction_after(change: fn(edit Pair)) -> Contradiction? {
  var pair = pair_on([:monday])
  pair.bookings["lenses"] = march(15)
  change(edit pair)
  pair.contradiction(two_pairs([1, 8, 15, 22]).term, morning_of(2))
}

test "a pair's upcoming bookings are on different days, and in order" {
  expect contradiction_after(pair => pair.bookings["michelson"] = march(22)) is none
  expect contradiction_after(pair => pair.bookings["michelson"] = march(15)) == :pair_busy
  expect contradiction_after(pair => pair.bookings["michelson"] = march(8)) == :out_of_order

  // It was missed.
  expect contradiction_after(pair => pair.bookings["michelson"] = march(1)) is none
}

test "bookings are in order even if the experiment between them isn't booked" {
  var term = two_pairs([1, 8, 15, 22]).term, pair = pair_on([:monday])
  term.experiments["holography"] = Experiment { after: Set.of([Name("michelson")]) }
  pair.bookings["lenses"] = march(15)
  pair.bookings["holography"] = march(22)
  expect pair.contradiction(term, morning_of(8)) is none

  pair.bookings["holography"] = march(8)
  expect pair.contradiction(term, morning_of(8)) == :out_of_order
  expect pair.contradiction(term, morning_of(9)) is none
}

fn contradiction_if_requiring(names: [Name]) -> Contradiction? {
  contradiction_after(pair => pair.enrolment.required = Set.of(names))
}

test "a required set has its prerequisites, and whatever is booked" {
  expect contradiction_if_requiring(["lenses"]) is none
  expect contradiction_if_requiring(["lenses", "prisms"]) == :unknown_experiment
  expect contradiction_if_requiring([]) == :booking_not_needed
  expect contradiction_after(pair => {
    pair.bookings.clear()
    pair.enrolment.required = Set.of([Name("michelson")])
  }) == :prerequisite_not_required
}

test "a prerequisite is signed off first" {
  expect contradiction_after(pair => pair.sign_off("lenses")) is none
  expect contradiction_after(pair => pair.sign_off("michelson")) == :prerequisite_not_done
}
