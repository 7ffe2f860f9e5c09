import zone
import ./samples { march, morning_of, pair_on, two_pairs }

test "an afternoon closes when it starts, by the laboratory's clock" {
  var term = two_pairs([1]).term
  term.time_zone = "Pacific/Auckland"  // 13 hours ahead in March
  midnight = march(1).start_of_day()
  expect term.local_time(midnight + 59m).is_before(march(1))
  expect not term.local_time(midnight + 1h).is_before(march(1))
  expect term.local_time(midnight + 11h) == morning_of(2)
}

test "a pair attends on its weekdays and extra dates, unless it's absent" {
  var enrolment = pair_on([:monday, :sunday]).enrolment
  enrolment.extra = Set.of([march(2), march(3)])
  enrolment.absent = Set.of([march(3), march(8)])
  expect march(1).through(march(9)).filter(date => enrolment.attends(date)) == [1, 2, 7].map(march)
}

test "each weekday is the calendar's" {
  weekday = each(Weekday.all)
  expect zone.format("%A", march(weekday.number).start_of_day()).lower_ascii() == weekday.name
}

test "an outage includes both of its ends, and may have no end" {
  var course = two_pairs([1])
  course.outages["lenses"] = [
    Outage { from: march(7) },
    Outage { from: march(2), through: march(4) },
  ]
  broken = march(1).through(march(8)).filter(date => course.is_broken("lenses", date))
  expect broken == [2, 3, 4, 7, 8].map(march)
  expect not course.is_broken("michelson", march(3))
}
