import random

// Tries every way to give the sessions different days, and notes each day that a session gets.
fn note_every_way(options: [Days], edit chosen: List<Day>, edit used: List<Days>) {
  if chosen.size == options.size {
    for session, day in chosen { used[session].add(day) }
    return
  }

  for day in options[chosen.size].iter() {
    if chosen.has(day) { continue }
    chosen.push(day)
    note_every_way(options, edit chosen, edit used)
    _ = chosen.pop()
  }
}

test "keeps exactly the days that some arrangement uses" {
  var rng = random.new(1)
  for _ in 0..3000 {
    var options = List.filled(rng.between(1, 6), Days())
    for edit days in options {
      for _ in 0..rng.between(1, 4) { days.add(Day(rng.below(6) * 51)) }
    }

    var chosen = List<Day>(), used = List.filled(options.size, Days())
    note_every_way(options, edit chosen, edit used)
    is_possible = not used[0].is_empty()
    expect narrow(edit options) == is_possible
    if is_possible { expect options == used }
  }
}
