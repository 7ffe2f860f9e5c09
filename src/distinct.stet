// Reasoning about sessions that all need different days, as one pair's do, or one bench's. This is
// Régin's filter for "all different": find one way to give each session a day, and then rule out
// each day that no rearrangement of it could reach.
import ./days { Day, Days }
import ./term

// Removes from each session's options the days that it couldn't have without leaving another
// session with none. Returns false if they can't all have a day.
pub fn narrow(edit options: [Days]) -> Bool {
  matching = Matching.find(options) else return false

  // A day is spare if it's free, or if the session that has it can move to a spare day.
  var spare = copy matching.free
  loop {
    known = spare
    for session, days in options {
      if not days.intersection(spare).is_empty() { spare.add(matching.days[session]) }
    }

    if spare == known { break }
  }

  // The sessions that can't move to a spare day need all of the other days between them.
  var tight = List<Size>()
  for session, edit days in options {
    if spare.includes(matching.days[session]) {
      days = days.intersection(spare)
    } else if days.size() > 1 {
      tight.push(session)
    }
  }

  keep_exchanges(edit options, tight, matching.days)
  true
}

// A tight session can only take another's day if a chain of such moves leads back to its own.
fn keep_exchanges(edit options: [Days], tight: [Size], matched: [Day]) {
  var reaches = tight.map(session => options[session])
  for middle, session in tight {
    onward = reaches[middle]
    for edit reach in reaches {
      if reach.includes(matched[session]) { reach = reach.union(onward) }
    }
  }

  for session in tight {
    var leads_back = Days()
    for at, other in tight {
      if reaches[at].includes(matched[session]) { leads_back.add(matched[other]) }
    }

    options[session] = options[session].intersection(leads_back)
  }
}

// A different day for each session. `holders` says which session has each day that isn't free.
type Matching { days: List<Day>, holders: [u16; term.max_afternoons], free: Days }

fn Matching.find(options: [Days]) -> Matching? {
  var matching = Matching {
    days: List.filled(options.size, Day(0)),
    holders: [0; term.max_afternoons],
    free: Days.whole_term(),
  }

  for session in 0..options.size {
    var tried = Days()
    if not matching.place(options, session, edit tried) { return none }
  }

  matching
}

// Gives the session a day, moving others to make room if it has to.
// allow(may-not-terminate): it adds a day to `tried` before each deeper call.
fn Matching.place(edit self, options: [Days], session: Size, edit tried: Days) -> Bool {
  if options[session].intersection(@free).earliest() is some(day) {
    @give(session, day)
    return true
  }

  untried = options[session].difference(tried)
  tried = tried.union(untried)
  for day in untried.iter() {
    if @place(options, @holders[day], edit tried) {
      @give(session, day)
      return true
    }
  }

  false
}

fn Matching.give(edit self, session: Size, day: Day) {
  @days[session] = day
  @holders[day] = u16(session)
  @free.remove(day)
}
