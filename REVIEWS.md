# Reviews

## 2027-01-08, at 3c3ed5e

Everything was tried over HTTP, on the built server:

- About 2,700 drawn terms of four pairs, against a brute-force model written for this review: options,
  choices, booking the rest, outages, changes of term and enrolment, sign-offs, and rescue plans with
  their minimality. Every reply agreed.
- Weekly courses of 20 to 100 pairs through bookings, a broken bench and a rescue, and the largest
  course. Terms that are known to have a timetable, with 0 to 13 weeks to spare.
- Odd names, dates, zones and JSON, strangers, repeats, old tokens, 40 pairs booking at once and then
  a kill, 60 slow requests at once, and an afternoon's start and a midnight on the real clock.

No booking was lost, moved or shared, and nobody reached another pair's record.

### Bugs

Both use 100 pairs, p00 to p99, enrolled in order. Each attends one weekday: p00 Monday, p01 Tuesday,
and so on, with p05 Monday again. A week's afternoons are Monday to Friday, and week 1 starts on
2032-03-01. Nobody has a booking.

**1. Pairs are stranded, and nobody is offered a date, in a term with weeks to spare.**

Set a term of weeks 1 to 37 (to 2032-11-12), with experiments e0 to e23, listed in that order, and
these `after` lists:

    e8: e0 e4 e6   e9: e8    e11: e8    e12: e1        e13: e3 e6     e14: e5        e15: e12
    e16: e8        e18: e16  e20: e15 e17   e21: e10 e16   e22: e1 e4 e9  e23: e5 e22

Enrol the pairs, which strands nobody. Then send the term again without week 1.

- *Right:* nobody is stranded. 36 weeks are left, and 30 are enough. The service itself fits the 20
  Monday pairs into 30 weeks when they're alone, and the weekdays share no afternoon. (That timetable,
  copied to each weekday, was checked separately.) README.md allows a needless stranding only "in a
  term with almost no slack".
- *Seen:* `GET /timetable` has p72, p73 and p81 stranded as `undecided`, and p00's options for e0 have
  no safe dates.
- *Seen, dropping weeks 1 to 3 instead, which leaves four to spare:* 13 pairs are stranded, also after
  a restart. p00 has no safe dates for e0, and gets 409 `undecided` for its own fallback date
  (2032-08-16) and for the rest of its fallback. So do `POST /rescue` with `{}`, and a plan with no dates.

It isn't one unlucky term. When these pairs were given a new term with drawn prerequisites and three
weeks to spare, 5 of 76 terms stranded some.

**2. A change's reply names pairs as stranded that aren't.**

Enrol the pairs. Then set a term of weeks 1 to 22 (to 2032-07-30), with experiments e0 to e7, where e4
is after e0, and e6 is after e0 and e2. Then send `GET /timetable`.

- *Right:* the two agree, since nothing happened between them, and README.md says that a change
  "replies with who is now `stranded`".
- *Seen:* the reply has p95 to p99 stranded as `undecided`. The timetable has nobody stranded, and p95
  has a fallback and can book it.

A broken bench does it too. With bug 1's 37 weeks, break e0 for week 1, and lengthen that outage a week
at a time. At four weeks the reply names four pairs, and the timetable none. In bug 1 itself the reply
names seven, and the timetable three. It was also seen with 45 pairs, and only ever with `undecided`.

### For the owner to decide

README.md or NOTES.md names each of these, so they aren't counted as bugs.

- **One late sign-off can stop the whole course from booking.** Ann books a for today and b, which
  follows it, for tomorrow. At midnight a isn't signed off, so ann is stranded. Bo, who has room, then
  has no safe dates and gets `would_strand`, until ann or the instructor acts. A stranded pair that
  attends another weekday blocks everyone in the same way.
- **A pair with a fallback can't always book the rest of it,** though the ticket names only the
  `stranded` refusal. With 03-01 and 03-08, ann books a on 03-01, and a then breaks on that day. Her
  record shows b on 03-01, but asking gets 409 `pair_busy`. This is NOTES.md's open question.
- **A full weekday can strand a pair that attends another.** 99 Monday pairs need 32 experiments in 32
  weeks, and 16 of those follow e0, so most can't finish. A new pair that has every Tuesday to itself,
  and needs only e0, is stranded as `undecided`.
- **Rescues of 100 pairs often aren't `minimal`.** With 8 benches, 24 weeks, half of the pairs
  booked and a bench out for four weeks, all 25 plans for stranded pairs had `minimal` false.
  They cancelled 2 to 41 bookings, and the instructor can't tell which have to go.
