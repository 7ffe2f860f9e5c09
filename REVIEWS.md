# Reviews

## 2027-01-08, at 3c3ed5e

Everything was tried over HTTP, on the built server:

- About 2,700 drawn terms of four pairs, against a brute-force model written for this review: options,
  choices, booking the rest, outages, changes of term and enrolment, sign-offs, and rescue plans with
  their minimality. Every reply agreed.
- Weekly courses of 20 to 100 pairs through bookings, a broken bench and a rescue, and the largest
  course. Terms that are known to have a timetable, with 0 to 13 weeks to spare.
- Odd names, dates, zones and JSON, strangers, repeats, old tokens, 40 pairs booking at once and then
  a kill, 60 slow requests at once, and an afternoon's start and a midnight on the real clock.

No booking was lost, moved or shared, and nobody reached another pair's record.

### Bugs

Both use 100 pairs, p00 to p99, enrolled in order. Each attends one weekday: p00 Monday, p01 Tuesday,
and so on, with p05 Monday again. A week's afternoons are Monday to Friday, and week 1 starts on
2032-03-01. Nobody has a booking.

**1. Pairs are stranded, and nobody is offered a date, in a term with weeks to spare.**

Set a term of weeks 1 to 37 (to 2032-11-12), with experiments e0 to e23, listed in that order, and
these `after` lists:

    e8: e0 e4 e6   e9: e8    e11: e8    e12: e1        e13: e3 e6     e14: e5        e15: e12
    e16: e8        e18: e16  e20: e15 e17   e21: e10 e16   e22: e1 e4 e9  e23: e5 e22

Enrol the pairs, which strands nobody. Then send the term again without week 1.

- *Right:* nobody is stranded. 36 weeks are left, and 30 are enough. The service itself fits the 20
  Monday pairs into 30 weeks when they're alone, and the weekdays share no afternoon. (That timetable,
  copied to each weekday, was checked separately.) README.md allows a needless stranding only "in a
  term with almost no slack".
- *Seen:* `GET /timetable` has p72, p73 and p81 stranded as `undecided`, and p00's options for e0 have
  no safe dates.
- *Seen, dropping weeks 1 to 3 instead, which leaves four to spare:* 13 pairs are stranded, also after
  a restart. p00 has no safe dates for e0, and gets 409 `undecided` for its own fallback date
  (2032-08-16) and for the rest of its fallback. So do `POST /rescue` with `{}`, and a plan with no dates.

It isn't one unlucky term. When these pairs were given a new term with drawn prerequisites and three
weeks to spare, 5 of 76 terms stranded some.

**2. A change's reply names pairs as stranded that aren't.**

Enrol the pairs. Then set a term of weeks 1 to 22 (to 2032-07-30), with experiments e0 to e7, where e4
is after e0, and e6 is after e0 and e2. Then send `GET /timetable`.

- *Right:* the two agree, since nothing happened between them, and README.md says that a change
  "replies with who is now `stranded`".
- *Seen:* the reply has p95 to p99 stranded as `undecided`. The timetable has nobody stranded, and p95
  has a fallback and can book it.

A broken bench does it too. With bug 1's 37 weeks, break e0 for week 1, and lengthen that outage a week
at a time. At four weeks the reply names four pairs, and the timetable none. In bug 1 itself the reply
names seven, and the timetable three. It was also seen with 45 pairs, and only ever with `undecided`.

### For the owner to decide

README.md or NOTES.md names each of these, so they aren't counted as bugs.

- **One late sign-off can stop the whole course from booking.** Ann books a for today and b, which
  follows it, for tomorrow. At midnight a isn't signed off, so ann is stranded. Bo, who has room, then
  has no safe dates and gets `would_strand`, until ann or the instructor acts. A stranded pair that
  attends another weekday blocks everyone in the same way.
- **A pair with a fallback can't always book the rest of it,** though the ticket names only the
  `stranded` refusal. With 03-01 and 03-08, ann books a on 03-01, and a then breaks on that day. Her
  record shows b on 03-01, but asking gets 409 `pair_busy`. This is NOTES.md's open question.
- **A full weekday can strand a pair that attends another.** 99 Monday pairs need 32 experiments in 32
  weeks, and 16 of those follow e0, so most can't finish. A new pair that has every Tuesday to itself,
  and needs only e0, is stranded as `undecided`.
- **Rescues of 100 pairs often aren't `minimal`.** With 8 benches, 24 weeks, half of the pairs
  booked and a bench out for four weeks, all 25 plans for stranded pairs had `minimal` false.
  They cancelled 2 to 41 bookings, and the instructor can't tell which have to go.

## 2027-01-08, at cb793d6

The code is the same as in the review above, so its two bugs stand. This one looked elsewhere, over HTTP:

- Whole terms as the days go by, on a scratch copy whose clock could be set. About 3,800 drawn terms of
  three pairs agreed with a new brute-force model, through missed sessions, sign-offs, outages and
  rescues. In about 630 roomy terms of 12 to 60 pairs, everyone finished and nobody was ever stranded.
  One date in one of them got `undecided`, and wasn't shown to be safe.
- About 1,500 rescue plans for fully booked courses of 10 to 45 pairs. None got `undecided`, and
  offering a dropped week again never cancelled a booking. The largest course, fully booked and with
  every list full, answered each request in about a second or less.
- Bookings racing with outages, term changes, rescues and withdrawals, through kills and restarts.
- Data files cut short, altered, missing, linked, replaced while in use, opened by two servers, and
  saved by the first version. Only a journal cut short after a kill lost a change, and the log said so.
- Odd passwords, resets, a second instructor, idempotency keys, misspelt fields, ties between names of
  different lengths, every time zone, and README.md's example. Thirteen zone names differed from an older
  copy of the tz database (2025b, where the program has 2026f).

### Bug

**One pair's out-of-order bookings block the instructor's changes for everyone.** This is rare, since
it takes data from an early version, or a clock that's set back. NOTES.md allows for both.

Build 09339c5, and set a term of the eight Mondays from 2032-03-01, with a before b, and b before c.
Enrol ann and bo, on Mondays. Ann books c on 03-15, c is broken on 03-15 alone, and she books a on
03-22. Start today's build on that data. Bo books a on 03-01. Then send `PUT /benches/a` with an outage
on 03-01 alone, and `PUT /pairs/bo/done/a`.

- *Right:* both are saved. NOTES.md refuses an instructor's change only "if it contradicts a pair's
  record", and neither does. It and README.md say that such bookings hold up that pair's own choices.
- *Seen:* both get 409 `out_of_order`, with `"pair": "ann"`. So do enrolling a pair, withdrawing bo, and
  sending the same term again. Bo's session at the broken bench stays `confirmed`. Cancelling ann's
  booking for c clears it.

On the scratch copy, setting the clock back past midnight to revive a missed booking blocked another
pair's sign-off in the same way, until midnight came again.

### For the owner to decide

- **Taking an experiment out of the term forgets that its bench is broken.** Break a from 03-01 until
  further notice, send the term without a, and then send it with a again. `GET /benches` has no outage,
  and ann's choice of a on 03-01 is confirmed. Sign-offs for a do come back. No reply or page mentions it.
- **An instructor's access can't be taken away.** Restarting with a new `INSTRUCTOR_PASSWORD` silently
  keeps the old one. A new `INSTRUCTOR_NAME` adds a second instructor, and the first one's password and
  token still work. No route lets one remove or reset the other, and README.md doesn't say so.
- **A booking that its pair can't attend can strand another pair at an idle bench.** The afternoons are
  03-01 and 03-02, with just a. Ann books 03-01, and is then moved to Tuesdays. Bo, who attends on
  Mondays, is stranded with `no_afternoon_left`, and a plan with no dates gets `no_plan`. Cancelling ann's
  booking is all that it takes, but neither reply points to it. This follows NOTES.md's rules.
