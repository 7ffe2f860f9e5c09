// Judges a rescue plan by the rules in NOTES.md, with model.tests to say whether pairs can finish.
// It calls none of the code that it's compared with.
import time { Date }
import ./course { Course }
import ./model
import ./rescue_plan { Plan }
import ./term { Name, Now }

pub type Step = open(Date) | extra(Name, Date) | cancel(Name, Name)

pub fn steps_of(plan: Plan) -> List<Step> {
  var steps = plan.open.map(date => Step.open(date))
  for name, dates in plan.extra { steps += dates.map(date => Step.extra(name, date)) }
  for name, booked in plan.cancel { steps += booked.map(bench => Step.cancel(name, bench)) }
  steps
}

pub fn after(take course: Course, steps: [Step]) -> Course {
  for step in steps {
    match step {
      :open(date) => course.term.afternoons.add(date)
      :extra(name, date) => course.pairs[name].enrolment.extra.add(date)
      :cancel(name, bench) => course.pairs[name].bookings.swap_remove(bench)
    }
  }

  course
}

pub data Emergency { course: Course, now: Now, stranded: List<Name>, offered: List<Date> }

pub fn Emergency.date_steps(self) -> List<Step> {
  @offered.flat_map(date => {
    var steps = @stranded.map(name => Step.extra(name, date))
    steps.push(:open(date))
    steps
  })
}

pub fn Emergency.cancellations(self) -> List<Step> {
  @stranded.flat_map(name => {
    upcoming = @course.pairs[name].bookings.filter((_, date) => not model.has_started(@now, date))
    upcoming.map((bench, _) => Step.cancel(name, bench))
  })
}

pub fn Emergency.is_cured_by(self, steps: [Step]) -> Bool {
  model.can_finish(after(@course, steps), @now, @course.pairs.keys())
}

// Tries these steps with every choice of the optional ones.
fn Emergency.can_be_cured(self, steps: [Step], optional: [Step]) -> Bool {
  next = optional.first() else return @is_cured_by(steps)
  @can_be_cured(steps + [next], optional[1..]) or @can_be_cured(steps, optional[1..])
}

// A cancellation never does any harm, but a date may.
pub fn Emergency.has_plan(self) -> Bool { @can_be_cured(@cancellations(), @date_steps()) }

// The terms are so small that every plan has to be minimal.
pub fn Emergency.check(self, plan: Plan) {
  (steps, allowed) = (steps_of(plan), @date_steps() + @cancellations())
  expect steps.all(step => allowed.has(step)) and @is_cured_by(steps) and plan.minimal
  expect plan.open.is_sorted() and plan.extra.keys().is_sorted() and plan.cancel.keys().is_sorted()
  expect plan.extra.all((_, dates) => not dates.is_empty() and dates.is_sorted())
  expect plan.cancel.all((_, benches) => not benches.is_empty() and benches.is_sorted())

  for at, step in steps {
    others = steps[..at] + steps[at + 1..]
    expect not @is_cured_by(others)
    if step is :cancel(_, _) {
      expect not @can_be_cured(others.filter(other => other is :cancel(_, _)), @date_steps())
    }
  }
}
