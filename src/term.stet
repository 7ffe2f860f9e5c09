// The term: which afternoons the laboratory opens, and which experiments it has benches for.
import graph
import json { Json }
import time { Date, TimeOfDay }
import tzdata

pub const max_afternoons = 256
pub const max_experiments = 32

const name_characters = ascii_set_where(c => c is 'a'..='z' | '0'..='9' | '-' | '_')

// The name of an experiment or a pair, as it's written in a path.
pub type Name = Text where is_name(it), "must be 1 to 40 of a-z, 0-9, - and _"

fn is_name(text: Str) -> Bool {
  1 <= text.size <= 40 and text.bytes.all(byte => name_characters.has(byte))
}

pub type Names = Set<Name> where it.size <= max_experiments
pub type Dates = Set<Date> where it.size <= max_afternoons

// An experiment has one bench, which goes by the same name.
pub data Experiment { after: Names = Set() }
pub type Experiments = Map<Name, Experiment> where it.size <= max_experiments

pub data Term is Json {
  time_zone: Text = "UTC",
  starts_at: TimeOfDay = TimeOfDay { hour: 14, minute: 0, second: 0, ms: 0 },
  afternoons: Dates,
  experiments: Experiments,
}

pub type TermFault = unknown_time_zone | unknown_prerequisite | circular_prerequisites

pub fn Term.fault(self) -> TermFault? {
  if tzdata.load(@time_zone) is none { return :unknown_time_zone }
  for _, experiment in @experiments {
    if not experiment.after.all(name => @experiments.has(name)) { return :unknown_prerequisite }
  }

  if @experiments_in_order() is none { :circular_prerequisites } else { none }
}

// Lists each experiment after its prerequisites. Returns none if they go round in a circle.
pub fn Term.experiments_in_order(self) -> List<Name>? {
  var edges = List<(Name, Name)>()
  for name, experiment in @experiments {
    for prerequisite in experiment.after { edges.push((name, prerequisite)) }
  }

  :sorted(names) = graph.dependency_order(@experiments.keys(), edges) else return none
  names
}

// An experiment's prerequisites, apart from any that another of them already has to follow.
pub fn Term.nearest_prerequisites(self, experiment: Name) -> List<Name> {
  listed = @experiments[experiment].after.keys()
  listed.filter(name => not listed.any(other => @experiments[other].after.has(name)))
}

// The date at the laboratory, and whether that day's session has started.
pub data Now { today: Date, has_started: Bool }

pub fn Term.local_time(self, moment: Moment) -> Now {
  zone = tzdata.load(@time_zone) else panic("a term's time zone is checked as it's set")
  local = zone.to_local(moment)
  Now { today: local.date, has_started: local.time >= @starts_at }
}

// Whether that afternoon has yet to start, so that a session can still be arranged for it.
pub fn Now.is_before(self, date: Date) -> Bool {
  @today < date or (@today == date and not @has_started)
}
