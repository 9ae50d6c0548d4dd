// One firing after another, each planned from the pots that the earlier ones left.
import ./firing { Firing }
import ./kiln { Kiln }
import ./load { Load }
import ./old_module { OldModule }
import ./pots { Pot, temperatures }
import ./score { is_better }

pub type Schedule {
  pub readonly pots: List<Pot>,
  pub readonly loads: List<Load>,
  pub readonly left: List<Pot>,
}

// `temperature` is the one that the potter chose for every firing, if any.
pub data Terms { kiln: Kiln, temperature: Text?, most_firings: Size }

fn Terms.temperatures_of(self, pots: [Pot]) -> List<Text> {
  temperatures(pots).filter(label => @temperature is none or @temperature == label)
}

fn Schedule.empty(pots: [Pot]) -> Schedule { Schedule { pots, loads: [], left: pots } }

fn Schedule.add(edit self, load: Load) {
  proved require load.pots == @left

  @loads.push(load)
  @left = load.left()
}

pub fn Schedule.new_plan(terms: Terms, pots: [Pot], steps: Int) -> Schedule {
  var schedule = Schedule.empty(pots)
  while schedule.loads.size < terms.most_firings {
    labels = terms.temperatures_of(schedule.left)
    if labels.is_empty() { break }
    load = Firing.best(terms.kiln, schedule.left, labels, steps).new_load
    if load.fired().is_empty() { break }
    schedule.add(load)
  }

  schedule
}

// Returns none if one of the old module's plans breaks a rule.
pub fn Schedule.old_plan(terms: Terms, pots: [Pot]) -> Schedule? {
  var schedule = Schedule.empty(pots)
  while schedule.loads.size < terms.most_firings {
    labels = terms.temperatures_of(schedule.left)
    if labels.is_empty() { break }
    load = try best_old_load(terms.kiln, schedule.left, labels)
    if load.fired().is_empty() { break }
    schedule.add(load)
  }

  schedule
}

// As with the new plan, a tie goes to the first temperature.
fn best_old_load(kiln: Kiln, pots: [Pot], labels: [Text]) -> Load? {
  require not labels.is_empty()

  var best = Load.empty(kiln, pots, labels[0])
  for label in labels {
    plan = OldModule.tallest_first(kiln, kiln.post_circles(), pots, label)
    load = try Load.checked(kiln, pots, label, plan)
    if is_better(load, best) { best = load }
  }

  best
}
