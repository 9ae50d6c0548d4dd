// One firing after another, each planned from the pots that the earlier ones left.
import ./batch { Batch }
import ./firing { Firing }
import ./kiln { Kiln }
import ./load { Load }
import ./old_module { OldModule }
import ./pots { Pot, temperatures_to_try }
import ./score { MinFill, is_better, is_big_enough, is_too_small, keeps_minimum }

pub type Schedule {
  pub readonly pots: List<Pot>,
  pub readonly loads: List<Load>,
  pub readonly left: List<Pot>,
}
  // Each firing is planned from just what the one before it left.
  claim every i, load in @loads {
    load.batch.pots.value == if i == 0 { @pots } else { @loads[i - 1].waiting_pots() }
  }
  claim @left == if @loads.last() is some(load) { load.waiting_pots() } else { @pots }

  // Every pot is fired once or left once.
  claim every pot: Pot {
    @loads.sum(load => load.copies(pot, true, load.batch.pots.size)) + @left.count_of(pot)
      == @pots.count_of(pot)
  }

// `temperature` is the one that the potter chose for every firing, if any.
pub data Terms { kiln: Kiln, temperature: Text?, most_firings: Size, min_fill: MinFill = 0 }

fn Schedule.empty(pots: [Pot]) -> Schedule { Schedule { pots, loads: [], left: pots } }

fn Schedule.add(edit self, load: Load) {
  proved require load.batch.pots.value == @left

  prove every pot: Pot {
    load.copies(pot, true, load.batch.pots.size) + load.copies(pot, false, load.batch.pots.size)
      == load.batch.pots.count_of(pot)
  }

  @loads.push(load)
  @left = load.waiting_pots()
}

spec fn Schedule.follows(self, terms: Terms, pots: [Pot]) -> Bool {
  @pots == pots and @loads.size <= terms.most_firings and every load in @loads {
    load.batch.kiln == terms.kiln
      and (terms.temperature is none or terms.temperature == load.batch.temperature)
      and is_big_enough(load, terms.min_fill)
  }
}

// It's the load that a single firing of its pots gets.
spec fn is_single_firing(load: Load, terms: Terms, steps: Int) -> Bool {
  any Firing.best(kiln, pots, labels, asked_steps, min_fill) returned firing {
    kiln == terms.kiln
      and pots == load.batch.pots.value
      and labels == temperatures_to_try(load.batch.pots, terms.temperature)
      and asked_steps == steps
      and min_fill == terms.min_fill
      and firing.new_load == load
  }
}

pub fn Schedule.new_plan(terms: Terms, pots: [Pot], steps: Int) -> Schedule {
  claim if succeeds { result.follows(terms, pots) }
  claim if succeeds {
    every load in result.loads { is_single_firing(load, terms, steps) }
  }

  Schedule.of(terms, pots, (left, labels) => {
    Firing.best(terms.kiln, left, labels, steps, terms.min_fill).new_load
  })
}

// Returns none if one of the old module's plans breaks a rule.
pub fn Schedule.old_plan(terms: Terms, pots: [Pot]) -> Schedule? {
  claim if succeeds and result is some(schedule) { schedule.follows(terms, pots) }

  Schedule.of(
    terms,
    pots,
    (left, labels) => best_old_load(terms, left, labels),
  ) catch BrokenRule(_) {
    none
  }
}

// `next_load` is given the pots that are left, and the temperatures that it may choose among.
fn Schedule.of<E>(
  terms: Terms,
  pots: [Pot],
  next_load: fn([Pot], [Text]) -> Load fails E,
) -> Schedule {
  var schedule = Schedule.empty(pots)
  while schedule.loads.size < terms.most_firings {
    labels = temperatures_to_try(schedule.left, terms.temperature)
    if labels.is_empty() { break }
    load = next_load(schedule.left, labels)
    if load.is_empty() { break }
    schedule.add(load)
  }

  schedule
}

type BrokenRule {}

// As with the new plan, a tie goes to the first temperature, and the load is empty if all are too
// small.
fn best_old_load(terms: Terms, pots: [Pot], labels: [Text]) -> Load {
  require not labels.is_empty()
  claim if succeeds {
    result.batch.kiln == terms.kiln
      and result.batch.pots.value == pots
      and labels.has(result.batch.temperature)
      and keeps_minimum(result, terms.min_fill)
  }

  kiln = terms.kiln
  var batch = Batch(kiln, pots, labels[0]), best = Load.empty(batch)
  for label in labels {
    batch.temperature = label
    plan = OldModule.tallest_first(kiln, kiln.post_circles(), pots, label)
    load = Load.checked(batch, plan) else fail BrokenRule {}
    if is_better(load, best) and not is_too_small(load, terms.min_fill) { best = load }
  }

  best
}
