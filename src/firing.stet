// The new load for the next firing, beside the one that the old module would have made.
import ./kiln { Kiln }
import ./load { Load, Plan, Spot, keeps_rules }
import ./old_module { OldModule }
import ./pots { Pot }
import ./score { count_of_only_promised, is_better, is_no_worse, promised_fired }
import ./search { search }

// `old_load` is none if the old module's plan breaks a rule.
pub type Firing { pub readonly new_load: Load, pub readonly old_load: Load? }
  claim if @old_load is some(old_load) {
    old_load.kiln == @new_load.kiln
      and old_load.pots == @new_load.pots
      and old_load.temperature == @new_load.temperature
      and is_no_worse(@new_load, old_load)
  }

// The old module's objections to the new plan. Since a Load keeps the rules, the two checks differ.
pub data Vetoed { problems: List<Text> }

pub fn Firing.at(kiln: Kiln, pots: [Pot], temperature: Str, steps: Int) -> Firing {
  claim if succeeds {
    result.new_load.kiln == kiln
      and result.new_load.pots == pots
      and result.new_load.temperature == temperature
  }

  // The old check passed this plan, and was told of the real kiln, posts and pots.
  claim if succeeds {
    OldModule.check_clearances(kiln, kiln.post_circles(), pots, result.new_load.plan) returned []
  }

  // The old load is the old module's plan for these pots, and is left out only if it breaks a rule.
  claim if succeeds {
    any OldModule.tallest_first(
      asked_kiln, asked_posts, asked_pots, asked_temperature,
    ) returned plan {
      asked_kiln == kiln
        and asked_posts == kiln.post_circles()
        and asked_pots == pots
        and asked_temperature == temperature
        and if result.old_load is some(old_load) {
          old_load.plan == plan
        } else {
          not keeps_rules(kiln, pots, temperature, plan)
        }
    }
  }

  // Other pots never cost a promised pot its place. The second claim says that the first one's
  // measure is the very load that a list of just the promised pots gets.
  claim if succeeds {
    matches_promised_alone(result.new_load, kiln, pots, temperature, steps)
  }

  claim if succeeds and pots.all(pot => pot.is_promised()) {
    Firing.starting_from(Load.empty(kiln, pots, temperature), steps) returned result
  }

  // The promised pots are planned by themselves first, and the others can then only add to that.
  promised = pots.filter(pot => pot.is_promised())
  prove if pots.any(pot => pot.is_promised()) { promised.size > 0 }
  prove if promised.size == pots.size { promised == pots }
  prove if promised.size < pots.size { pots.any(pot => not pot.is_promised()) }
  var start = Load.empty(kiln, pots, temperature), effort = steps
  if 0 < promised.size < pots.size {
    alone = Firing.starting_from(Load.empty(kiln, promised, temperature), steps)
    start = among_all_pots(alone.new_load, pots)
    if not pots.any(pot => not pot.is_promised() and start.could_take(pot)) { effort = 0 }
  }

  firing = Firing.starting_from(start, effort)
  problems = OldModule.check_clearances(kiln, kiln.post_circles(), pots, firing.new_load.plan)
  if not problems.is_empty() { fail Vetoed { problems } }
  firing
}

// Any promised pots were planned by themselves at this temperature, and `load` fires as many.
spec fn matches_promised_alone(
  load: Load,
  kiln: Kiln,
  pots: [Pot],
  temperature: Str,
  steps: Int,
) -> Bool {
  pots.all(pot => not pot.is_promised())
    or any Firing.starting_from(start, effort) returned alone {
      start == Load.empty(kiln, pots.filter(pot => pot.is_promised()), temperature)
        and effort == steps
        and promised_fired(load) >= promised_fired(alone.new_load)
    }
}

// The new load is the best of `start`, what the search makes of it, and the old module's plan.
fn Firing.starting_from(start: Load, steps: Int) -> Firing {
  claim if succeeds {
    result.new_load.kiln == start.kiln
      and result.new_load.pots == start.pots
      and result.new_load.temperature == start.temperature
      and is_no_worse(result.new_load, start)
  }

  (kiln, pots, temperature) = (start.kiln, start.pots[..], start.temperature[..])
  old_plan = OldModule.tallest_first(kiln, kiln.post_circles(), pots, temperature)
  old_load = Load.checked(kiln, pots, temperature, old_plan)

  var new_load = Load.checked(kiln, pots, temperature, search(start, steps))
    else panic("the search only makes plans that keep the rules")
  if is_better(start, new_load) { new_load = start }
  if old_load is some(rival) and is_better(rival, new_load) { new_load = rival }
  Firing { new_load, old_load }
}

// Turns a load of just the promised pots into one of all the pots, in which the others wait.
fn among_all_pots(alone: Load, pots: [Pot]) -> Load {
  proved require alone.pots == pots.filter(pot => pot.is_promised())
  claim result.kiln == alone.kiln
    and result.pots == pots
    and result.temperature == alone.temperature
  claim promised_fired(result) == promised_fired(alone)

  var spots = List<Spot?>(), next = 0
  for at, pot in pots {
    invariant spots.size == at and next == pots[..at].count(each => each.is_promised())
    invariant every i, spot in spots { spot is none or pots[i].is_promised() }
    invariant spots.count(spot => spot is not none)
      == alone.plan.spots[..next].count(spot => spot is not none)

    if pot.is_promised() {
      spots.push(alone.plan.spots[next])
      next += 1
    } else {
      spots.push(none)
    }
  }

  load = Load.checked(alone.kiln, pots, alone.temperature, Plan { ..alone.plan, spots })
    else panic("pots that wait can't break a rule")

  // Both loads hold only promised pots, and the loop kept the number of spots that are taken.
  proof count_of_only_promised(alone)
  proof count_of_only_promised(load)
  load
}

// Fires whichever temperature makes the best load, and the first of them if there's a tie.
pub fn Firing.best(kiln: Kiln, pots: [Pot], temperatures: [Text], steps: Int) -> Firing {
  require not temperatures.is_empty()
  claim if succeeds {
    result.new_load.kiln == kiln
      and result.new_load.pots == pots
      and temperatures.has(result.new_load.temperature)
  }

  // Each temperature is tried with all of the pots and the full effort, and none does better.
  claim before Firing.at(asked_kiln, asked_pots, _, asked_steps) {
    asked_kiln == kiln and asked_pots == pots and asked_steps == steps
  }

  claim if succeeds {
    Firing.at returned result and every label in temperatures {
      any Firing.at(temperature: tried) returned other {
        tried == label and is_no_worse(result.new_load, other.new_load)
      }
    }
  }

  // Other pots can't cost a promised pot its place by changing the temperature either.
  claim if succeeds {
    every label in temperatures {
      matches_promised_alone(result.new_load, kiln, pots, label, steps)
    }
  }

  var best = Firing.at(kiln, pots, temperatures[0], steps)
  for temperature in temperatures[1..] {
    firing = Firing.at(kiln, pots, temperature, steps)
    if is_better(firing.new_load, best.new_load) { best = firing }
  }

  best
}
