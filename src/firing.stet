// The new load for the next firing, beside the one that the old module would have made.
import ./kiln { Kiln }
import ./load { Load, keeps_rules }
import ./old_module { OldModule }
import ./pots { Pot }
import ./score { Score, is_no_worse }
import ./search { search }

// `old_load` is none if the old module's plan breaks a rule.
pub type Firing { pub readonly new_load: Load, pub readonly old_load: Load? }
  claim if @old_load is some(old_load) {
    old_load.kiln == @new_load.kiln
      and old_load.pots == @new_load.pots
      and old_load.temperature == @new_load.temperature
      and is_no_worse(@new_load, old_load)
  }

// The old module's objections to the new plan. Since a Load keeps the rules, the two checks differ.
pub data Vetoed { problems: List<Text> }

pub fn Firing.at(kiln: Kiln, pots: [Pot], temperature: Str, steps: Int) -> Firing {
  claim if succeeds {
    result.new_load.kiln == kiln
      and result.new_load.pots == pots
      and result.new_load.temperature == temperature
  }

  claim if succeeds {
    OldModule.check_clearances(plan: result.new_load.plan) returned []
  }

  // The old load is the old module's plan for these pots, and is left out only if it breaks a rule.
  claim if succeeds {
    any OldModule.tallest_first(
      asked_kiln, asked_posts, asked_pots, asked_temperature,
    ) returned plan {
      asked_kiln == kiln
        and asked_posts == kiln.post_circles()
        and asked_pots == pots
        and asked_temperature == temperature
        and if result.old_load is some(old_load) {
          old_load.plan == plan
        } else {
          not keeps_rules(kiln, pots, temperature, plan)
        }
    }
  }

  posts = kiln.post_circles()
  old_plan = OldModule.tallest_first(kiln, posts, pots, temperature)
  old_load = Load.checked(kiln, pots, temperature, old_plan)

  var new_load = Load.checked(kiln, pots, temperature, search(kiln, pots, temperature, steps))
    else panic("the search only makes plans that keep the rules")
  if old_load is some(rival) and Score.of(rival) > Score.of(new_load) { new_load = rival }

  problems = OldModule.check_clearances(kiln, posts, pots, new_load.plan)
  if not problems.is_empty() { fail Vetoed { problems } }
  Firing { new_load, old_load }
}

// Fires whichever temperature makes the best load, and the first of them if there's a tie.
pub fn Firing.best(kiln: Kiln, pots: [Pot], temperatures: [Text], steps: Int) -> Firing {
  require not temperatures.is_empty()
  claim if succeeds {
    result.new_load.kiln == kiln
      and result.new_load.pots == pots
      and temperatures.has(result.new_load.temperature)
  }

  // Each temperature is tried with all of the pots and the full effort, and none does better.
  claim before Firing.at(asked_kiln, asked_pots, _, asked_steps) {
    asked_kiln == kiln and asked_pots == pots and asked_steps == steps
  }

  claim if succeeds {
    Firing.at returned result and every label in temperatures {
      any Firing.at(temperature: tried) returned other {
        tried == label and is_no_worse(result.new_load, other.new_load)
      }
    }
  }

  var best = Firing.at(kiln, pots, temperatures[0], steps)
  for temperature in temperatures[1..] {
    firing = Firing.at(kiln, pots, temperature, steps)
    if Score.of(firing.new_load) > Score.of(best.new_load) { best = firing }
  }

  best
}
