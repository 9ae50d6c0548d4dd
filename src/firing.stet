// The next firing: the new load at the best temperature, beside the old module's.
import ./batch { Batch }
import ./kiln { Kiln }
import ./load { Load }
import ./old_module { OldModule }
import ./pots { Pot }
import ./score { MinFill, is_better, is_no_worse, keeps_minimum }
import ./stage { Request, has_old_plan, matches_urgent_alone, plan_in_stages }

// A finished answer, which has passed the old module's check. `old_load` is none if that module's
// own plan breaks a rule. Either load is empty if it would have been under `min_fill`.
pub type Firing {
  pub readonly new_load: Load,
  pub readonly old_load: Load?,
  pub readonly min_fill: MinFill,
}
  claim keeps_minimum(@new_load, @min_fill)
  claim if @old_load is some(old_load) {
    old_load.batch == @new_load.batch
      and is_no_worse(@new_load, old_load)
      and keeps_minimum(old_load, @min_fill)
  }

// The old module's objections to the new plan. Since a Load keeps the rules, the two checks differ.
pub data Vetoed { problems: List<Text> }

pub fn Firing.at(request: Request) -> Firing {
  claim if succeeds {
    result.new_load.batch == request.batch and result.min_fill == request.min_fill
  }

  // The old check passed this plan, and was told of the real kiln, posts and pots.
  spec kiln = request.batch.kiln
  claim if succeeds {
    OldModule.check_clearances(
      kiln,
      kiln.post_circles(),
      request.batch.pots,
      result.new_load.plan,
    ) returned []
  }

  claim if succeeds { has_old_plan(result.old_load, request) }

  // Less urgent pots never cost more urgent ones a place. The second claim says that the first
  // one's measure is the very load that a list of just the urgent pots gets.
  claim if succeeds { matches_urgent_alone(result.new_load, request) }
  claim if succeeds {
    any plan_in_stages(asked) returned outcome {
      asked == request
        and outcome.to_fire == result.new_load
        and outcome.old_to_fire == result.old_load
    }
  }

  outcome = plan_in_stages(request)
  problems = old_module_objections(outcome.to_fire)
  if not problems.is_empty() { fail Vetoed { problems } }
  Firing { new_load: outcome.to_fire, old_load: outcome.old_to_fire, min_fill: request.min_fill }
}

fn old_module_objections(load: Load) -> List<Text> {
  kiln = load.batch.kiln
  OldModule.check_clearances(kiln, kiln.post_circles(), load.batch.pots, load.plan)
}

// Fires whichever temperature makes the best load, and the first of them if there's a tie. One
// whose load is too small has an empty one, which any other beats.
pub fn Firing.best(
  kiln: Kiln,
  pots: [Pot],
  temperatures: [Text],
  steps: Int,
  min_fill: MinFill = 0,
) -> Firing {
  require not temperatures.is_empty()
  claim if succeeds {
    result.new_load.batch.kiln == kiln
      and result.new_load.batch.pots.value == pots
      and temperatures.has(result.new_load.batch.temperature)
      and result.min_fill == min_fill
  }

  // Each temperature is tried with all of the pots and the full effort, and none does better.
  claim before Firing.at(asked) {
    asked == Request { batch: Batch(kiln, pots, asked.batch.temperature), steps, min_fill }
  }

  claim if succeeds {
    Firing.at returned result and every label in temperatures {
      any Firing.at(asked) returned other {
        asked.batch.temperature == label and is_no_worse(result.new_load, other.new_load)
      }
    }
  }

  // Less urgent pots can't cost more urgent ones a place by changing the temperature either.
  claim if succeeds {
    every label in temperatures {
      matches_urgent_alone(result.new_load, Request {
        batch: Batch(kiln, pots, label),
        steps,
        min_fill,
      })
    }
  }

  var request = Request { batch: Batch(kiln, pots, temperatures[0]), steps, min_fill }
  var best = Firing.at(request)
  for temperature in temperatures[1..] {
    request.batch.temperature = temperature
    firing = Firing.at(request)
    if is_better(firing.new_load, best.new_load) { best = firing }
  }

  best
}
