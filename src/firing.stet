// The new load for the next firing, beside the one that the old module would have made.
import ./batch { Batch }
import ./improve { as_if_all, best_from, improved }
import ./kiln { Kiln }
import ./load { Load, keeps_rules }
import ./old_module { OldModule }
import ./pots { Pot, yes_rank }
import ./renumber { among_all_pots }
import ./score {
  MinFill, could_reach, fires_nothing, is_better, is_big_enough, is_no_worse, is_too_small,
  keeps_minimum, keeps_promises_as_well, reaches, unless_too_small,
}

// `old_load` is none if the old module's plan breaks a rule. Either load is empty if it would have
// been under `min_fill`.
pub type Firing {
  pub readonly new_load: Load,
  pub readonly old_load: Load?,
  pub readonly min_fill: MinFill,
}
  claim keeps_minimum(@new_load, @min_fill)
  claim if @old_load is some(old_load) {
    old_load.batch == @new_load.batch
      and is_no_worse(@new_load, old_load)
      and keeps_minimum(old_load, @min_fill)
  }

// All that decides the load at one temperature. `steps` is the effort of one full search.
pub data Request { batch: Batch, steps: Int, min_fill: MinFill = 0 }

// The old module's objections to the new plan. Since a Load keeps the rules, the two checks differ.
pub data Vetoed { problems: List<Text> }

pub fn Firing.at(request: Request) -> Firing {
  claim if succeeds {
    result.new_load.batch == request.batch and result.min_fill == request.min_fill
  }

  // The old check passed this plan, and was told of the real kiln, posts and pots.
  spec kiln = request.batch.kiln
  claim if succeeds {
    OldModule.check_clearances(
      kiln,
      kiln.post_circles(),
      request.batch.pots,
      result.new_load.plan,
    ) returned []
  }

  claim if succeeds { has_old_plan(result, request.batch) }

  // Less urgent pots never cost more urgent ones a place. The second claim says that the first
  // one's measure is the very load that a list of just the urgent pots gets.
  claim if succeeds { matches_urgent_alone(result.new_load, request) }
  claim if succeeds {
    any Stage.plan(asked) returned stage { asked == request and stage.firing == result }
  }

  batch = request.batch
  firing = Stage.plan(request).firing
  problems = OldModule.check_clearances(
    batch.kiln,
    batch.kiln.post_circles(),
    batch.pots,
    firing.new_load.plan,
  )
  if not problems.is_empty() { fail Vetoed { problems } }
  firing
}

// The old load is the old module's plan for these pots, and is left out only if it breaks a rule.
// It's emptied only if it's too small.
spec fn has_old_plan(firing: Firing, batch: Batch) -> Bool {
  any OldModule.tallest_first(
    asked_kiln, asked_posts, asked_pots, asked_temperature,
  ) returned plan {
    Batch { kiln: asked_kiln, pots: asked_pots, temperature: asked_temperature } == batch
      and asked_posts == batch.kiln.post_circles()
      and if firing.old_load is some(old_load) {
        keeps_rules(batch, plan)
          and if reaches(batch, plan, firing.min_fill) {
            old_load.plan == plan
          } else {
            fires_nothing(old_load)
          }
      } else {
        not keeps_rules(batch, plan)
      }
  }
}

// For each promise, the pots up to there were planned by themselves at this temperature, and `load`
// does as well by them.
spec fn matches_urgent_alone(load: Load, request: Request) -> Bool {
  every pot in request.batch.pots {
    if pot.is_promised() { matches_alone(load, request, pot.rank()) }
  }
}

spec fn matches_alone(load: Load, request: Request, last: Int) -> Bool {
  any Stage.plan(asked) returned alone {
    asked == request.only_up_to(last) and keeps_promises_as_well(load, alone.firing.new_load, last)
  }
}

spec fn Request.only_up_to(self, last: Int) -> Request {
  Request { ..self, batch: Batch { ..@batch, pots: up_to(@batch.pots, last) } }
}

spec fn up_to(pots: [Pot], last: Int) -> [Pot] { pots.filter(pot => pot.rank() <= last) }

// The firing for some of the pots. `unlimited` is the load that they'd get with no minimum. It's
// kept even if it's too small, since less urgent pots may yet fill it. `is_tight` says that this
// stage or an earlier one did better by ignoring the dates.
type Stage { firing: Firing, unlimited: Load, is_tight: Bool = false }
  claim @unlimited.batch == @firing.new_load.batch

  // A load that's big enough is never held back.
  claim if is_big_enough(@unlimited, @firing.min_fill) { is_no_worse(@firing.new_load, @unlimited) }

// All but the least urgent pots are planned first, just as if they were the whole list, and the
// rest can then only add to that.
fn Stage.plan(request: Request) -> Stage {
  claim if succeeds {
    result.firing.new_load.batch == request.batch and result.firing.min_fill == request.min_fill
  }

  claim if succeeds { has_old_plan(result.firing, request.batch) }
  claim if succeeds {
    every pot in request.batch.pots {
      if up_to(request.batch.pots, pot.rank()) != request.batch.pots {
        matches_alone(result.firing.new_load, request, pot.rank())
      }
    }
  }

  (batch, steps, min_fill) = (request.batch, request.steps, request.min_fill)
  pots = batch.pots[..]
  last = pots.map(pot => pot.rank()).max() else 0
  urgent = pots.filter(pot => pot.rank() < last)
  prove every pot in pots { pot.rank() <= last }
  prove every pot in pots {
    if pot.rank() < last {
      urgent.has(pot) and up_to(urgent, pot.rank()) == up_to(pots, pot.rank())
    } else {
      up_to(pots, pot.rank()) == pots
    }
  } by {
    up_to_is_among_urgent(pots, last, pot.rank())
  }

  if urgent.is_empty() {
    empty = Load.empty(batch)
    firing = Firing.starting_from(empty, steps)
    return firing.held_to(min_fill, empty, steps).or_fullest(firing, last, steps)
  }

  alone =
    Stage.plan(Request { ..request, batch: Batch { ..batch, kiln: copy batch.kiln, pots: urgent } })
  start = among_all_pots(alone.unlimited, batch, last)
  urgent_load = among_all_pots(alone.firing.new_load, batch, last)
  prove is_big_enough(urgent_load, min_fill) == is_big_enough(alone.firing.new_load, min_fill)
  stage_steps = effort(start, last, alone.is_tight, steps)
  by_date = Firing.starting_from(start, stage_steps)
  firing = by_date.or_undated(last, steps)
  stage = firing.held_to(min_fill, urgent_load, stage_steps).or_fullest(firing, last, steps)
  prove keeps_promises_as_well(stage.firing.new_load, alone.firing.new_load, yes_rank)
  Stage { ..stage, is_tight: alone.is_tight or is_better(firing.new_load, by_date.new_load) }
}

proof fn up_to_is_among_urgent(pots: [Pot], last: Int, rank: Int) {
  claim if rank < last {
    up_to(pots.filter(pot => pot.rank() < last), rank) == up_to(pots, rank)
  }
}

// The steps to spend on adding the pots of rank `last` to `start`. If a dated pot has found no room
// already, or it took ignoring the dates, the kiln is nearly full, and a full search for every
// later date would take too long.
fn effort(start: Load, last: Int, is_tight: Bool, steps: Int) -> Int {
  wanted = start.left().filter(pot => start.batch.could_load(pot))
  if not wanted.any(pot => pot.rank() == last) { return 0 }
  is_full = is_tight or wanted.any(pot => pot.promise is :due(_) and pot.rank() < last)
  if is_full { steps / 20 } else { steps }
}

fn Firing.starting_from(start: Load, steps: Int) -> Firing {
  claim if succeeds {
    result.new_load.batch == start.batch
      and is_no_worse(result.new_load, start)
      and result.min_fill == 0
  }

  batch = start.batch
  old_plan =
    OldModule.tallest_first(batch.kiln, batch.kiln.post_circles(), batch.pots, batch.temperature)
  old_load = Load.checked(batch, old_plan)

  Firing { new_load: best_from(start, old_load, steps), old_load, min_fill: 0 }
}

// Pots that are loaded date by date may not all go in, though they would if they were all `yes`. So
// this tries that too, with the full `steps` that such a list would get. It isn't tried once a more
// urgent pot has been left out, or every later date would cost a whole search.
fn Firing.or_undated(self, last: Int, steps: Int) -> Firing {
  proved require @min_fill == 0
  claim result.new_load.batch == @new_load.batch and is_no_worse(result.new_load, @new_load)
  claim result.old_load == @old_load

  load = @new_load
  wanted = load.batch.pots.filter(pot => load.batch.could_load(pot))
  left = load.left().filter(pot => load.batch.could_load(pot))
  if left.is_empty()
      or left.any(pot => pot.rank() < last)
      or not wanted.any(pot => pot.promise is :due(_) and pot.rank() < last)
      or not load.batch.kiln.has_space_for(wanted) {
    return self
  }

  undated = as_if_all(:yes, load.batch, @old_load, steps)
  if is_better(undated, load) { Firing { ..self, new_load: undated } } else { self }
}

// Empties each load that's too small. That mustn't leave the new one worse than the old, or than
// `urgent_load`, which the more urgent pots would get by themselves. If it would, the better of
// those takes its place, with whatever the search can add.
fn Firing.held_to(self, min_fill: MinFill, urgent_load: Load, steps: Int) -> Stage {
  proved require urgent_load.batch == @new_load.batch and keeps_minimum(urgent_load, min_fill)
  claim result.unlimited == @new_load and result.firing.min_fill == min_fill
  claim is_no_worse(result.firing.new_load, urgent_load)
  claim (result.firing.old_load is none) == (@old_load is none)
  claim if @old_load is some(planned) and result.firing.old_load is some(held) {
    if is_big_enough(planned, min_fill) { held == planned } else { fires_nothing(held) }
  }

  var new_load = unless_too_small(@new_load, min_fill)
  old_load = @old_load.map(load => unless_too_small(load, min_fill))
  rival = if old_load is some(load) and is_better(load, urgent_load) { load } else { urgent_load }
  if is_better(rival, new_load) { new_load = improved(rival, steps, min_fill) }
  Stage { firing: Firing { new_load, old_load, min_fill }, unlimited: @new_load }
}

// If nothing would be fired, it may be promised pots that keep the load small. So this starts again
// from the load that the pots would get with no promises, if that's big enough. It gets the full
// `steps`, as that list would. With no pot of rank `last` to load, the stage before has tried it.
// `unheld` still has the old load that was too small, which a spare shelf may make big enough.
fn Stage.or_fullest(take self, unheld: Firing, last: Int, steps: Int) -> Stage {
  proved require unheld.new_load.batch == @firing.new_load.batch
  claim result.firing.new_load.batch == @firing.new_load.batch
    and is_no_worse(result.firing.new_load, @firing.new_load)
  claim result.firing.old_load == @firing.old_load and result.firing.min_fill == @firing.min_fill

  (load, min_fill) = (@firing.new_load, @firing.min_fill)
  if load.shelves_used() > 0 { return self }

  wanted = load.batch.pots.filter(pot => load.batch.could_load(pot))
  if not wanted.any(pot => pot.rank() == last)
      or not wanted.any(pot => pot.is_promised())
      or not could_reach(load.batch.kiln, wanted, min_fill) {
    return self
  }

  fullest = as_if_all(:no, load.batch, unheld.old_load, steps)
  if is_too_small(fullest, min_fill) or not is_better(fullest, load) { return self }
  Stage { ..self, firing: Firing { ..@firing, new_load: improved(fullest, steps, min_fill) } }
}

// Fires whichever temperature makes the best load, and the first of them if there's a tie. One
// whose load is too small has an empty one, which any other beats.
pub fn Firing.best(
  kiln: Kiln,
  pots: [Pot],
  temperatures: [Text],
  steps: Int,
  min_fill: MinFill = 0,
) -> Firing {
  require not temperatures.is_empty()
  claim if succeeds {
    result.new_load.batch.kiln == kiln
      and result.new_load.batch.pots == pots
      and temperatures.has(result.new_load.batch.temperature)
      and result.min_fill == min_fill
  }

  // Each temperature is tried with all of the pots and the full effort, and none does better.
  claim before Firing.at(asked) {
    asked == Request { batch: Batch { ..asked.batch, kiln, pots }, steps, min_fill }
  }

  claim if succeeds {
    Firing.at returned result and every label in temperatures {
      any Firing.at(asked) returned other {
        asked.batch.temperature == label and is_no_worse(result.new_load, other.new_load)
      }
    }
  }

  // Less urgent pots can't cost more urgent ones a place by changing the temperature either.
  claim if succeeds {
    every label in temperatures {
      batch = Batch { kiln, pots, temperature: label }
      matches_urgent_alone(result.new_load, Request { batch, steps, min_fill })
    }
  }

  var request = Request {
    batch: Batch { kiln, pots, temperature: temperatures[0] },
    steps,
    min_fill,
  }

  var best = Firing.at(request)
  for temperature in temperatures[1..] {
    request.batch.temperature = temperature
    firing = Firing.at(request)
    if is_better(firing.new_load, best.new_load) { best = firing }
  }

  best
}
