// Plans a load in stages, so that less urgent pots can't cost more urgent ones a place.
//
// There's a stage for each date in the list, then one for `yes`, and one for the other pots. Each
// adds its pots to what the stage before it got. `Stage.outcome` has the loads that a stage tries.
import ./batch { Batch }
import ./improve { as_if_all, best_from, improved }
import ./load { Load, keeps_rules }
import ./old_module { OldModule }
import ./pots { Pot, yes_rank }
import ./renumber { among_all_pots }
import ./score {
  MinFill, could_reach, fires_nothing, is_better, is_big_enough, is_level, is_no_worse,
  is_too_small, keeps_minimum, keeps_promises_as_well, reaches, unless_too_small,
}

// All that decides the load at one temperature. `steps` is the effort of one full search.
pub data Request { batch: Batch, steps: Int, min_fill: MinFill = 0 }

// What a stage ends with. The two loads to fire are empty if they'd be under the minimum.
pub type Outcome {
  pub readonly to_fire: Load,
  pub readonly old_to_fire: Load?,  // none if the old module's plan breaks a rule
  any_size: Load,                   // the best with no minimum, which later pots may yet fill
  is_tight: Bool,                   // this stage or an earlier one did better without the dates
}

// All but the least urgent pots are planned first, just as if they were the whole list, and the
// last stage can then only add to that.
pub fn plan_in_stages(request: Request) -> Outcome {
  claim if succeeds { result.answers(request) }
  claim if succeeds { has_old_plan(result.old_to_fire, request) }
  claim if succeeds {
    every pot in request.batch.pots {
      if up_to(request.batch.pots, pot.rank()) != request.batch.pots.value {
        matches_alone(result.to_fire, request, pot.rank())
      }
    }
  }

  (batch, pots) = (request.batch, request.batch.pots[..])
  rank = pots.map(pot => pot.rank()).max() else 0
  urgent = pots.filter(pot => pot.rank() < rank)
  prove every pot in pots { pot.rank() <= rank }
  prove every pot in pots {
    if pot.rank() < rank {
      urgent.has(pot) and up_to(urgent, pot.rank()) == up_to(pots, pot.rank())
    } else {
      up_to(pots, pot.rank()) == pots
    }
  } by {
    up_to_is_among_urgent(pots, rank, pot.rank())
  }

  if urgent.is_empty() {
    return Stage.new(request, rank, Start.empty(batch)).outcome()
  }

  earlier = plan_in_stages(Request { ..request, batch: batch.with_pots(urgent) })
  outcome = Stage.new(request, rank, Start.after(earlier, request, rank)).outcome()
  prove keeps_promises_as_well(outcome.to_fire, earlier.to_fire, yes_rank)
  outcome
}

// The outcome of the stage before, as loads in which this stage's pots wait.
type Start { to_fire: Load, any_size: Load, is_tight: Bool }

fn Start.empty(batch: Batch) -> Start {
  Start { to_fire: Load.empty(batch), any_size: Load.empty(batch), is_tight: false }
}

fn Start.after(earlier: Outcome, request: Request, rank: Int) -> Start {
  proved require earlier.answers(request.only_up_to(rank - 1))
  claim result.suits(request) and is_level(result.to_fire, earlier.to_fire, yes_rank)

  Start {
    to_fire: among_all_pots(earlier.to_fire, request.batch, rank),
    any_size: among_all_pots(earlier.any_size, request.batch, rank),
    is_tight: earlier.is_tight,
  }
}

type Stage {
  request: read Request,
  rank: Int,  // of the pots that it adds, which are the request's least urgent
  start: Start,
  loadable: List<Pot>,  // the pots of this stage and the earlier ones that a load could have
  old_any_size: Load?,  // the old module's load, or none if it breaks a rule
}
  claim @start.suits(@request)
  claim if @old_any_size is some(load) { load.batch == @request.batch }

fn Stage.new(request: Request, rank: Int, take start: Start) -> Stage {
  proved require start.suits(request)

  (batch, kiln) = (request.batch, request.batch.kiln)
  old_plan = OldModule.tallest_first(kiln, kiln.post_circles(), batch.pots, batch.temperature)
  loadable = batch.pots.filter(pot => batch.could_load(pot))
  Stage { request, rank, start, loadable, old_any_size: Load.checked(batch, old_plan) }
}

// A stage tries up to four loads, in this order, and one wins only if it's better than those before
// it. The first is always tried. Each of the others is none unless it's called for.
fn Stage.outcome(self) -> Outcome {
  claim result.answers(@request) and is_no_worse(result.to_fire, @start.to_fire)
  claim (result.old_to_fire is none) == (@old_any_size is none)
  claim if @old_any_size is some(planned) and result.old_to_fire is some(held) {
    if is_big_enough(planned, @request.min_fill) { held == planned } else { fires_nothing(held) }
  }

  // The first two pay no heed to the minimum.
  by_date = @try_by_date()
  any_size = better_of(by_date, @try_as_all_yes(by_date))
  is_tight = @start.is_tight or is_better(any_size, by_date)

  // The other two are for when the minimum has emptied that load, or favors another.
  old_to_fire = @old_any_size.map(load => unless_too_small(load, @request.min_fill))
  var to_fire = unless_too_small(any_size, @request.min_fill)
  to_fire = better_of(to_fire, @try_from_rival(to_fire, old_to_fire))
  to_fire = better_of(to_fire, @try_without_promises(to_fire))

  Outcome { to_fire, old_to_fire, any_size, is_tight }
}

fn better_of(take load: Load, take other: Load?) -> Load {
  claim result == load or result == other
  claim is_no_worse(result, load) and if other is some(rival) { is_no_worse(result, rival) }

  if take other is some(rival) and is_better(rival, load) { rival } else { load }
}

// Adds this stage's pots to the earlier ones' load, unless the old module's is better.
fn Stage.try_by_date(self) -> Load {
  best_from(@start.any_size, @old_any_size, @steps_for_adding())
}

// Pots that are loaded date by date may not all go in, though they would if they were all `yes`. So
// this plans them afresh as such a list. It isn't tried once a more urgent pot has been left out,
// or every later date would cost a full search.
fn Stage.try_as_all_yes(self, by_date: Load) -> Load? {
  left_out = by_date.left_out_pots()
  is_called_for = not left_out.is_empty()
    and not left_out.any(pot => pot.rank() < @rank)
    and @loadable.any(pot => @has_earlier_date(pot))
    and @request.batch.kiln.has_space_for(@loadable)
  if not is_called_for { return none }

  as_if_all(:yes, @request.batch, @old_any_size, @request.steps)
}

// The load to fire mustn't be worse than the old module's, or than what the more urgent pots would
// fire by themselves. If it is, this adds what it can to the better of those.
fn Stage.try_from_rival(self, to_fire: Load, old_to_fire: Load?) -> Load? {
  rival = better_of(@start.to_fire, old_to_fire)
  if not is_better(rival, to_fire) { return none }

  improved(rival, @steps_for_adding(), @request.min_fill)
}

// If nothing would be fired, it may be promised pots that keep the load small. So this plans the
// pots afresh with no promises, and if that's big enough, adds what it can. It takes the old load
// of any size, which a spare shelf may make big enough. With no pots to add, the stage before has
// tried all this.
fn Stage.try_without_promises(self, to_fire: Load) -> Load? {
  (batch, steps, min_fill) = (@request.batch, @request.steps, @request.min_fill)
  is_called_for = to_fire.is_empty()
    and @has_pots_to_add()
    and @loadable.any(pot => pot.is_promised())
    and could_reach(batch.kiln, @loadable, min_fill)
  if not is_called_for { return none }

  fullest = as_if_all(:no, batch, @old_any_size, steps)
  if is_too_small(fullest, min_fill) { none } else { improved(fullest, steps, min_fill) }
}

// Once the kiln is nearly full, a full search for every later date would take too long.
const nearly_full_step_divisor = 20

// The effort for a try that adds to a load. One that plans afresh gets a full search, as a list of
// such pots would.
fn Stage.steps_for_adding(self) -> Int {
  if not @has_pots_to_add() { return 0 }
  is_nearly_full =
    @start.is_tight or @start.any_size.left_out_pots().any(pot => @has_earlier_date(pot))
  if is_nearly_full { @request.steps / nearly_full_step_divisor } else { @request.steps }
}

fn Stage.has_pots_to_add(self) -> Bool { @loadable.any(pot => pot.rank() == @rank) }

fn Stage.has_earlier_date(self, pot: Pot) -> Bool { pot.promise is :due(_) and pot.rank() < @rank }

// The rest of this file is what the claims above say.

// The loads are for the request's batch, and those to fire keep its minimum. The new one is no
// worse than the old, and a load that's big enough is never held back.
pub spec fn Outcome.answers(self, request: Request) -> Bool {
  @to_fire.batch == request.batch
    and @any_size.batch == request.batch
    and keeps_minimum(@to_fire, request.min_fill)
    and (if is_big_enough(@any_size, request.min_fill) { is_no_worse(@to_fire, @any_size) })
    and if @old_to_fire is some(old_load) {
      old_load.batch == request.batch
        and keeps_minimum(old_load, request.min_fill)
        and is_no_worse(@to_fire, old_load)
    }
}

spec fn Start.suits(self, request: Request) -> Bool {
  @to_fire.batch == request.batch
    and @any_size.batch == request.batch
    and keeps_minimum(@to_fire, request.min_fill)
}

// The old load is the old module's plan for the batch, and is left out only if it breaks a rule.
// It's emptied only if it's too small.
pub spec fn has_old_plan(old_load: Load?, request: Request) -> Bool {
  any OldModule.tallest_first(kiln, posts, pots, temperature) returned plan {
    Batch(kiln, pots, temperature) == request.batch
      and posts == kiln.post_circles()
      and if old_load is some(load) {
        keeps_rules(request.batch, plan)
          and if reaches(request.batch, plan, request.min_fill) {
            load.plan == plan
          } else {
            fires_nothing(load)
          }
      } else {
        not keeps_rules(request.batch, plan)
      }
  }
}

// For each promise, the pots up to there were planned by themselves, and `load` does as well by
// them.
pub spec fn matches_urgent_alone(load: Load, request: Request) -> Bool {
  every pot in request.batch.pots {
    if pot.is_promised() { matches_alone(load, request, pot.rank()) }
  }
}

spec fn matches_alone(load: Load, request: Request, last: Int) -> Bool {
  any plan_in_stages(asked) returned alone {
    asked == request.only_up_to(last) and keeps_promises_as_well(load, alone.to_fire, last)
  }
}

spec fn Request.only_up_to(self, last: Int) -> Request {
  Request { ..self, batch: Batch { ..@batch, pots: Frozen.of(up_to(@batch.pots, last)) } }
}

spec fn up_to(pots: [Pot], last: Int) -> [Pot] { pots.filter(pot => pot.rank() <= last) }

proof fn up_to_is_among_urgent(pots: [Pot], last: Int, rank: Int) {
  claim if rank < last {
    up_to(pots.filter(pot => pot.rank() < last), rank) == up_to(pots, rank)
  }
}
