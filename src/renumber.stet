// A plan goes by each pot's index in its list, so it has to be renumbered for a longer list.
import ./batch { Batch }
import ./load { Load, Plan, Spot }
import ./pots { Pot, yes_rank }
import ./score { bulk_fired, fired_of_rank, fires_nothing, is_level }

// Turns a load of just the pots ranked before `last` into one of all the pots, in which the others
// wait.
pub fn among_all_pots(alone: Load, batch: Batch, last: Int) -> Load {
  proved require alone.batch == batch.with_pots(batch.pots.filter(pot => pot.rank() < last))
  claim result.batch == batch
  claim is_level(result, alone, yes_rank)
  claim bulk_fired(batch.pots, result.plan.spots, batch.pots.size)
    == bulk_fired(alone.batch.pots, alone.plan.spots, alone.batch.pots.size)
  claim if fires_nothing(alone) { fires_nothing(result) }

  pots = batch.pots[..]
  var spots = List<Spot?>(), next = 0
  for at, pot in pots {
    invariant spots.size == at and next == pots[..at].count(each => each.rank() < last)
    invariant every rank: Int {
      fired_of_rank(pots, spots, rank, at)
        == fired_of_rank(alone.batch.pots, alone.plan.spots, rank, next)
    }

    invariant bulk_fired(pots, spots, at) == bulk_fired(alone.batch.pots, alone.plan.spots, next)

    if pot.rank() < last {
      proof place_among_urgent(pots, last, at)
      spots.push(alone.plan.spots[next])
      next += 1
    } else {
      spots.push(none)
    }
  }

  Load.checked(batch, Plan { ..alone.plan, spots }) else panic("pots that wait can't break a rule")
}

proof fn place_among_urgent(pots: [Pot], last: Int, at: Int) {
  require 0 <= at < pots.size, pots[at].rank() < last
  claim pots.filter(pot => pot.rank() < last).get(pots[..at].count(pot => pot.rank() < last))
    == pots[at]

  filter_join(pots[..at], pots[at..], pot => pot.rank() < last)
  filter_join([pots[at]], pots[at + 1..], pot => pot.rank() < last)
}
