// What makes one load better than another.
import ./load { Load }
import ./pots { Pot }

// Scores compare field by field, so no amount of bulk makes up for one promised pot.
pub data Score { promised: Int = 0, bulk: Int = 0, pots: Int = 0 }

pub Score is Ordered

pub fn Score.add(edit self, pot: Pot) {
  if pot.is_promised() { @promised += 1 }
  @bulk += pot.bulk()
  @pots += 1
}

spec fn promises_kept(load: Load, pot_count: Int) -> Int {
  range_list(0, pot_count).count(i => load.plan.spots[i] is not none and load.pots[i].is_promised())
}

spec fn bulk_fired(load: Load, pot_count: Int) -> Int {
  range_list(0, pot_count).sum(i => {
    pot = load.pots[i]
    if load.plan.spots[i] is none { 0 } else { pot.diameter * pot.diameter * pot.height }
  })
}

spec fn pots_fired(load: Load, pot_count: Int) -> Int {
  range_list(0, pot_count).count(i => load.plan.spots[i] is not none)
}

// Promised pots count first, then bulk, and then the number of pots.
spec fn merit(load: Load) -> (Int, Int, Int) {
  all = load.pots.size
  (promises_kept(load, all), bulk_fired(load, all), pots_fired(load, all))
}

pub spec fn is_no_worse(load: Load, rival: Load) -> Bool { merit(load) >= merit(rival) }

pub spec fn promised_fired(load: Load) -> Int { promises_kept(load, load.pots.size) }

pub proof fn count_of_only_promised(load: Load) {
  require every i, spot in load.plan.spots { spot is none or load.pots[i].is_promised() }
  claim promised_fired(load) == load.plan.spots.count(spot => spot is not none)
}

pub fn Score.of(load: Load) -> Score {
  claim result.promised == promises_kept(load, load.pots.size)
  claim result.bulk == bulk_fired(load, load.pots.size)
  claim result.pots == pots_fired(load, load.pots.size)

  var score = Score {}
  for i, pot in load.pots {
    invariant score.promised == promises_kept(load, i) and score.bulk == bulk_fired(load, i)
    invariant score.pots == pots_fired(load, i)

    if load.plan.spots[i] is not none { score.add(pot) }
  }

  score
}

expect Score { promised: 1, bulk: 1, pots: 1 } > Score { promised: 0, bulk: 9, pots: 9 }
expect Score { promised: 1, bulk: 9, pots: 1 } > Score { promised: 1, bulk: 1, pots: 9 }
