// What makes one load better than another.
import ./load { Load }
import ./pots { Pot }

// Scores compare field by field, so no amount of bulk makes up for one promised pot.
pub data Score { promised: Int = 0, bulk: Int = 0, pots: Int = 0 }

pub Score is Ordered

pub fn Score.add(edit self, pot: Pot) {
  if pot.is_promised { @promised += 1 }
  @bulk += pot.bulk()
  @pots += 1
}

pub fn Score.of(load: Load) -> Score {
  var score = Score {}
  for i, pot in load.pots {
    if load.plan.spots[i] is not none { score.add(pot) }
  }

  score
}

expect Score { promised: 1, bulk: 1, pots: 1 } > Score { promised: 0, bulk: 9, pots: 9 }
expect Score { promised: 1, bulk: 9, pots: 1 } > Score { promised: 1, bulk: 1, pots: 9 }
