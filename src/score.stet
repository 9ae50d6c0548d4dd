// What makes one load better than another.
import ./load { Load }
import ./pots { Pot, yes_rank }

// `promised` counts the promised pots of each rank.
pub data Score { promised: Map<Int, Int> = Map(), bulk: Int = 0, pots: Int = 0 }

pub fn Score.add(edit self, pot: Pot) {
  if pot.is_promised() { @promised.get_or_insert(pot.rank(), 0) += 1 }
  @bulk += pot.bulk()
  @pots += 1
}

fn Score.kept(self, rank: Int) -> Int { @promised.get(rank) else 0 }

// The most urgent promise on which they differ decides, so nothing makes up for one such pot.
pub fn Score.beats(self, rival: Score) -> Bool {
  ranks = @promised.keys() + rival.promised.keys()
  if ranks.filter(rank => @kept(rank) != rival.kept(rank)).min() is some(first) {
    return @kept(first) > rival.kept(first)
  }

  (@bulk, @pots) > (rival.bulk, rival.pots)
}

spec fn promises_kept(load: Load, rank: Int, pot_count: Int) -> Int {
  range_list(0, pot_count)
    .count(i => load.plan.spots[i] is not none and load.pots[i].rank() == rank)
}

spec fn bulk_fired(load: Load, pot_count: Int) -> Int {
  range_list(0, pot_count).sum(i => {
    pot = load.pots[i]
    if load.plan.spots[i] is none { 0 } else { pot.diameter * pot.diameter * pot.height }
  })
}

spec fn pots_fired(load: Load, pot_count: Int) -> Int {
  range_list(0, pot_count).count(i => load.plan.spots[i] is not none)
}

pub spec fn kept(load: Load, rank: Int) -> Int { promises_kept(load, rank, load.pots.size) }

// They fire as many pots of each rank up to `last`.
pub spec fn is_level(load: Load, rival: Load, last: Int) -> Bool {
  every rank in 0..=last { kept(load, rank) == kept(rival, rank) }
}

// It fires more pots of some rank up to `last`, and as many of each that's more urgent.
spec fn is_ahead(load: Load, rival: Load, last: Int) -> Bool {
  any rank in 0..=last {
    kept(load, rank) > kept(rival, rank) and is_level(load, rival, rank - 1)
  }
}

pub spec fn keeps_promises_as_well(load: Load, rival: Load, last: Int) -> Bool {
  is_ahead(load, rival, last) or is_level(load, rival, last)
}

spec fn fullness(load: Load) -> (Int, Int) {
  (bulk_fired(load, load.pots.size), pots_fired(load, load.pots.size))
}

// Promised pots count first, date by date, then bulk, and then the number of pots.
pub spec fn is_no_worse(load: Load, rival: Load) -> Bool {
  is_ahead(load, rival, yes_rank)
    or (is_level(load, rival, yes_rank) and fullness(load) >= fullness(rival))
}

pub fn Score.of(load: Load) -> Score {
  claim every rank in 0..=yes_rank { result.kept(rank) == kept(load, rank) }
  claim result.bulk == bulk_fired(load, load.pots.size)
  claim result.pots == pots_fired(load, load.pots.size)

  var score = Score {}
  for i, pot in load.pots {
    invariant every rank in 0..=yes_rank { score.kept(rank) == promises_kept(load, rank, i) }
    invariant score.bulk == bulk_fired(load, i) and score.pots == pots_fired(load, i)

    if load.plan.spots[i] is not none { score.add(pot) }
  }

  score
}

pub fn is_better(load: Load, rival: Load) -> Bool {
  claim result == not is_no_worse(rival, load)
  claim if result { is_no_worse(load, rival) }

  Score.of(load).beats(Score.of(rival))
}
