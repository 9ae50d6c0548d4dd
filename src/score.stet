// What makes one load better than another, and how full it is.
import ./batch { Batch }
import ./kiln { Kiln }
import ./load { Load, Plan, Spot }
import ./pots { Pot, yes_rank }

// `promised` counts the promised pots of each rank.
pub data Score { promised: Map<Int, Int> = Map(), bulk: Int = 0, pots: Int = 0 }

pub fn Score.add(edit self, pot: Pot) {
  if pot.is_promised() { @promised.get_or_insert(pot.rank(), 0) += 1 }
  @bulk += pot.bulk()
  @pots += 1
}

fn Score.kept(self, rank: Int) -> Int { @promised.get(rank) else 0 }

// The most urgent rank of which they have different numbers of pots.
fn Score.first_difference(self, rival: Score) -> Int? {
  claim if result is some(first) { @kept(first) != rival.kept(first) }
  claim every rank: Int {
    if @kept(rank) != rival.kept(rank) { result is some(first) and first <= rank }
  }

  ranks = @promised.keys() + rival.promised.keys()
  ranks.filter(rank => @kept(rank) != rival.kept(rank)).min()
}

// Nothing that's less urgent makes up for one promised pot.
pub fn Score.beats(self, rival: Score) -> Bool {
  if @first_difference(rival) is some(first) { return @kept(first) > rival.kept(first) }
  (@bulk, @pots) > (rival.bulk, rival.pots)
}

// The least "Space filled" that's worth a firing. With 0, every load is.
pub type MinFill = Int where 0 <= it <= 100

// The share of the column above the bottom shelf that the pots' cylinders take.
pub fn Score.percent_of(self, kiln: Kiln) -> Int {
  space: Int = kiln.shelf_diameter * kiln.shelf_diameter * kiln.height
  (100 * @bulk + space / 2) / space
}

pub fn percent_full(load: Load) -> Int {
  claim every percent: Int {
    (result >= percent) == reaches(load.batch, load.plan, percent)
  }

  Score.of(load).percent_of(load.batch.kiln)
}

// The pots with a spot fill at least `percent` of the kiln, less the half that's rounded up.
pub spec fn reaches(batch: Batch, plan: Plan, percent: Int) -> Bool {
  (kiln, pots) = (batch.kiln, batch.pots)
  200 * bulk_fired(pots, plan.spots, pots.size)
    >= (2 * percent - 1) * (kiln.shelf_diameter * kiln.shelf_diameter * kiln.height)
}

pub spec fn is_big_enough(load: Load, min_fill: Int) -> Bool {
  reaches(load.batch, load.plan, min_fill)
}

pub spec fn fires_nothing(load: Load) -> Bool {
  every spot in load.plan.spots { spot is none }
}

pub spec fn keeps_minimum(load: Load, min_fill: Int) -> Bool {
  fires_nothing(load) or is_big_enough(load, min_fill)
}

pub fn is_too_small(load: Load, min_fill: MinFill) -> Bool {
  claim result == not is_big_enough(load, min_fill)

  percent_full(load) < min_fill
}

// The pots would be enough if they all went in. The sum stops there, since a list's can overflow.
pub fn could_reach(kiln: Kiln, pots: [Pot], min_fill: MinFill) -> Bool {
  var score = Score {}
  for pot in pots {
    if score.percent_of(kiln) >= min_fill { break }
    score.add(pot)
  }

  score.percent_of(kiln) >= min_fill
}

// A load that's too small counts as firing nothing.
pub fn unless_too_small(load: Load, min_fill: MinFill) -> Load {
  claim result.batch == load.batch
  claim if is_big_enough(load, min_fill) { result == load } else { fires_nothing(result) }

  if not is_too_small(load, min_fill) { return load }
  Load.empty(load.batch)
}

// How many of the first `pot_count` pots have this rank and a spot.
pub spec fn fired_of_rank(pots: [Pot], spots: [Spot?], rank: Int, pot_count: Int) -> Int {
  range_list(0, pot_count).count(i => spots[i] is not none and pots[i].rank() == rank)
}

pub spec fn bulk_fired(pots: [Pot], spots: [Spot?], pot_count: Int) -> Int {
  range_list(0, pot_count).sum(i => {
    pot = pots[i]
    if spots[i] is none { 0 } else { pot.diameter * pot.diameter * pot.height }
  })
}

spec fn pots_fired(load: Load, pot_count: Int) -> Int {
  range_list(0, pot_count).count(i => load.plan.spots[i] is not none)
}

pub spec fn kept(load: Load, rank: Int) -> Int {
  opaque
  fired_of_rank(load.batch.pots, load.plan.spots, rank, load.batch.pots.size)
}

// They fire as many pots of each rank up to `last`.
pub spec fn is_level(load: Load, rival: Load, last: Int) -> Bool {
  every rank in 0..=last { kept(load, rank) == kept(rival, rank) }
}

// It fires more pots of some rank up to `last`, and as many of each that's more urgent.
spec fn is_ahead(load: Load, rival: Load, last: Int) -> Bool {
  any rank in 0..=last {
    kept(load, rank) > kept(rival, rank) and is_level(load, rival, rank - 1)
  }
}

pub spec fn keeps_promises_as_well(load: Load, rival: Load, last: Int) -> Bool {
  is_ahead(load, rival, last) or is_level(load, rival, last)
}

spec fn fullness(load: Load) -> (Int, Int) {
  (
    bulk_fired(load.batch.pots, load.plan.spots, load.batch.pots.size),
    pots_fired(load, load.batch.pots.size),
  )
}

// Promised pots count first, date by date, then bulk, and then the number of pots.
pub spec fn is_no_worse(load: Load, rival: Load) -> Bool {
  is_ahead(load, rival, yes_rank)
    or (is_level(load, rival, yes_rank) and fullness(load) >= fullness(rival))
}

pub fn Score.of(load: Load) -> Score {
  claim every rank: Int {
    result.kept(rank) == if 0 <= rank <= yes_rank { kept(load, rank) } else { 0 }
  }

  claim result.bulk == bulk_fired(load.batch.pots, load.plan.spots, load.batch.pots.size)
  claim result.pots == pots_fired(load, load.batch.pots.size)

  var score = Score {}
  for i, pot in load.batch.pots {
    invariant every rank: Int {
      score.kept(rank)
        == if 0 <= rank <= yes_rank {
          fired_of_rank(load.batch.pots, load.plan.spots, rank, i)
        } else {
          0
        }
    }

    invariant score.bulk == bulk_fired(load.batch.pots, load.plan.spots, i)
      and score.pots == pots_fired(load, i)

    if load.plan.spots[i] is not none { score.add(pot) }
  }

  score
}

pub fn is_better(load: Load, rival: Load) -> Bool {
  claim result == not is_no_worse(rival, load)
  claim if result { is_no_worse(load, rival) }

  (score, rival_score) = (Score.of(load), Score.of(rival))

  // The first rank at which the scores differ is the one that puts a load ahead.
  spec difference = score.first_difference(rival_score)
  prove if difference is some(first) {
    0 <= first <= yes_rank
      and kept(load, first) != kept(rival, first)
      and is_level(load, rival, first - 1)
      and is_level(rival, load, first - 1)
  }

  score.beats(rival_score)
}

pub proof fn no_worse_is_transitive(a: Load, b: Load, c: Load) {
  about is_no_worse(a, b), is_no_worse(b, c)
  claim if is_no_worse(a, b) and is_no_worse(b, c) { is_no_worse(a, c) }
}

// A load that's no worse than another does as well by the promises as whatever that one matches.
pub proof fn promises_kept_is_transitive(a: Load, b: Load, c: Load, last: Int) {
  about keeps_promises_as_well(a, b, yes_rank), keeps_promises_as_well(b, c, last)
  claim if last <= yes_rank
      and keeps_promises_as_well(a, b, yes_rank)
      and keeps_promises_as_well(b, c, last) {
    keeps_promises_as_well(a, c, last)
  }
}

pub proof fn no_worse_keeps_promises(a: Load, b: Load, c: Load, last: Int) {
  about is_no_worse(a, b), keeps_promises_as_well(b, c, last)
  claim if last <= yes_rank and is_no_worse(a, b) and keeps_promises_as_well(b, c, last) {
    keeps_promises_as_well(a, c, last)
  }
}
