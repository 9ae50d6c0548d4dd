// Ways to make a load with the search. Each fills any spare shelves, and checks what it finds.
import ./batch { Batch }
import ./load { Load, Plan }
import ./pots { Pot, Promise }
import ./score { MinFill, is_better, is_big_enough, is_no_worse, is_too_small }
import ./search { one_more_shelf, search }

// The best of `start`, what the search makes of it, and the old module's load, with any spare
// shelves filled.
pub fn best_from(start: Load, old_load: Load?, steps: Int) -> Load {
  proved require if old_load is some(rival) { rival.batch == start.batch }
  claim result.batch == start.batch and is_no_worse(result, start)
  claim if old_load is some(rival) { is_no_worse(result, rival) }

  var best = checked(start, search(start, steps))
  if is_better(start, best) { best = start }
  if old_load is some(rival) and is_better(rival, best) { best = rival }
  with_spare_shelves(best)
}

// The best that the search makes of a load that's big enough, without making it too small.
pub fn improved(load: Load, steps: Int, min_fill: MinFill) -> Load {
  claim result.batch == load.batch and is_no_worse(result, load)
  claim result == load or is_big_enough(result, min_fill)

  found = with_spare_shelves(checked(load, search(load, steps, min_fill)))
  if is_better(load, found) or is_too_small(found, min_fill) { load } else { found }
}

// The load that the batch would get if its pots all had this promise. The old module takes no
// notice of promises, so `old_load` stands for its plan, and it isn't asked again.
pub fn as_if_all(promise: Promise, batch: Batch, old_load: Load?, steps: Int) -> Load {
  claim result.batch == batch

  alike = batch.with_pots(batch.pots.map(pot => Pot { ..pot, promise }))
  found = best_from(Load.empty(alike), old_load.map(load => relisted(load, alike)), steps)
  relisted(found, batch)
}

// `batch` differs from the load's own only in its promises.
fn relisted(load: Load, batch: Batch) -> Load {
  Load.checked(batch, load.plan) else panic("promises can't break a rule")
}

// The search may run out of steps before it tries another shelf, and the old module may leave one.
fn with_spare_shelves(load: Load) -> Load {
  claim result.batch == load.batch and is_no_worse(result, load)

  var best = load
  while one_more_shelf(best) is some(plan) {
    taller = checked(best, plan)
    if not is_better(taller, best) { panic("a shelf is only added with pots on it") }
    best = taller
  }

  best
}

fn checked(start: Load, plan: Plan) -> Load {
  Load.checked(start.batch, plan) else panic("the search only makes plans that keep the rules")
}
