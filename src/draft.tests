import random
import ./geometry { middle }
import ./load { Load }
import ./samples { at_cone_6, garage_kiln, pot, random_kiln, random_pots }

fn Draft.fill_in_order(edit self, kiln: Kiln, pots: [Pot]) {
  queue: List<Size> = List.filled_by(pots.size, i => i)
  _ = @fill(kiln, pots, queue, List.filled_by(@shelves.size, shelf => shelf), middle)
}

fn stacked(post_heights: [Length]) -> Draft {
  var draft = Draft.empty()
  for height in post_heights { draft.add_shelf(garage_kiln(), height) }
  draft
}

test "a shelf is added only if there are posts for it" {
  expect stacked([150, 150, 100]).post_heights == [150, 100]
}

test "shorter posts unload a pot that no longer fits under them" {
  pots = [pot(100, 120), pot(100, 80)]
  var draft = stacked([150])
  draft.fill_in_order(garage_kiln(), pots)
  draft.change_posts(garage_kiln(), 0, 100)
  expect draft.shelves[0].placed.map(placed => placed.pot) == [1]
}

test "lowering gives each shelf the shortest posts that are left, and unloads no pot" {
  pots = [pot(300, 40), pot(300, 40), pot(300, 91)]
  var draft = stacked([150, 125, 200])
  draft.fill_in_order(garage_kiln(), pots)
  draft.lower_posts(garage_kiln())
  expect draft.post_heights == [50, 100, 125] and draft.score(pots).pots == 3
}

test "a full shelf takes a pot again once one is taken off" {
  pots = [pot(300, 50), pot(300, 50)]
  var draft = Draft.empty()
  draft.fill_in_order(garage_kiln(), pots)
  draft.unload(0, _ => true)
  _ = draft.fill(garage_kiln(), pots, [1], [0], middle)
  expect draft.shelves[0].placed.map(placed => placed.pot) == [1]
}

test "the plan has no empty shelf, and has its shortest posts lowest" {
  pots = [pot(300, 150), pot(300, 80)]
  var draft = stacked([200, 50, 100])
  draft.fill_in_order(garage_kiln(), pots)
  plan = draft.plan(pots.size)
  expect plan.post_heights == [100] and plan.spots.filter_map(spot => spot?.shelf) == [1, 0]
}

type Edit = add | remove | change | lower | unload

test "the rules hold after any edits, and the plan loses no pot" (seed: u32, edits: List<Edit>) {
  var rng = random.new(seed), draft = Draft.empty()
  kiln = random_kiln(edit rng)
  pots = random_pots(edit rng).filter(pot => pot.temperature == "cone 6")
  for step in edits {
    shelf = rng.below(draft.shelves.size)
    has_posts = shelf < draft.post_heights.size
    match step {
      :add => draft.add_shelf(kiln, 40 * rng.between(1, 5))
      :remove => if has_posts { draft.remove_shelf(shelf) }
      :change => if has_posts { draft.change_posts(kiln, shelf, 40 * rng.between(1, 5)) }
      :lower => draft.lower_posts(kiln)
      :unload => draft.unload(shelf, placed => placed.circle.center.x > 0)
    }

    draft.fill_in_order(kiln, pots)
    load = Load.checked(at_cone_6(kiln, pots), draft.plan(pots.size))
    expect load.map(valid => Score.of(valid)) == draft.score(pots)
  }
}
