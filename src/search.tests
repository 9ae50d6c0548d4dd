import ./firing { cone_6_firing }
import ./kiln { PostStock }
import ./load { Spot }
import ./pots { Promise }
import ./score { is_better, percent_full }
import ./samples { at_cone_6, due, garage_kiln, pot, random_kiln, random_pots, yes_or_no }

fn searched_from(start: Load, steps: Int, min_fill: MinFill = 0) -> Load {
  Load.checked(start.batch, search(start, steps, min_fill)) else panic("the search broke a rule")
}

fn searched(kiln: Kiln, pots: [Pot], steps: Int = 20_000) -> Load {
  searched_from(Load.empty(at_cone_6(kiln, pots)), steps)
}

test "a few pots take just one shelf" {
  load = searched(garage_kiln(), List.filled(4, pot(100, 80)))
  expect load.waiting_indexes() == [] and load.shelf_count() == 1
}

test "nothing to fire is an empty plan" {
  expect searched(garage_kiln(), []).plan == Plan { post_heights: [], spots: [] }
  expect searched(garage_kiln(), [pot(401, 10), pot(10, 546)]).waiting_indexes() == [0, 1]
}

test "a pot that fills the kiln exactly goes in" {
  expect searched(garage_kiln(), [pot(400, 545)]).waiting_indexes() == []
}

test "the tallest pot goes on top, where it needs no posts" {
  load = searched(garage_kiln(), [pot(300, 300), pot(300, 90), pot(300, 90)])
  expect load.waiting_indexes() == [] and load.plan.post_heights == [100, 100]
  expect load.plan.spots[0]?.shelf == 2
}

test "a small promised pot goes ahead of one that would fill the kiln" {
  expect searched(garage_kiln(), [pot(400, 545), pot(30, 30, :yes)]).waiting_indexes() == [0]
}

test "even with no time, a promised pot goes in ahead of a crowd of larger ones" {
  pots = List.filled(500, pot(400, 545)) + [pot(399, 544, :yes)]
  expect searched(garage_kiln(), pots, steps: 0).indexes_on_shelf(0) == [500]
}

test "even with no time, the earliest date goes in ahead of a crowd of later ones" {
  pots = List.filled(500, pot(400, 545, due("2027-02-02"))) + [pot(399, 544, due("2027-02-01"))]
  expect searched(garage_kiln(), pots, steps: 0).indexes_on_shelf(0) == [500]
}

test "the rules hold, and the kiln isn't empty if a pot could go in" (seed: u32) {
  var rng = random.new(seed)
  kiln = random_kiln(edit rng)
  pots = random_pots(edit rng)
  could_go_in = pots.any(pot => pot.temperature == "cone 6" and kiln.misfit(pot) is none)
  expect (searched(kiln, pots, steps: 3000).waiting_indexes().size < pots.size) == could_go_in
}

test "even with no time, the search keeps all that its start had gained" (seed: u32) {
  var rng = random.new(seed)
  kiln = random_kiln(edit rng)
  start = searched(kiln, random_pots(edit rng), steps: 3000)
  expect not Score.of(start).beats(Score.of(searched_from(start, steps: 0)))
}

// The pots of the earlier date, of the later one and with a yes, and then the bulk.
fn merit(pots: [Pot]) -> List<Int> {
  promises: List<Promise> = [due("2027-01-31"), due("2027-02-01"), :yes]
  promises.map(promise => pots.count(pot => pot.promise == promise)) + [volume(pots)]
}

fn volume(pots: [Pot]) -> Int {
  pots.sum(pot => Int(pot.diameter) * pot.diameter * pot.height)
}

// The pots of every load there is when a shelf holds just one, by trying every stack.
fn every_load(pots: [Pot], sets: [Length], room: Int, shelves: Int) -> List<List<Pot>> {
  var loads = List<List<Pot>>()
  for i, pot in pots {
    if pot.height + 10 > room - 15 { continue }
    loads.push([pot])
    for j, posts in sets {
      if shelves == 1 or pot.height + 10 > posts { continue }
      above = every_load(
        pots[..i] + pots[i + 1..],
        sets[..j] + sets[j + 1..],
        room - 15 - posts,
        shelves - 1,
      )
      for others in above { loads.push(others + [pot]) }
    }
  }

  loads
}

fn best_of(loads: [List<Pot>]) -> List<Pot> {
  loads.max_by(load => merit(load)) else panic("any pot can be fired by itself")
}

// A kiln, five pots that are too wide to share a shelf, and every load of them.
fn wide_pots(edit rng: random.Rng, has_dates: Bool) -> (Kiln, List<Pot>, List<List<Pot>>) {
  sets: List<Length> = List.filled_by(3, _ => 50 * rng.between(1, 5))
  pots = List.filled_by(5, _ => {
    promise = if has_dates and rng.chance(0.6) {
      due(if rng.chance(0.5) { "2027-01-31" } else { "2027-02-01" })
    } else {
      yes_or_no(edit rng)
    }

    pot(rng.between(200, 300), rng.between(20, 260), promise)
  })

  kiln = Kiln { ..garage_kiln(), posts: sets.map(height => PostStock { height, count: 3 }) }
  (kiln, pots, every_load(pots, sets, 570, 4))
}

fn expect_the_best_load(seed: u32, has_dates: Bool, steps: Int) {
  var rng = random.new(seed)
  (kiln, pots, loads) = wide_pots(edit rng, has_dates)

  // A firing plans the most urgent pots first, and the search then goes on from there.
  best = merit(best_of(loads))
  for load in [searched(kiln, pots, 200_000), cone_6_firing(kiln, pots, steps).new_load] {
    expect merit(load.fired_pots()) == best
  }
}

test "with pots too wide to share a shelf, it finds the best load there is" (seed: u32) {
  expect_the_best_load(seed, has_dates: false, steps: 200_000)
}

// Once a dated pot is left out, the later stages get a twentieth of the steps.
test "it finds the best load of such pots by their dates, too" (seed: u32) {
  set_time_limit(120s)
  expect_the_best_load(seed, has_dates: true, steps: 4_000_000)
}

fn garage_percent(pots: [Pot]) -> Int {
  (F64(100 * volume(pots)) / F64(400 * 400 * 570)).round().to_int() else panic("it's a number")
}

// The minimum is one that the best load of all misses, and another load reaches.
test "with a minimum, it finds the best load of such pots that's big enough" (seed: u32) {
  set_time_limit(120s)
  var rng = random.new(seed)
  (kiln, pots, loads) = wide_pots(edit rng, has_dates: rng.chance(0.5))
  missed = garage_percent(best_of(loads))
  min_fill = rng.choice(loads.map(garage_percent).filter(percent => percent > missed)) else return
  best = best_of(loads.filter(load => garage_percent(load) >= min_fill))
  expect merit(cone_6_firing(kiln, pots, 2_000_000, min_fill).new_load.fired_pots()) == merit(best)
}

test "a crowd of small pots gets every shelf, even when there's no time to try every stack" {
  expect searched(garage_kiln(), List.filled(200, pot(60, 20)), steps: 0).shelf_count() == 4
}

test "eleven promised plates get the shortest posts, which leaves room for a promised vase" {
  posts = [25, 50, 75, 100, 150, 200, 250].map(height => PostStock { height, count: 33 })
  kiln = Kiln { ..garage_kiln(), shelves: 12, posts }
  pots = List.filled(11, pot(300, 15, :yes)) + [pot(100, 100, :yes)]
  expect searched(kiln, pots, default_steps).waiting_indexes() == []
}

// A load that fills its kiln to the lid, from a store that has many other posts. Each shelf has one
// promised pot. The top one is a vase, and the rest are plates, or now and then a bowl.
fn tight_load(edit rng: random.Rng) -> Load {
  plate_posts: Length = 25 * rng.between(1, 2)
  var post_heights = List.filled(rng.between(1, 13), plate_posts)
  if rng.chance(0.4) { post_heights[0] = 25 * rng.between(3, 6) }
  rooms: List<Length> = post_heights + [rng.between(60, 250)]
  kiln = Kiln {
    ..garage_kiln(),
    height: rooms.sum(room => room + 15),
    shelves: rooms.size,
    posts: List.filled_by(10, i => PostStock { height: 25 * (i + 1), count: 39 }),
  }

  pots = rooms.map(room => pot(rng.between(200, 300), room - rng.between(10, 20), :yes))
  spots: List<Spot?> = List.filled_by(pots.size, shelf => Spot { shelf, center: middle })
  Load.checked(at_cone_6(kiln, pots), Plan { post_heights, spots }) else panic("the plan is valid")
}

test "the pots of a load that's known to fit all go in, however tall the stack" (seed: u32) {
  var rng = random.new(seed)
  known = tight_load(edit rng)
  var pots = copy known.batch.pots.value
  rng.shuffle(edit pots)
  expect searched(known.batch.kiln, pots, default_steps).waiting_indexes() == []
}

test "posts that are taller than their pots need don't keep out the last shelf" {
  posts = List.filled_by(10, i => PostStock { height: 25 * (i + 1), count: 39 })
  kiln = Kiln { ..garage_kiln(), height: 996, shelves: 14, posts }
  sizes: List<(Length, Length)> = [
    (281, 36),
    (270, 30),
    (205, 33),
    (295, 100),
    (289, 38),
    (299, 33),
    (208, 39),
    (228, 40),
    (280, 32),
    (211, 59),
    (202, 40),
    (206, 35),
    (236, 39),
    (236, 32),
  ]

  pots = sizes.map(((diameter, height)) => pot(diameter, height, :yes))
  expect searched(kiln, pots, default_steps).waiting_indexes() == []
}

test "given a minimum, it adds to a load that reaches it, and no promise can make that too small" {
  pots = [pot(300, 500), pot(400, 50, :yes), pot(30, 30, :yes), pot(380, 40, :yes)]
  plan = Plan { post_heights: [], spots: [Spot { shelf: 0, center: middle }, none, none, none] }
  urn_alone = Load.checked(at_cone_6(garage_kiln(), pots), plan) else panic("the urn fits")
  expect searched_from(urn_alone, 20_000).waiting_indexes().has(0)
  expect searched_from(urn_alone, 20_000, min_fill: 49).waiting_indexes() == [1, 3]
}

test "a search from a load that reaches the minimum finds one that's no worse" (seed: u32) {
  var rng = random.new(seed)
  kiln = random_kiln(edit rng)
  pots = random_pots(edit rng)
  plan = searched(kiln, pots.map(pot => Pot { ..pot, promise: :no }), 1000).plan
  start = Load.checked(at_cone_6(kiln, pots), plan) else panic("promises can't break a rule")
  found = searched_from(start, 3000, min_fill: percent_full(start))
  expect percent_full(found) >= percent_full(start) and not is_better(start, found)
}
