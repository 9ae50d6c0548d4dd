import random
import ./geometry { Circle, Length, Point, middle }
import ./kiln { PostStock }
import ./load { Plan, Spot }
import ./pots { Promise, temperatures }
import ./score { Score, percent_full }
import ./samples {
  at_cone_6, due, garage_kiln, garage_pots, pot, random_kiln, random_pots, with_dates,
}

pub fn cone_6_firing(kiln: Kiln, pots: [Pot], steps: Int, min_fill: MinFill = 0) -> Firing {
  Firing.at(Request { batch: at_cone_6(kiln, pots), steps, min_fill })
}

fn promised_in(load: Load) -> Int { Score.of(load).promised.values().sum() }

test "the example keeps a promise that tallest first breaks" {
  firing = cone_6_firing(garage_kiln(), garage_pots(), 200_000)
  expect promised_in(firing.new_load) == 6
  expect firing.old_load.map(promised_in) == 5
}

test "even with no time to search, the new load is no worse than the old" (seed: u32) {
  var rng = random.new(seed)
  kiln = random_kiln(edit rng)
  firing = cone_6_firing(kiln, random_pots(edit rng), 0)
  expect firing.old_load is some(old_load) and not is_better(old_load, firing.new_load)
}

// How many pots of each promise are fired, if only the pots with those promises are listed.
fn fired_of(
  promises: [Promise],
  kiln: Kiln,
  pots: [Pot],
  steps: Int,
  min_fill: MinFill = 0,
) -> List<Int> {
  listed = pots.filter(pot => promises.has(pot.promise))
  if listed.is_empty() { return List.filled(promises.size, 0) }
  load = Firing.best(kiln, listed, temperatures(listed), steps, min_fill).new_load
  promises.map(promise => {
    listed.count(pot => pot.promise == promise)
      - load.waiting_indexes().count(i => listed[i].promise == promise)
  })
}

// Many promises and little time make the old plan win more often.
fn with_yes_and_no_swapped(pots: [Pot]) -> List<Pot> {
  pots.map(pot => Pot { ..pot, promise: if pot.is_promised() { :no } else { :yes } })
}

type Trial = only_yes | dates | dates_and_minimum

test "less urgent pots never cost more urgent ones a place, whichever plan wins" (seed: u32) {
  set_time_limit(360s)
  var rng = random.new(seed)
  trial = each(Trial.all)
  kiln = random_kiln(edit rng)
  var pots = random_pots(edit rng), promises: List<Promise> = [:yes, :no]
  if trial is :only_yes {
    if rng.chance(0.5) { pots = with_yes_and_no_swapped(pots) }
  } else {
    pots = with_dates(pots, edit rng)
    promises = List.filled_by(4, i => due("2027-02-0{i + 1}")) + promises
  }

  steps = if rng.chance(0.5) { 0 } else { 3000 }
  min_fill = if trial is :dates_and_minimum { rng.between(1, 30) } else { 0 }
  urgent = rng.between(1, promises.size - 1)
  expect fired_of(promises, kiln, pots, steps, min_fill)[..urgent]
    >= fired_of(promises[..urgent], kiln, pots, steps, min_fill)[..]
}

test "a less urgent jar that spoils the old plan doesn't cost the places that it had for plates" {
  posts = [25, 50, 75, 100, 150, 200].map(height => PostStock { height, count: 33 })
  kiln = Kiln { ..garage_kiln(), shelves: 12, posts }
  (sooner, later): (Promise, Promise) =
    each((due("2027-02-01"), due("2027-02-02")), (due("2027-02-01"), :yes), (:yes, :no))
  pots = [pot(200, 190, later)] + List.filled(12, pot(300, 15, sooner))
  expect fired_of([sooner], kiln, pots, steps: 0) == [12]
  expect fired_of([sooner, later], kiln, pots, steps: 0) == [12, 0]
}

test "a promise decides the temperature, and otherwise the fuller kiln does" {
  jar = pot(300, 300)
  bead = Pot { ..pot(20, 20), temperature: "cone 06" }
  both: List<Text> = ["cone 06", "cone 6"]
  expect Firing.best(garage_kiln(), [bead, jar], both, 1000).new_load.waiting_indexes() == [0]

  promised = Pot { ..bead, promise: :yes }
  expect Firing.best(garage_kiln(), [promised, jar], both, 1000).new_load.waiting_indexes() == [1]
}

test "the earliest date decides the temperature" {
  bead = Pot { ..pot(20, 20, due("2027-02-01")), temperature: "cone 06" }
  pots = List.filled(3, pot(100, 100, each(due("2027-02-02"), :yes))) + [bead]
  load = Firing.best(garage_kiln(), pots, ["cone 6", "cone 06"], 1000).new_load
  expect load.waiting_indexes() == [0, 1, 2]
}

test "an old plan with more promised pots loses to one with an earlier date" {
  pots = List.filled(2, pot(40, 510, :yes)) + [pot(400, 500, due("2027-01-20"))]
  firing = cone_6_firing(garage_kiln(), pots, 1000)
  expect firing.old_load?.waiting_indexes() == [2] and firing.new_load.waiting_indexes() == [0, 1]
}

test "a tie between temperatures goes to the first" {
  pots = [pot(50, 50), Pot { ..pot(50, 50), temperature: "cone 06" }]
  expect Firing.best(garage_kiln(), pots, ["cone 6", "cone 06"], 1000).new_load.waiting_indexes()
    == [1]
}

test "the best of three temperatures is fired, wherever it is in the list" {
  labels: List<Text> = ["cone 06", "cone 6", "cone 10"]
  (best, second) = (each(0..3), each(0..3))
  pots = List.filled_by(3, i => {
    height = if i == best { 300 } else if i == second { 200 } else { 100 }
    Pot { ..pot(100, height), temperature: labels[i] }
  })

  expect Firing.best(garage_kiln(), pots, labels, 1000).new_load.batch.temperature == labels[best]
}

test "with equal volume, more pots make the better load" {
  tall = Pot { ..pot(100, 100), temperature: "cone 06" }
  pots = [tall, pot(100, 50), pot(100, 50)]
  expect Firing.best(garage_kiln(), pots, ["cone 06", "cone 6"], 1000).new_load.waiting_indexes()
    == [0]
}

test "an old plan that wins by breaking a rule is set aside" {
  spot = Spot { shelf: 0, center: middle }
  OldModule.tallest_first.answer_next(Plan { post_heights: [], spots: [spot, spot] })
  firing = cone_6_firing(garage_kiln(), [pot(400, 400), pot(400, 400)], 1000)
  expect firing.old_load is none and firing.new_load.waiting_indexes().size == 1
}

test "the old clearance check can veto the new plan" {
  OldModule.check_clearances.answer_next(["pot is too close to a post"])
  expect cone_6_firing(garage_kiln(), [pot(100, 100)], 1000) fails Vetoed { .. }
}

fn in_garage(pots: [Pot], min_fill: MinFill) -> Firing {
  Firing.best(garage_kiln(), pots, temperatures(pots), 1000, min_fill)
}

// These fill 19.47% and 19.65%.
test "the minimum is for the percentage that's printed" {
  (basin, tub) = (pot(400, 111, due("2027-02-01")), pot(400, 112))
  expect in_garage([basin], 19).new_load.fired_pots() == [basin]
  expect in_garage([basin], 20).new_load.waiting_pots() == [basin]
  expect in_garage([basin], 20).old_load?.waiting_pots() == [basin]
  expect in_garage([tub], 20).new_load.fired_pots() == [tub]
  expect in_garage([tub], 21).new_load.waiting_pots() == [tub]
}

test "a temperature whose load is too small is passed over for the best of the others" {
  tile = Pot { ..pot(50, 10, :yes), temperature: "cone 04" }
  jar = Pot { ..pot(300, 300, :yes), temperature: "cone 10" }
  pots = [tile, tile, pot(400, 500), jar]
  expect in_garage(pots, 0).new_load.fired_pots() == [tile, tile]
  expect in_garage(pots, 30).new_load.fired_pots() == [jar]
  expect in_garage(pots, 31).new_load.fired_pots() == [pot(400, 500)]
  expect in_garage(pots, 89).new_load.fired_pots() == []
}

test "a promised pot is fired once other pots fill the kiln around it" {
  pots = [pot(50, 10, due("2027-02-01")), pot(50, 10, :yes), pot(300, 300)]
  expect in_garage(pots, 20).new_load.fired_pots() == pots
}

test "the old plan's load is fired if it's big enough and the new one isn't" {
  (dish, urn) = (pot(400, 50, :yes), pot(400, 400))
  expect in_garage([dish, urn], 9).new_load.fired_pots() == [dish]
  firing = in_garage([dish, urn], 10)
  expect firing.new_load.fired_pots() == [urn] and firing.old_load == firing.new_load

  jar = Pot { ..pot(300, 300), temperature: "cone 04" }
  expect in_garage([jar, dish, urn], 10).new_load.fired_pots() == [urn]
}

// The urn and the cup tie on the first date, and only the cup leaves room for the tile. The old
// plan is no help, since it loads the tall stick first.
test "a later pot can't hold back an earlier one by making its load too small" {
  kiln = Kiln { ..garage_kiln(), shelves: 1 }
  (sooner, later) = (due("2027-02-01"), each(due("2027-02-02"), :yes))
  (urn, cup, tile) = (pot(300, 400, sooner), pot(150, 50, sooner), pot(150, 10, later))
  (stick, bead) = (pot(150, 450), pot(20, 20))
  pots = [urn, cup, tile, stick, bead]
  expect cone_6_firing(kiln, pots, 5000).new_load.waiting_pots() == [urn]
  firing = cone_6_firing(kiln, pots, 5000, min_fill: 20)
  expect firing.new_load.fired_pots() == [urn, bead] and firing.old_load?.fired_pots() == []
}

test "a minimum holds back just the loads that are under it" (seed: u32) {
  set_time_limit(120s)
  var rng = random.new(seed)
  kiln = random_kiln(edit rng)
  pots = with_dates(random_pots(edit rng), edit rng)
  free = cone_6_firing(kiln, pots, 1000)
  min_fill = (percent_full(free.new_load) + rng.between(-3, 3)).clamp(1, 100)
  held = cone_6_firing(kiln, pots, 1000, min_fill)
  old_free = free.old_load else panic("the old plan is valid")
  old_held = held.old_load else panic("the old plan is valid")

  expect old_held.fired_pots()
    == if percent_full(old_free) < min_fill { [] } else { old_free.fired_pots() }
  expect held.new_load.fired_pots() == [] or percent_full(held.new_load) >= min_fill
  expect not is_better(old_held, held.new_load)
  if percent_full(free.new_load) >= min_fill {
    expect held.new_load == free.new_load or is_better(held.new_load, free.new_load)
  }
}

fn all_with(promise: Promise, pots: [Pot]) -> List<Pot> { pots.map(pot => Pot { ..pot, promise }) }

// A kiln with shelves and posts to spare, and many low pots that could use them.
fn crowd_with_furniture(edit rng: random.Rng) -> (Kiln, List<Pot>) {
  (height, shelves, posts) = (rng.between(300, 900), rng.between(2, 8), garage_kiln().posts)
  kiln = Kiln { ..random_kiln(edit rng), height, shelves, posts }
  small = List.filled(rng.below(40), pot(rng.between(40, 100), rng.between(5, 60)))
  (kiln, with_dates(random_pots(edit rng) + small, edit rng))
}

// The minimum is as high as the pots can be expected to reach.
test "promises never hold back pots that get a big enough load without them" (seed: u32) {
  set_time_limit(120s)
  var rng = random.new(seed)
  (kiln, pots) = if rng.chance(0.5) {
    crowd_with_furniture(edit rng)
  } else {
    (random_kiln(edit rng), with_dates(random_pots(edit rng), edit rng))
  }

  steps = if rng.chance(0.5) { 0 } else { 1000 }
  min_fill = percent_full(cone_6_firing(kiln, all_with(:no, pots), steps).new_load)
  expect percent_full(cone_6_firing(kiln, pots, steps, min_fill).new_load) >= min_fill
}

// With no time to search, these pots fill the most by the old module's load and a spare shelf. The
// minimum is that much, so the old load by itself is too small.
fn expect_a_spare_shelf_to_reach_the_minimum(kiln: Kiln, pots: [Pot]) {
  unpromised = cone_6_firing(kiln, all_with(:no, pots), 0)
  min_fill = percent_full(unpromised.new_load)
  expect unpromised.old_load is some(old_load) and percent_full(old_load) < min_fill
  expect percent_full(cone_6_firing(kiln, pots, 0, min_fill).new_load) >= min_fill
}

test "a dated cup doesn't hold back an old load that's only big enough with a spare shelf" {
  kiln = Kiln {
    ..garage_kiln(),
    height: 508,
    shelf_diameter: 188,
    shelf_thickness: 2,
    shelves: 8,
    gap: 5,
    post_diameter: 30,
  }

  others = [
    pot(50, 87),
    pot(83, 35),
    pot(76, 135),
    pot(104, 100),
    pot(123, 120),
    pot(75, 35),
    pot(128, 38),
    pot(132, 108),
    pot(135, 119),
  ]
  var cups = List.filled(19, pot(58, 42))
  cups[6].promise = due("2027-02-03")
  expect_a_spare_shelf_to_reach_the_minimum(kiln, others + cups)
}

test "a dated mug among unlike pots doesn't hold back such an old load either" {
  kiln = Kiln {
    ..garage_kiln(),
    height: 557,
    shelf_diameter: 244,
    shelf_thickness: 8,
    shelves: 7,
    gap: 5,
    post_diameter: 47,
  }

  pots = [
    pot(78, 16),
    pot(90, 72, due("2027-02-03")),
    pot(93, 38),
    pot(95, 89),
    pot(107, 120),
    pot(97, 126),
    pot(98, 41),
    pot(105, 121),
    pot(133, 205),
    pot(81, 205),
  ]
  expect_a_spare_shelf_to_reach_the_minimum(kiln, pots)
}

// The pots are a full load, so they only just go in. The groups are taken in order of urgency, for
// as long as they all go in as `yes`.
test "pots that go in together when they're all yes go in with dates too" (seed: u32) {
  set_time_limit(120s)
  var rng = random.new(seed)
  kiln = random_kiln(edit rng)
  steps = if rng.chance(0.5) { 0 } else { 1000 }
  crowd = random_pots(edit rng) + random_pots(edit rng)
  pots = with_dates(cone_6_firing(kiln, crowd, steps).new_load.fired_pots(), edit rng)
  load = cone_6_firing(kiln, pots, steps).new_load
  if not pots.any(pot => pot.promise is :due(_)) { return }
  for rank in Set.of(pots.map(pot => pot.rank())).keys().sorted() {
    urgent = all_with(:yes, pots.filter(pot => pot.rank() <= rank))
    if cone_6_firing(kiln, urgent, steps).new_load.waiting_pots() != [] { break }
    expect load.waiting_pots().all(pot => pot.rank() > rank)
  }
}

// By trying every millimetre of an empty shelf with posts.
fn place_among_posts(kiln: Kiln, diameter: Length) -> Point? {
  (reach, posts) = ((kiln.shelf_diameter - diameter) / 2, kiln.post_circles())
  for x in 0..=reach {
    for y in -reach..=reach {
      circle = Circle { center: Point { x, y }, diameter }
      if circle.is_on_shelf(kiln.shelf_diameter)
          and posts.all(post => circle.clears(post, kiln.gap)) {
        return circle.center
      }
    }
  }

  none
}

// The waiting pots that could go on one more shelf, under the others, with every rule kept.
fn kept_from_a_spare_shelf(load: Load) -> List<Size> {
  raised: List<Spot?> =
    load.plan.spots.map(place => { place.map(spot => Spot { ..spot, shelf: spot.shelf + 1 }) })

  load.waiting_indexes().filter(i => {
    center = place_among_posts(load.batch.kiln, load.batch.pots[i].diameter) else return false
    load.batch.kiln.posts.any(stock => {
      var plan = Plan { post_heights: [stock.height] + load.plan.post_heights, spots: raised }
      plan.spots[i] = Spot { shelf: 0, center }
      Load.checked(load.batch, plan) is not none
    })
  })
}

test "no pot waits that one more shelf would hold, whichever plan wins" (seed: u32) {
  set_time_limit(120s)
  var rng = random.new(seed)
  (kiln, pots) = crowd_with_furniture(edit rng)
  steps = if rng.chance(0.5) { 0 } else { 1000 }
  min_fill = if rng.chance(0.5) { 0 } else { rng.between(1, 30) }
  load = cone_6_firing(kiln, pots, steps, min_fill).new_load
  expect load.fired_pots() == [] or kept_from_a_spare_shelf(load) == []
}

// The first pot covers the top shelf.
test "a spare shelf takes the widest pot that fits between its posts" (seed: u32) {
  var rng = random.new(seed)
  posts: List<PostStock> = [PostStock { height: 50, count: 3 }]
  kiln = Kiln { ..random_kiln(edit rng), height: 500, shelves: 2, gap: rng.below(16), posts }
  var diameter: Length = kiln.shelf_diameter - 2 * (kiln.post_diameter + kiln.gap) + 2
  while place_among_posts(kiln, diameter) is none { diameter -= 1 }
  pots = [pot(kiln.shelf_diameter, 100), pot(diameter, 10)]
  expect cone_6_firing(kiln, pots, 0).new_load.waiting_indexes() == []
}
