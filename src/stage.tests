// These plan whole firings, so that every stage runs, and the old module checks each load.
import random
import ./firing { Firing, cone_6_firing, in_garage }
import ./kiln { Kiln, PostStock }
import ./pots { Promise, temperatures }
import ./samples {
  crowd_with_furniture, due, garage_kiln, pot, random_kiln, random_pots, with_dates,
}
import ./score { percent_full }

fn all_with(promise: Promise, pots: [Pot]) -> List<Pot> { pots.map(pot => Pot { ..pot, promise }) }

// Many promises and little time make the old plan win more often.
fn with_yes_and_no_swapped(pots: [Pot]) -> List<Pot> {
  pots.map(pot => Pot { ..pot, promise: if pot.is_promised() { :no } else { :yes } })
}

// How many pots of each promise are fired, if only the pots with those promises are listed.
fn fired_of(
  promises: [Promise],
  kiln: Kiln,
  pots: [Pot],
  steps: Int,
  min_fill: MinFill = 0,
) -> List<Int> {
  listed = pots.filter(pot => promises.has(pot.promise))
  if listed.is_empty() { return List.filled(promises.size, 0) }
  load = Firing.best(kiln, listed, temperatures(listed), steps, min_fill).new_load
  promises.map(promise => {
    listed.count(pot => pot.promise == promise)
      - load.waiting_indexes().count(i => listed[i].promise == promise)
  })
}

// With no time to search, these pots fill the most by the old module's load and a spare shelf. The
// minimum is that much, so the old load by itself is too small.
fn expect_a_spare_shelf_to_reach_the_minimum(kiln: Kiln, pots: [Pot]) {
  unpromised = cone_6_firing(kiln, all_with(:no, pots), 0)
  min_fill = percent_full(unpromised.new_load)
  expect unpromised.old_load is some(old_load) and percent_full(old_load) < min_fill
  expect percent_full(cone_6_firing(kiln, pots, 0, min_fill).new_load) >= min_fill
}

type Trial = only_yes | dates | dates_and_minimum

// Less urgent pots never cost more urgent ones a place

test "less urgent pots never cost more urgent ones a place, whichever plan wins" (seed: u32) {
  set_time_limit(360s)
  var rng = random.new(seed)
  trial = each(Trial.all)
  kiln = random_kiln(edit rng)
  var pots = random_pots(edit rng), promises: List<Promise> = [:yes, :no]
  if trial is :only_yes {
    if rng.chance(0.5) { pots = with_yes_and_no_swapped(pots) }
  } else {
    pots = with_dates(pots, edit rng)
    promises = List.filled_by(4, i => due("2027-02-0{i + 1}")) + promises
  }

  steps = if rng.chance(0.5) { 0 } else { 3000 }
  min_fill = if trial is :dates_and_minimum { rng.between(1, 30) } else { 0 }
  urgent = rng.between(1, promises.size - 1)
  expect fired_of(promises, kiln, pots, steps, min_fill)[..urgent]
    >= fired_of(promises[..urgent], kiln, pots, steps, min_fill)[..]
}

test "a less urgent jar that spoils the old plan doesn't cost the places that it had for plates" {
  posts = [25, 50, 75, 100, 150, 200].map(height => PostStock { height, count: 33 })
  kiln = Kiln { ..garage_kiln(), shelves: 12, posts }
  (sooner, later): (Promise, Promise) =
    each((due("2027-02-01"), due("2027-02-02")), (due("2027-02-01"), :yes), (:yes, :no))
  pots = [pot(200, 190, later)] + List.filled(12, pot(300, 15, sooner))
  expect fired_of([sooner], kiln, pots, steps: 0) == [12]
  expect fired_of([sooner, later], kiln, pots, steps: 0) == [12, 0]
}

// The urn and the cup tie on the first date, and only the cup leaves room for the tile. The old
// plan is no help, since it loads the tall stick first.
test "a later pot can't hold back an earlier one by making its load too small" {
  kiln = Kiln { ..garage_kiln(), shelves: 1 }
  (sooner, later) = (due("2027-02-01"), each(due("2027-02-02"), :yes))
  (urn, cup, tile) = (pot(300, 400, sooner), pot(150, 50, sooner), pot(150, 10, later))
  (stick, bead) = (pot(150, 450), pot(20, 20))
  pots = [urn, cup, tile, stick, bead]
  expect cone_6_firing(kiln, pots, 5000).new_load.waiting_pots() == [urn]
  firing = cone_6_firing(kiln, pots, 5000, min_fill: 20)
  expect firing.new_load.fired_pots() == [urn, bead] and firing.old_load?.fired_pots() == []
}

// The try as all `yes`

// The pots are a full load, so they only just go in. The groups are taken in order of urgency, for
// as long as they all go in as `yes`.
test "pots that go in together when they're all yes go in with dates too" (seed: u32) {
  set_time_limit(120s)
  var rng = random.new(seed)
  kiln = random_kiln(edit rng)
  steps = if rng.chance(0.5) { 0 } else { 1000 }
  crowd = random_pots(edit rng) + random_pots(edit rng)
  pots = with_dates(cone_6_firing(kiln, crowd, steps).new_load.fired_pots(), edit rng)
  load = cone_6_firing(kiln, pots, steps).new_load
  if not pots.any(pot => pot.promise is :due(_)) { return }
  for rank in Set.of(pots.map(pot => pot.rank())).keys().sorted() {
    urgent = all_with(:yes, pots.filter(pot => pot.rank() <= rank))
    if cone_6_firing(kiln, urgent, steps).new_load.waiting_pots() != [] { break }
    expect load.waiting_pots().all(pot => pot.rank() > rank)
  }
}

// The minimum

// These fill 19.47% and 19.65%.
test "the minimum is for the percentage that's printed" {
  (basin, tub) = (pot(400, 111, due("2027-02-01")), pot(400, 112))
  expect in_garage([basin], 19).new_load.fired_pots() == [basin]
  expect in_garage([basin], 20).new_load.waiting_pots() == [basin]
  expect in_garage([basin], 20).old_load?.waiting_pots() == [basin]
  expect in_garage([tub], 20).new_load.fired_pots() == [tub]
  expect in_garage([tub], 21).new_load.waiting_pots() == [tub]
}

test "a promised pot is fired once other pots fill the kiln around it" {
  pots = [pot(50, 10, due("2027-02-01")), pot(50, 10, :yes), pot(300, 300)]
  expect in_garage(pots, 20).new_load.fired_pots() == pots
}

test "the old plan's load is fired if it's big enough and the new one isn't" {
  (dish, urn) = (pot(400, 50, :yes), pot(400, 400))
  expect in_garage([dish, urn], 9).new_load.fired_pots() == [dish]
  firing = in_garage([dish, urn], 10)
  expect firing.new_load.fired_pots() == [urn] and firing.old_load == firing.new_load

  jar = Pot { ..pot(300, 300), temperature: "cone 04" }
  expect in_garage([jar, dish, urn], 10).new_load.fired_pots() == [urn]
}

test "a minimum holds back just the loads that are under it" (seed: u32) {
  set_time_limit(120s)
  var rng = random.new(seed)
  kiln = random_kiln(edit rng)
  pots = with_dates(random_pots(edit rng), edit rng)
  free = cone_6_firing(kiln, pots, 1000)
  min_fill = (percent_full(free.new_load) + rng.between(-3, 3)).clamp(1, 100)
  held = cone_6_firing(kiln, pots, 1000, min_fill)
  old_free = free.old_load else panic("the old plan is valid")
  old_held = held.old_load else panic("the old plan is valid")

  expect old_held.fired_pots()
    == if percent_full(old_free) < min_fill { [] } else { old_free.fired_pots() }
  expect held.new_load.fired_pots() == [] or percent_full(held.new_load) >= min_fill
  expect not is_better(old_held, held.new_load)
  if percent_full(free.new_load) >= min_fill {
    expect held.new_load == free.new_load or is_better(held.new_load, free.new_load)
  }
}

// The try without promises

// The minimum is as high as the pots can be expected to reach.
test "promises never hold back pots that get a big enough load without them" (seed: u32) {
  set_time_limit(120s)
  var rng = random.new(seed)
  (kiln, pots) = if rng.chance(0.5) {
    crowd_with_furniture(edit rng)
  } else {
    (random_kiln(edit rng), with_dates(random_pots(edit rng), edit rng))
  }

  steps = if rng.chance(0.5) { 0 } else { 1000 }
  min_fill = percent_full(cone_6_firing(kiln, all_with(:no, pots), steps).new_load)
  expect percent_full(cone_6_firing(kiln, pots, steps, min_fill).new_load) >= min_fill
}

test "a dated cup doesn't hold back an old load that's only big enough with a spare shelf" {
  kiln = Kiln {
    ..garage_kiln(),
    height: 508,
    shelf_diameter: 188,
    shelf_thickness: 2,
    shelves: 8,
    gap: 5,
    post_diameter: 30,
  }

  others = [
    pot(50, 87),
    pot(83, 35),
    pot(76, 135),
    pot(104, 100),
    pot(123, 120),
    pot(75, 35),
    pot(128, 38),
    pot(132, 108),
    pot(135, 119),
  ]
  var cups = List.filled(19, pot(58, 42))
  cups[6].promise = due("2027-02-03")
  expect_a_spare_shelf_to_reach_the_minimum(kiln, others + cups)
}

test "a dated mug among unlike pots doesn't hold back such an old load either" {
  kiln = Kiln {
    ..garage_kiln(),
    height: 557,
    shelf_diameter: 244,
    shelf_thickness: 8,
    shelves: 7,
    gap: 5,
    post_diameter: 47,
  }

  pots = [
    pot(78, 16),
    pot(90, 72, due("2027-02-03")),
    pot(93, 38),
    pot(95, 89),
    pot(107, 120),
    pot(97, 126),
    pot(98, 41),
    pot(105, 121),
    pot(133, 205),
    pot(81, 205),
  ]
  expect_a_spare_shelf_to_reach_the_minimum(kiln, pots)
}
