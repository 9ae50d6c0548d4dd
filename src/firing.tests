import random
import ./geometry { middle }
import ./load { Plan, Spot }
import ./pots { temperatures }
import ./samples { at_cone_6, due, garage_kiln, garage_pots, pot, random_kiln, random_pots }
import ./score { Score }

pub fn cone_6_firing(kiln: Kiln, pots: [Pot], steps: Int, min_fill: MinFill = 0) -> Firing {
  Firing.at(Request { batch: at_cone_6(kiln, pots), steps, min_fill })
}

pub fn in_garage(pots: [Pot], min_fill: MinFill) -> Firing {
  Firing.best(garage_kiln(), pots, temperatures(pots), 1000, min_fill)
}

fn promised_in(load: Load) -> Int { Score.of(load).promised.values().sum() }

// Beside the old module

test "the example keeps a promise that tallest first breaks" {
  firing = cone_6_firing(garage_kiln(), garage_pots(), 200_000)
  expect promised_in(firing.new_load) == 6
  expect firing.old_load.map(promised_in) == 5
}

test "even with no time to search, the new load is no worse than the old" (seed: u32) {
  var rng = random.new(seed)
  kiln = random_kiln(edit rng)
  firing = cone_6_firing(kiln, random_pots(edit rng), 0)
  expect firing.old_load is some(old_load) and not is_better(old_load, firing.new_load)
}

test "an old plan with more promised pots loses to one with an earlier date" {
  pots = List.filled(2, pot(40, 510, :yes)) + [pot(400, 500, due("2027-01-20"))]
  firing = cone_6_firing(garage_kiln(), pots, 1000)
  expect firing.old_load?.waiting_indexes() == [2] and firing.new_load.waiting_indexes() == [0, 1]
}

test "an old plan that wins by breaking a rule is set aside" {
  spot = Spot { shelf: 0, center: middle }
  OldModule.tallest_first.answer_next(Plan { post_heights: [], spots: [spot, spot] })
  firing = cone_6_firing(garage_kiln(), [pot(400, 400), pot(400, 400)], 1000)
  expect firing.old_load is none and firing.new_load.waiting_indexes().size == 1
}

test "the old clearance check can veto the new plan" {
  OldModule.check_clearances.answer_next(["pot is too close to a post"])
  expect cone_6_firing(garage_kiln(), [pot(100, 100)], 1000) fails Vetoed { .. }
}

// The choice of temperature

test "a promise decides the temperature, and otherwise the fuller kiln does" {
  jar = pot(300, 300)
  bead = Pot { ..pot(20, 20), temperature: "cone 06" }
  both: List<Text> = ["cone 06", "cone 6"]
  expect Firing.best(garage_kiln(), [bead, jar], both, 1000).new_load.waiting_indexes() == [0]

  promised = Pot { ..bead, promise: :yes }
  expect Firing.best(garage_kiln(), [promised, jar], both, 1000).new_load.waiting_indexes() == [1]
}

test "the earliest date decides the temperature" {
  bead = Pot { ..pot(20, 20, due("2027-02-01")), temperature: "cone 06" }
  pots = List.filled(3, pot(100, 100, each(due("2027-02-02"), :yes))) + [bead]
  load = Firing.best(garage_kiln(), pots, ["cone 6", "cone 06"], 1000).new_load
  expect load.waiting_indexes() == [0, 1, 2]
}

test "a tie between temperatures goes to the first" {
  pots = [pot(50, 50), Pot { ..pot(50, 50), temperature: "cone 06" }]
  expect Firing.best(garage_kiln(), pots, ["cone 6", "cone 06"], 1000).new_load.waiting_indexes()
    == [1]
}

test "the best of three temperatures is fired, wherever it is in the list" {
  labels: List<Text> = ["cone 06", "cone 6", "cone 10"]
  (best, second) = (each(0..3), each(0..3))
  pots = List.filled_by(3, i => {
    height = if i == best { 300 } else if i == second { 200 } else { 100 }
    Pot { ..pot(100, height), temperature: labels[i] }
  })

  expect Firing.best(garage_kiln(), pots, labels, 1000).new_load.batch.temperature == labels[best]
}

test "with equal volume, more pots make the better load" {
  tall = Pot { ..pot(100, 100), temperature: "cone 06" }
  pots = [tall, pot(100, 50), pot(100, 50)]
  expect Firing.best(garage_kiln(), pots, ["cone 06", "cone 6"], 1000).new_load.waiting_indexes()
    == [0]
}

test "a temperature whose load is too small is passed over for the best of the others" {
  tile = Pot { ..pot(50, 10, :yes), temperature: "cone 04" }
  jar = Pot { ..pot(300, 300, :yes), temperature: "cone 10" }
  pots = [tile, tile, pot(400, 500), jar]
  expect in_garage(pots, 0).new_load.fired_pots() == [tile, tile]
  expect in_garage(pots, 30).new_load.fired_pots() == [jar]
  expect in_garage(pots, 31).new_load.fired_pots() == [pot(400, 500)]
  expect in_garage(pots, 89).new_load.fired_pots() == []
}
