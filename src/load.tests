import ./geometry { Offset }
import ./samples { at, at_cone_6, garage_kiln, pot }

fn accepts(pots: [Pot], take post_heights: List<Length>, take spots: List<Spot?>) -> Bool {
  Load.checked(at_cone_6(garage_kiln(), pots), Plan { post_heights, spots }) is not none
}

test "pots on one shelf keep the gap from each other" {
  pair = [pot(100, 50), pot(100, 50)]
  expect accepts(pair, [], [at(0, 0, 0), at(0, 110, 0)])
  expect not accepts(pair, [], [at(0, 0, 0), at(0, 109, 0)])
  expect accepts(pair, [100], [at(0, 0, 0), at(1, 0, 0)])
}

test "a pot keeps the gap from the posts, which the top shelf doesn't have" {
  expect accepts([pot(99, 50)], [100], [at(0, 0, 105)])
  expect not accepts([pot(99, 50)], [100], [at(0, 0, 106)])
  expect accepts([pot(99, 50)], [100], [at(1, 0, 150)])
  expect not accepts([pot(99, 50)], [100], [at(1, 0, 151)])
}

test "a pot keeps the gap from the shelf above and from the lid" {
  expect accepts([pot(100, 90), pot(100, 430)], [100], [at(0, 0, 0), at(1, 0, 0)])
  expect not accepts([pot(100, 91)], [100], [at(0, 0, 0)])
  expect not accepts([pot(100, 431)], [100], [at(1, 0, 0)])
}

test "a pot for another temperature has to wait" {
  bisque = [Pot { ..pot(100, 50), temperature: "cone 06" }]
  expect accepts(bisque, [], [none])
  expect not accepts(bisque, [], [at(0, 0, 0)])
}

test "a plan can't use furniture that isn't there" {
  expect not accepts([], [150, 150], [])
  expect not accepts([], [50, 100, 100, 125], [])
  expect not accepts([pot(100, 50)], [100], [at(2, 0, 0)])
}

test "a plan can't forget a pot, or invent one" {
  expect not accepts([pot(100, 50)], [], [])
  expect not accepts([], [], [none])
}

test "each pot is on one shelf or waiting" {
  plan = Plan { post_heights: [100], spots: [at(1, 0, 0), none, at(0, 0, 0)] }
  load = Load.checked(at_cone_6(garage_kiln(), List.filled(3, pot(100, 50))), plan)
    else panic("the plan is valid")
  expect load.indexes_on_shelf(0) == [2]
    and load.indexes_on_shelf(1) == [0]
    and load.waiting_indexes() == [1]
}
