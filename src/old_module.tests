// These tests call the real Python, in its sandbox.
import random
import ./kiln { PostStock }
import ./load { Load, Spot }
import ./samples { at, at_cone_6, garage_kiln, pot, random_kiln, random_pots }

test "the tallest pot that's left sets each shelf's height" {
  kiln = garage_kiln()
  pots = [pot(300, 30), pot(300, 180), pot(300, 90)]
  plan = OldModule.tallest_first(kiln, kiln.post_circles(), pots, "cone 6")
  expect plan.post_heights == [200, 100]
  expect plan.spots.filter_map(spot => spot?.shelf) == [2, 0, 1]
}

test "the old module is told of all the posts, even if a height is listed twice" {
  posts: List<PostStock> = [
    PostStock { height: 100, count: 5 },
    PostStock { height: 100, count: 4 },
  ]
  kiln = Kiln { ..garage_kiln(), posts }
  plan = OldModule.tallest_first(kiln, kiln.post_circles(), List.filled(5, pot(300, 90)), "cone 6")
  expect plan.post_heights == [100, 100, 100]
}

test "the old module's places come back as it chose them: from the back, and from the left" {
  kiln = garage_kiln()
  pots = [pot(100, 50), pot(100, 50)]
  plan = OldModule.tallest_first(kiln, kiln.post_circles(), pots, "cone 6")

  // Its grid is 5 mm here. No row behind 105 has a point that's on the shelf and clears the first.
  expect plan.spots == [at(0, 0, 150), at(0, -105, 105)]
}

test "the old plans keep the rules" (seed: u32) {
  var rng = random.new(seed)
  kiln = random_kiln(edit rng)
  pots = random_pots(edit rng)
  plan = OldModule.tallest_first(kiln, kiln.post_circles(), pots, "cone 6")
  expect Load.checked(at_cone_6(kiln, pots), plan) is not none
}

test "each clearance that's too small is named" {
  kiln = garage_kiln()
  pots = [Pot { ..pot(100, 95), name: "jug" }, Pot { ..pot(100, 50), name: "cup" }]
  plan = Plan { post_heights: [100], spots: [at(0, 0, 151), at(0, 0, 50)] }
  expect OldModule.check_clearances(kiln, kiln.post_circles(), pots, plan) == [
    "jug hangs over the edge",
    "jug is too close to the shelf above",
    "jug is too close to a post",
    "jug is too close to cup",
  ]
}

test "the old check and the new one agree as a pot is nudged" (seed: u32) {
  var rng = random.new(seed)
  kiln = random_kiln(edit rng)
  pots = random_pots(edit rng)
  plan = OldModule.tallest_first(kiln, kiln.post_circles(), pots, "cone 6")
  for i, place in plan.spots {
    spot = place else continue
    shelf = if rng.chance(0.2) { rng.below(plan.post_heights.size + 1) } else { spot.shelf }
    var nudged = copy plan
    nudged.spots[i] =
      at(shelf, spot.center.x + rng.between(-3, 3), spot.center.y + rng.between(-3, 3))
    expect OldModule.check_clearances(kiln, kiln.post_circles(), pots, nudged).is_empty()
      == (Load.checked(at_cone_6(kiln, pots), nudged) is not none)
  }
}
