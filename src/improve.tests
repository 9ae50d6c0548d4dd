// These plan whole firings, since a spare shelf has to be filled whichever load wins.
import random
import ./firing { cone_6_firing }
import ./geometry { Circle, Length, Point }
import ./kiln { Kiln, PostStock }
import ./load { Spot }
import ./samples { crowd_with_furniture, pot, random_kiln }

// By trying every millimetre of an empty shelf with posts.
fn place_among_posts(kiln: Kiln, diameter: Length) -> Point? {
  (reach, posts) = ((kiln.shelf_diameter - diameter) / 2, kiln.post_circles())
  for x in 0..=reach {
    for y in -reach..=reach {
      circle = Circle { center: Point { x, y }, diameter }
      if circle.is_on_shelf(kiln.shelf_diameter)
          and posts.all(post => circle.clears(post, kiln.gap)) {
        return circle.center
      }
    }
  }

  none
}

// The waiting pots that could go on one more shelf, under the others, with every rule kept.
fn kept_from_a_spare_shelf(load: Load) -> List<Size> {
  raised: List<Spot?> =
    load.plan.spots.map(place => { place.map(spot => Spot { ..spot, shelf: spot.shelf + 1 }) })

  load.waiting_indexes().filter(i => {
    center = place_among_posts(load.batch.kiln, load.batch.pots[i].diameter) else return false
    load.batch.kiln.posts.any(stock => {
      var plan = Plan { post_heights: [stock.height] + load.plan.post_heights, spots: raised }
      plan.spots[i] = Spot { shelf: 0, center }
      Load.checked(load.batch, plan) is not none
    })
  })
}

test "no pot waits that one more shelf would hold, whichever plan wins" (seed: u32) {
  set_time_limit(120s)
  var rng = random.new(seed)
  (kiln, pots) = crowd_with_furniture(edit rng)
  steps = if rng.chance(0.5) { 0 } else { 1000 }
  min_fill = if rng.chance(0.5) { 0 } else { rng.between(1, 30) }
  load = cone_6_firing(kiln, pots, steps, min_fill).new_load
  expect load.fired_pots() == [] or kept_from_a_spare_shelf(load) == []
}

// The first pot covers the top shelf.
test "a spare shelf takes the widest pot that fits between its posts" (seed: u32) {
  var rng = random.new(seed)
  posts: List<PostStock> = [PostStock { height: 50, count: 3 }]
  kiln = Kiln { ..random_kiln(edit rng), height: 500, shelves: 2, gap: rng.below(16), posts }
  var diameter: Length = kiln.shelf_diameter - 2 * (kiln.post_diameter + kiln.gap) + 2
  while place_among_posts(kiln, diameter) is none { diameter -= 1 }
  pots = [pot(kiln.shelf_diameter, 100), pot(diameter, 10)]
  expect cone_6_firing(kiln, pots, 0).new_load.waiting_indexes() == []
}
