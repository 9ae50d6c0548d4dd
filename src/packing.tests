import random

fn how_many_fit(diameter: Length, shelf_diameter: Length) -> Int {
  var surface = Surface { diameter: shelf_diameter, gap: 0, taken: [] }
  while surface.find_place(diameter, middle) is some(center) {
    surface.taken.push(Circle { center, diameter })
  }

  surface.taken.size
}

// The best packings of 3, 5 and 7 equal circles need a shelf that's 2.155, 2.702 and 3
// times as wide. These shelves have a few millimetres more, for whole-millimetre positions.
test how_many_fit {
  100, 99  => 0
  100, 100 => 1
  100, 101 => 1
  100, 200 => 2
  100, 218 => 3
  100, 273 => 5
  100, 304 => 7
  100, 492 => 18  // 19 fit, but only if they're spread evenly and not tucked in one by one.
}

test "a shelf fills from the side that's away from the given point" {
  surface = Surface { diameter: 400, gap: 10, taken: [] }
  expect surface.find_place(100, Point { x: 1000, y: 0 }) == Point { x: -150, y: 0 }
}

test "a thin crescent of room is found" {
  taken = [Circle { center: Point { x: -17, y: 0 }, diameter: 43 }]
  expect Surface { diameter: 77, gap: 3, taken }.find_place(28, Point { x: -24, y: 100 })
    is not none
}

fn has_room_somewhere(surface: Surface, diameter: Length) -> Bool {
  for x in -60..=60 {
    for y in -60..=60 {
      if surface.admits(Circle { center: Point { x, y }, diameter }) { return true }
    }
  }

  false
}

test "a place is free, and is found whenever trying every point finds room to spare" (seed: u32) {
  var rng = random.new(seed)
  var surface = Surface { diameter: rng.between(60, 120), gap: rng.below(5), taken: [] }
  for _ in 0..10 {
    diameter = rng.between(10, 60)
    away_from = Point { x: rng.between(-100, 100), y: rng.between(-100, 100) }
    if surface.find_place(diameter, away_from) is some(center) {
      expect surface.admits(Circle { center, diameter })
      surface.taken.push(Circle { center, diameter })
    } else {
      expect not has_room_somewhere(surface, diameter + 2)
    }
  }
}
