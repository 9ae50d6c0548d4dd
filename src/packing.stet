// Finds a place for one more circle on a shelf, tucked against what's already there.
//
// The new circle's center has to be inside one ring, set by the shelf's edge, and outside a ring
// around each circle that's already there. Wherever there's room, it has corners where two rings
// cross, so those are the places to try. Floats find them, and whole numbers have the last word.
import ./geometry { Circle, Gap, Length, Point, middle }

pub data Surface { diameter: Length, gap: Gap, taken: List<Circle> }

data Vector { x: F64, y: F64 }
data Ring { center: Vector, radius: F64 }

// A corner lies on its own two rings, give or take this much rounding.
const tolerance = 0.001

// No point is further than this from a whole-millimetre position.
const rounding_margin = 0.75

pub fn Surface.admits(self, circle: Circle) -> Bool {
  circle.is_on_shelf(@diameter) and @taken.all(other => circle.clears(other, @gap))
}

// Returns the free place that's furthest from `away_from`. So the middle fills a shelf from its
// edge inward, and a distant point fills it from the other side. Room that's less than two
// millimetres wider than the circle may be missed.
pub fn Surface.find_place(self, diameter: Length, away_from: Point) -> Point? {
  tight = @try_corners(diameter, away_from, margin: 0.0)
  if tight.best is not none or not tight.saw_room { return tight.best }

  // The tips of a thin crescent may have no whole millimetre near them, though its middle has.
  @try_corners(diameter, away_from, margin: rounding_margin).best
}

fn Surface.try_corners(self, diameter: Length, away_from: Point, margin: F64) -> Choice {
  var choice = Choice { diameter, away_from: vector(away_from) }
  edge = Ring { center: vector(middle), radius: F64(@diameter - diameter) / 2.0 - margin }
  if edge.radius < 0.0 { return choice }

  rings = @taken.map(other => {
    radius = F64(other.diameter + diameter) / 2.0 + F64(@gap) + margin
    Ring { center: vector(other.center), radius }
  })

  choice.consider(self, edge.furthest_from(choice.away_from), edge, rings)

  var neighbors = List<Ring>()
  for i, ring in rings {
    // Only a ring that overlaps this one can cross it, or cover a corner that's on it.
    neighbors.clear()
    for other in rings {
      if ring.overlaps(other) { neighbors.push(other) }
    }

    if ring.crossings(edge) is some(corners) {
      for corner in corners { choice.consider(self, corner, edge, neighbors) }
    }

    for other in rings[..i] {
      corners = ring.crossings(other) else continue
      for corner in corners { choice.consider(self, corner, edge, neighbors) }
    }
  }

  choice
}

type Choice {
  diameter: Length,
  away_from: Vector,
  best: Point? = none,
  best_distance_squared: F64 = -1.0,
  saw_room: Bool = false,
}

fn Choice.consider(edit self, surface: Surface, corner: Vector, edge: Ring, neighbors: [Ring]) {
  if corner.distance_squared(@away_from) <= @best_distance_squared
      or not corner.is_within(edge.center, edge.radius + tolerance)
      or neighbors.any(ring => corner.is_within(ring.center, ring.radius - tolerance)) {
    return
  }

  @saw_room = true

  // The nearest whole millimetre is usually inside a ring, so try all those around the corner.
  left = corner.x.floor().to_int() else panic("the corner is on the shelf")
  front = corner.y.floor().to_int() else panic("the corner is on the shelf")
  for x in left - 1..=left + 2 {
    for y in front - 1..=front + 2 {
      center = Point { x, y }
      distance_squared = vector(center).distance_squared(@away_from)
      if distance_squared > @best_distance_squared
          and surface.admits(Circle { center, diameter: @diameter }) {
        @best = center
        @best_distance_squared = distance_squared
      }
    }
  }
}

fn vector(point: Point) -> Vector { Vector { x: F64(point.x), y: F64(point.y) } }

fn Vector.distance_squared(self, other: Vector) -> F64 {
  (@x - other.x) * (@x - other.x) + (@y - other.y) * (@y - other.y)
}

fn Vector.is_within(self, center: Vector, distance: F64) -> Bool {
  @distance_squared(center) <= distance * distance
}

fn Ring.overlaps(self, other: Ring) -> Bool {
  @center.is_within(other.center, @radius + other.radius)
}

fn Ring.furthest_from(self, point: Vector) -> Vector {
  distance = @center.distance_squared(point).sqrt()
  if distance == 0.0 { return Vector { x: @center.x, y: @center.y - @radius } }
  Vector {
    x: @center.x + (@center.x - point.x) * @radius / distance,
    y: @center.y + (@center.y - point.y) * @radius / distance,
  }
}

fn Ring.crossings(self, other: Ring) -> [Vector; 2]? {
  span = @center.distance_squared(other.center)
  if span == 0.0 or not @overlaps(other) { return none }

  // Both are fractions of the line between the centers: along it, and then out to either side.
  along = (span + @radius * @radius - other.radius * other.radius) / (2.0 * span)
  aside_squared = @radius * @radius / span - along * along
  if aside_squared < -tolerance * tolerance { return none }  // One ring is inside the other.
  aside = aside_squared.abs().sqrt()

  (dx, dy) = (other.center.x - @center.x, other.center.y - @center.y)
  (x, y) = (@center.x + along * dx, @center.y + along * dy)
  [Vector { x: x - aside * dy, y: y + aside * dx }, Vector { x: x + aside * dy, y: y - aside * dx }]
}
