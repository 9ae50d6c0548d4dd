// Circles on a shelf. Everything is in whole millimetres, so a clearance is never lost to rounding.

// Ten metres is beyond any kiln, and keeps squares and volumes well inside an Int.
pub const max_length = 10_000

pub type Length = Int where 1 <= it <= max_length
pub type Gap = Int where 0 <= it <= max_length
pub type Offset = Int where -max_length <= it <= max_length

// Measured from the middle of the shelf, with x to the right and y to the back.
pub data Point { x: Offset, y: Offset }
pub data Circle { center: Point, diameter: Length }

pub const middle = Point { x: 0, y: 0 }

// The two definitions below double every distance, since a radius may be half a millimetre.
pub spec fn squared(n: Int) -> Int { n * n }

pub spec fn doubled_distance_squared(a: Point, b: Point) -> Int {
  squared(2 * a.x - 2 * b.x) + squared(2 * a.y - 2 * b.y)
}

// The centers are at least both radii and the gap apart.
pub spec fn apart(a: Circle, b: Circle, gap: Int) -> Bool {
  doubled_distance_squared(a.center, b.center) >= squared(a.diameter + b.diameter + 2 * gap)
}

// The center is no further from the shelf's middle than the difference of the radii.
pub spec fn within_shelf(circle: Circle, shelf_diameter: Int) -> Bool {
  circle.diameter <= shelf_diameter
    and doubled_distance_squared(circle.center, middle) <= squared(shelf_diameter - circle.diameter)
}

pub fn Circle.clears(self, other: Circle, gap: Gap) -> Bool {
  claim result == apart(self, other, gap)

  dx: Int = @center.x - other.center.x
  dy: Int = @center.y - other.center.y
  needed: Int = @diameter + other.diameter + 2 * gap
  4 * (dx * dx + dy * dy) >= needed * needed
}

pub fn Circle.is_on_shelf(self, shelf_diameter: Length) -> Bool {
  claim result == within_shelf(self, shelf_diameter)

  play: Int = shelf_diameter - @diameter
  play >= 0 and 4 * (@center.x * @center.x + @center.y * @center.y) <= play * play
}

pub spec fn covers(circle: Circle, point: Point) -> Bool {
  doubled_distance_squared(circle.center, point) <= squared(circle.diameter)
}

// The harm that the gap is there to prevent: glaze fuses two things that touch.
pub proof fn circles_with_a_gap_never_touch(a: Circle, b: Circle, gap: Gap, point: Point) {
  require gap > 0, apart(a, b, gap)
  claim not (covers(a, point) and covers(b, point))

  if covers(a, point) and covers(b, point) {
    distances_add(a.center, point, b.center, a.diameter, b.diameter)
  }
}

pub proof fn nothing_overhangs(circle: Circle, shelf_diameter: Length, point: Point) {
  require within_shelf(circle, shelf_diameter), covers(circle, point)
  claim covers(Circle { center: middle, diameter: shelf_diameter }, point)

  distances_add(middle, circle.center, point, shelf_diameter - circle.diameter, circle.diameter)
}

proof fn distances_add(a: Point, b: Point, c: Point, first: Int, second: Int) {
  require first >= 0, doubled_distance_squared(a, b) <= squared(first)
  require second >= 0, doubled_distance_squared(b, c) <= squared(second)
  claim doubled_distance_squared(a, c) <= squared(first + second)

  triangle_inequality(
    2 * a.x - 2 * b.x,
    2 * a.y - 2 * b.y,
    2 * b.x - 2 * c.x,
    2 * b.y - 2 * c.y,
    first,
    second,
  )
}

proof fn triangle_inequality(x: Int, y: Int, u: Int, v: Int, first: Int, second: Int) {
  require first >= 0, x * x + y * y <= first * first
  require second >= 0, u * u + v * v <= second * second
  claim (x + u) * (x + u) + (y + v) * (y + v) <= (first + second) * (first + second)

  // This is the Cauchy-Schwarz inequality, by way of Lagrange's identity.
  prove squared(x * u + y * v) + squared(x * v - y * u) == (x * x + y * y) * (u * u + v * v)

  products_rise(x * x + y * y, first * first, u * u + v * v, second * second)
  if x * u + y * v > first * second { squares_rise(first * second, x * u + y * v) }
}

proof fn squares_rise(low: Int, high: Int) {
  require 0 <= low < high
  claim squared(low) < squared(high)
}

proof fn products_rise(a: Int, larger_a: Int, b: Int, larger_b: Int) {
  require 0 <= a <= larger_a, 0 <= b <= larger_b
  claim a * b <= larger_a * larger_b
}
