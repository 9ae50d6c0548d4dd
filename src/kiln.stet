// The kiln and the furniture that the potter owns, as given in the kiln's file.
import json { Json }
import ./geometry { Circle, Gap, Length, Point, apart, within_shelf }
import ./pots { Pot }

pub const posts_per_shelf = 3

pub type ShelfCount = Int where it >= 1
pub data PostStock { height: Length, count: u32 }

pub data Kiln {
  height: Length,  // from the underside of the bottom shelf to the lid
  shelf_diameter: Length,
  shelf_thickness: Length,
  shelves: ShelfCount,
  gap: Gap,
  post_diameter: Length,
  posts: List<PostStock>,
}
  where shelf_thickness < height, "a shelf is too thick for the kiln's height",
    3 * post_diameter <= shelf_diameter, "a post can't be wider than a third of a shelf"

pub Kiln is Json

pub fn Kiln.parse(source: [u8]) -> Kiln { json.decode_strict<Kiln>(source) }

// A height may be listed more than once, and then its counts add up.
pub fn Kiln.posts_owned(self, height: Length) -> Int {
  claim result == @posts.sum(stock => if stock.height == height { stock.count } else { 0 })

  @posts.sum(stock => if stock.height == height { Int(stock.count) } else { 0 })
}

// The posts stand at the shelf's edge: one at the back, one front left and one front right. They're
// in the same places on every shelf, so that the weight goes straight down.
pub fn Kiln.post_circles(self) -> [Circle; 3] {
  claim every post in result {
    post.diameter == @post_diameter
      and within_shelf(post, @shelf_diameter)
      and is_at_edge(post, @shelf_diameter)
  }

  claim are_evenly_spaced(back: result[0].center, left: result[1].center, right: result[2].center)

  // The harms: posts that can't all be set down, and a shelf above them that tips. On a shelf of 4
  // mm or less, rounding puts the front posts level with the middle.
  claim apart(result[0], result[1], 0)
    and apart(result[0], result[2], 0)
    and apart(result[1], result[2], 0)
  claim if @shelf_diameter > 4 {
    surround_the_middle(result[0].center, result[1].center, result[2].center)
  }

  reach = (@shelf_diameter - @post_diameter) / 2
  front = reach / 2
  side = (reach * reach - front * front).isqrt()
  [
    Circle { center: Point { x: 0, y: reach }, diameter: @post_diameter },
    Circle { center: Point { x: -side, y: -front }, diameter: @post_diameter },
    Circle { center: Point { x: side, y: -front }, diameter: @post_diameter },
  ]
}

// Positions are whole millimetres, so this says that it's less than 2 mm from the edge.
spec fn is_at_edge(post: Circle, shelf_diameter: Int) -> Bool {
  not within_shelf(post, shelf_diameter - 4)
}

// One is straight back, and the others mirror each other half as far to the front, to the
// millimetre. Points on a circle that are placed so are a third of a turn apart.
spec fn are_evenly_spaced(back: Point, left: Point, right: Point) -> Bool {
  back.x == 0
    and back.y > 0
    and right.x > 0
    and left.x == -right.x
    and left.y == right.y
    and 0 <= back.y + 2 * right.y <= 1
}

// Going from a to b to c, the shelf's middle is always on the left, so it's inside their triangle.
spec fn surround_the_middle(a: Point, b: Point, c: Point) -> Bool {
  a.x * b.y > a.y * b.x and b.x * c.y > b.y * c.x and c.x * a.y > c.y * a.x
}

// The height between the top shelf and the lid, when the shelves below it have these posts. It's
// negative if the lid won't close.
pub fn Kiln.room_on_top(self, post_heights: [Length]) -> Int {
  @height - (post_heights.size + 1) * @shelf_thickness - post_heights.sum(height => Int(height))
}

// Shelves count from 0 at the bottom. The top one has no posts, and is number `post_heights.size`.
pub fn Kiln.headroom(self, post_heights: [Length], shelf: Size) -> Int {
  require shelf <= post_heights.size

  if shelf < post_heights.size { post_heights[shelf] } else { @room_on_top(post_heights) }
}

pub fn Kiln.can_stack(self, post_heights: [Length]) -> Bool {
  post_heights.size < @shelves and @room_on_top(post_heights) >= 0 and post_heights.all(height => {
    posts_per_shelf * post_heights.count(other => other == height) <= @posts_owned(height)
  })
}

pub type Misfit = too_wide | too_tall

// Says why a pot wouldn't go in even by itself.
pub fn Kiln.misfit(self, pot: Pot) -> Misfit? {
  if pot.diameter > @shelf_diameter { return :too_wide }
  if pot.height + @gap > @height - @shelf_thickness { return :too_tall }
  none
}

// If this is false, no load has all of the pots. Each takes up a cylinder that includes the shelf
// under it, the gap above it and half the gap around it, which may reach past the shelf's edge.
pub fn Kiln.has_space_for(self, pots: [Pot]) -> Bool {
  var space = (@shelf_diameter + @gap).pow(2) * @height
  for pot in pots {
    space -= (pot.diameter + @gap).pow(2) * (@shelf_thickness + pot.height + @gap)
    if space < 0 { return false }
  }

  true
}
