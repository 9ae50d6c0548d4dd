// The kiln and the furniture that the potter owns, as given in the kiln's file.
import json { Json }
import ./geometry { Circle, Gap, Length, Point, within_shelf }
import ./pots { Pot }

pub const posts_per_shelf = 3

pub type ShelfCount = Int where it >= 1
pub data PostStock { height: Length, count: u32 }

pub data Kiln {
  height: Length,  // from the underside of the bottom shelf to the lid
  shelf_diameter: Length,
  shelf_thickness: Length,
  shelves: ShelfCount,
  gap: Gap,
  post_diameter: Length,
  posts: List<PostStock>,
}
  where shelf_thickness < height, "a shelf is too thick for the kiln's height",
    3 * post_diameter <= shelf_diameter, "a post can't be wider than a third of a shelf"

pub Kiln is Json

pub fn Kiln.parse(source: [u8]) -> Kiln { json.decode_strict<Kiln>(source) }

// A height may be listed more than once, and then its counts add up.
pub fn Kiln.posts_owned(self, height: Length) -> Int {
  claim result == @posts.sum(stock => if stock.height == height { stock.count } else { 0 })

  @posts.sum(stock => if stock.height == height { Int(stock.count) } else { 0 })
}

// The posts stand at the shelf's edge: one at the back, one front left and one front right. They're
// in the same places on every shelf, so that the weight goes straight down.
pub fn Kiln.post_circles(self) -> [Circle; 3] {
  claim every post in result {
    post.diameter == @post_diameter and within_shelf(post, @shelf_diameter)
  }

  reach = (@shelf_diameter - @post_diameter) / 2
  front = reach / 2
  side = (reach * reach - front * front).isqrt()
  [
    Circle { center: Point { x: 0, y: reach }, diameter: @post_diameter },
    Circle { center: Point { x: -side, y: -front }, diameter: @post_diameter },
    Circle { center: Point { x: side, y: -front }, diameter: @post_diameter },
  ]
}

// The height between the top shelf and the lid, when the shelves below it have these posts. It's
// negative if the lid won't close.
pub fn Kiln.room_on_top(self, post_heights: [Length]) -> Int {
  @height - (post_heights.size + 1) * @shelf_thickness - post_heights.sum(height => Int(height))
}

// Shelves count from 0 at the bottom. The top one has no posts, and is number `post_heights.size`.
pub fn Kiln.headroom(self, post_heights: [Length], shelf: Size) -> Int {
  require shelf <= post_heights.size

  if shelf < post_heights.size { post_heights[shelf] } else { @room_on_top(post_heights) }
}

pub fn Kiln.can_stack(self, post_heights: [Length]) -> Bool {
  post_heights.size < @shelves and @room_on_top(post_heights) >= 0 and post_heights.all(height => {
    posts_per_shelf * post_heights.count(other => other == height) <= @posts_owned(height)
  })
}

pub type Misfit = too_wide | too_tall

// Says why a pot wouldn't go in even by itself.
pub fn Kiln.misfit(self, pot: Pot) -> Misfit? {
  if pot.diameter > @shelf_diameter { return :too_wide }
  if pot.height + @gap > @height - @shelf_thickness { return :too_tall }
  none
}
