// A load that's still being worked out: shelves can be restacked, and pots put in and taken out.
import ./geometry { Circle, Length, Point }
import ./kiln { Kiln }
import ./load { Load, Plan, Spot }
import ./packing { Surface }
import ./pots { Pot }
import ./score { Score }

pub data Placed { pot: Size, height: Length, circle: Circle }

pub type Shelf {
  pub readonly placed: List<Placed> = [],

  // The narrowest pot that has found no room here since a pot was last taken off.
  refused_diameter: Length? = none,
}

// There's one more shelf than there are post heights, and the last is the top one.
pub type Draft { pub readonly post_heights: List<Length>, pub readonly shelves: List<Shelf> }

pub fn Draft.empty() -> Draft { Draft { post_heights: [], shelves: [Shelf {}] } }

pub fn Draft.of(load: Load) -> Draft {
  var shelves = List.filled(load.shelf_count(), Shelf {})
  for i, pot in load.batch.pots {
    spot = load.plan.spots[i] else continue
    circle = Circle { center: spot.center, diameter: pot.diameter }
    shelves[spot.shelf].placed.push(Placed { pot: i, height: pot.height, circle })
  }

  Draft { post_heights: load.plan.post_heights, shelves }
}

pub fn Draft.can_add_shelf(self, kiln: Kiln, post_height: Length) -> Bool {
  kiln.can_stack(@post_heights + [post_height])
}

// Adds an empty shelf under the top one, if there's furniture for it.
pub fn Draft.add_shelf(edit self, kiln: Kiln, post_height: Length) {
  if not @can_add_shelf(kiln, post_height) { return }
  @shelves.insert(@post_heights.size, Shelf {})
  @post_heights.push(post_height)
  @unload_too_tall(kiln)
}

// Takes out a shelf other than the top one, with its posts and its pots.
pub fn Draft.remove_shelf(edit self, shelf: Size) {
  _ = @post_heights.remove(shelf)
  _ = @shelves.remove(shelf)
}

// Gives a shelf other than the top one new posts, if there's furniture for it.
pub fn Draft.change_posts(edit self, kiln: Kiln, shelf: Size, post_height: Length) {
  var changed = copy @post_heights
  changed[shelf] = post_height
  if not kiln.can_stack(changed) { return }
  @post_heights = changed
  @unload_too_tall(kiln)
}

// Gives each shelf the shortest posts that clear its pots, which leaves the room saved at the top.
pub fn Draft.lower_posts(edit self, kiln: Kiln) {
  for shelf in 0..@post_heights.size {
    tallest = @shelves[shelf].placed.map(placed => placed.height).max() else 0
    for stock in kiln.posts {
      if tallest + kiln.gap <= stock.height < @post_heights[shelf] {
        @change_posts(kiln, shelf, stock.height)
      }
    }
  }
}

fn Draft.unload_too_tall(edit self, kiln: Kiln) {
  for shelf in 0..@shelves.size {
    tallest = kiln.headroom(@post_heights, shelf) - kiln.gap
    @unload(shelf, placed => placed.height > tallest)
  }
}

pub fn Draft.unload(edit self, shelf: Size, leaves: fn(Placed) -> Bool) {
  edit changed = @shelves[shelf]
  count_before = changed.placed.size
  changed.placed.retain(placed => not leaves(placed))
  if changed.placed.size < count_before { changed.refused_diameter = none }
}

// Puts each pot of the queue, in turn, on the first of `shelf_order` that has room for it. Pots
// that are already in stay where they are. Returns roughly how many steps that took.
pub fn Draft.fill(
  edit self,
  kiln: Kiln,
  pots: [Pot],
  queue: [Size],
  shelf_order: [Size],
  away_from: Point,
) -> Int {
  var is_in = List.filled(pots.size, false), steps = 0
  for shelf in @shelves {
    for placed in shelf.placed { is_in[placed.pot] = true }
  }

  headrooms = List.filled_by(@shelves.size, shelf => kiln.headroom(@post_heights, shelf))
  for i in queue {
    if is_in[i] { continue }
    pot = pots[i]
    for number in shelf_order {
      steps += 1
      edit shelf = @shelves[number]
      if pot.height + kiln.gap > headrooms[number] { continue }
      if shelf.refused_diameter is some(refused) and pot.diameter >= refused { continue }

      surface = shelf.surface(kiln, has_posts: number < @post_heights.size)
      steps += (surface.taken.size + 4) * (surface.taken.size + 4)
      if surface.find_place(pot.diameter, away_from) is some(center) {
        circle = Circle { center, diameter: pot.diameter }
        shelf.placed.push(Placed { pot: i, height: pot.height, circle })
        break
      }

      shelf.refused_diameter = pot.diameter
    }
  }

  steps
}

fn Shelf.surface(self, kiln: Kiln, has_posts: Bool) -> Surface {
  var taken = @placed.map(placed => placed.circle)
  if has_posts { taken.extend(kiln.post_circles()) }
  Surface { diameter: kiln.shelf_diameter, gap: kiln.gap, taken }
}

pub fn Draft.score(self, pots: [Pot]) -> Score {
  var score = Score {}
  for shelf in @shelves {
    for placed in shelf.placed { score.add(pots[placed.pot]) }
  }

  score
}

// Leaves out the empty shelves, and puts the shortest posts lowest, where the stack is steadiest.
// Neither can take headroom from a pot.
pub fn Draft.plan(self, pot_count: Size) -> Plan {
  top = @post_heights.size
  var used = List.filled_by(top, shelf => shelf).sorted_by(shelf => @post_heights[shelf])
  used.push(top)
  used.retain(shelf => not @shelves[shelf].placed.is_empty())

  var plan = Plan { post_heights: [], spots: List.filled(pot_count, none) }
  for number, shelf in used {
    if number + 1 < used.size { plan.post_heights.push(@post_heights[shelf]) }
    for placed in @shelves[shelf].placed {
      plan.spots[placed.pot] = Spot { shelf: number, center: placed.circle.center }
    }
  }

  plan
}
