// The rules of a load. Any code may propose a Plan, but only one that keeps every rule can become a
// Load, and only a Load is ever shown to the potter.
import ./batch { Batch }
import ./geometry { Circle, Length, Point, apart, middle, within_shelf }
import ./kiln { Kiln }
import ./pots { Pot }

pub data Spot { shelf: Size, center: Point }

pub data Plan {
  post_heights: List<Length>,  // of the posts on each shelf but the top one, from the bottom up
  spots: List<Spot?>,          // one for each pot in the list, which is none if the pot waits
}

pub type Load { pub readonly batch: Batch, pub readonly plan: Plan }
  claim keeps_rules(@batch, @plan)

pub spec fn keeps_rules(batch: Batch, plan: Plan) -> Bool {
  (kiln, pots) = (batch.kiln, batch.pots)
  plan.spots.size == pots.size
    and furniture_is_owned(kiln, plan.post_heights)
    and stack_height(kiln, plan.post_heights) <= kiln.height
    and every i in 0..pots.size {
      if plan.spots[i] is some(spot) {
        pots[i].temperature == batch.temperature
          and stands_clear(kiln, plan.post_heights, pots[i], spot)
      }
    }
    and every i in 0..pots.size {
      every j in 0..i {
        keep_apart(pots[i], plan.spots[i], pots[j], plan.spots[j], kiln.gap)
      }
    }
}

spec fn furniture_is_owned(kiln: Kiln, post_heights: [Length]) -> Bool {
  post_heights.size + 1 <= kiln.shelves and every height in post_heights {
    3 * post_heights.count(other => other == height)
      <= kiln.posts.sum(stock => if stock.height == height { stock.count } else { 0 })
  }
}

// From the kiln's floor to the face of the top shelf.
spec fn stack_height(kiln: Kiln, post_heights: [Length]) -> Int {
  (post_heights.size + 1) * kiln.shelf_thickness + post_heights.sum(height => Int(height))
}

spec fn stands_clear(kiln: Kiln, post_heights: [Length], pot: Pot, spot: Spot) -> Bool {
  circle = Circle { center: spot.center, diameter: pot.diameter }
  within_shelf(circle, kiln.shelf_diameter)
    and if spot.shelf < post_heights.size {
      pot.height + kiln.gap <= post_heights[spot.shelf]
        and every post in kiln.post_circles() { apart(circle, post, kiln.gap) }
    } else {
      spot.shelf == post_heights.size
        and stack_height(kiln, post_heights) + pot.height + kiln.gap <= kiln.height
    }
}

spec fn keep_apart(pot: Pot, spot: Spot?, other: Pot, other_spot: Spot?, gap: Int) -> Bool {
  if spot is some(here) and other_spot is some(there) and here.shelf == there.shelf {
    apart(
      Circle { center: here.center, diameter: pot.diameter },
      Circle { center: there.center, diameter: other.diameter },
      gap,
    )
  } else {
    true
  }
}

// Returns none if the plan breaks a rule.
pub fn Load.checked(batch: Batch, plan: Plan) -> Load? {
  claim (result is not none) == keeps_rules(batch, plan)
  claim if result is some(load) { load.batch == batch and load.plan == plan }

  (kiln, pots) = (batch.kiln, batch.pots[..])
  if plan.spots.size != pots.size or not kiln.can_stack(plan.post_heights) { return none }
  for i, pot in pots {
    spot = plan.spots[i] else continue
    if pot.temperature != batch.temperature or not has_room(kiln, plan.post_heights, pot, spot) {
      return none
    }

    for j in 0..i {
      other = plan.spots[j] else continue
      if other.shelf == spot.shelf
          and not footprint(pot, spot).clears(footprint(pots[j], other), kiln.gap) {
        return none
      }
    }
  }

  Load { batch, plan }
}

// A load in which every pot waits.
pub fn Load.empty(batch: Batch) -> Load {
  claim result.batch == batch
  claim result.plan.post_heights == [] and every spot in result.plan.spots { spot is none }

  plan = Plan { post_heights: [], spots: List.filled(batch.pots.size, none) }
  Load { batch, plan }
}

fn has_room(kiln: Kiln, post_heights: [Length], pot: Pot, spot: Spot) -> Bool {
  claim result == stands_clear(kiln, post_heights, pot, spot)

  circle = footprint(pot, spot)
  spot.shelf <= post_heights.size
    and pot.height + kiln.gap <= kiln.headroom(post_heights, spot.shelf)
    and circle.is_on_shelf(kiln.shelf_diameter)
    and (spot.shelf == post_heights.size
      or kiln.post_circles().all(post => circle.clears(post, kiln.gap)))
}

fn footprint(pot: Pot, spot: Spot) -> Circle {
  Circle { center: spot.center, diameter: pot.diameter }
}

pub fn Load.shelf_count(self) -> Size { @plan.post_heights.size + 1 }

// Nothing is fired.
pub fn Load.is_empty(self) -> Bool {
  claim result == every spot in @plan.spots { spot is none }

  @plan.spots.all(spot => spot is none)
}

// A load with no pots needs no shelf.
pub fn Load.shelves_used(self) -> Size {
  claim every place in @plan.spots {
    if place is some(spot) {
      spot.shelf < result and result == @plan.post_heights.size + 1
    }
  }

  if @is_empty() { 0 } else { @shelf_count() }
}

pub fn Load.has_posts(self, shelf: Size) -> Bool { shelf < @plan.post_heights.size }

pub fn Load.headroom(self, shelf: Size) -> Int {
  claim result
    == if shelf < @plan.post_heights.size {
      @plan.post_heights[shelf]
    } else {
      @batch.kiln.height - stack_height(@batch.kiln, @plan.post_heights)
    }

  @batch.kiln.headroom(@plan.post_heights, shelf)
}

// The pots on one shelf, as indexes into the batch's list.
pub fn Load.indexes_on_shelf(self, shelf: Size) -> List<Size> {
  claim every i in result { i < @batch.pots.size }
  claim every i in 0..@batch.pots.size {
    result.count(each => each == i)
      == if @plan.spots[i] is some(spot) and spot.shelf == shelf { 1 } else { 0 }
  }

  var found = List<Size>()
  for at, place in @plan.spots {
    invariant every i in 0..@batch.pots.size {
      found.count(each => each == i)
        == if i < at and @plan.spots[i] is some(spot) and spot.shelf == shelf { 1 } else { 0 }
    }

    if place is some(spot) and spot.shelf == shelf { found.push(at) }
  }

  found
}

// The pots on one shelf, each with the circle that it covers.
pub fn Load.contents(self, shelf: Size) -> List<(Pot, Circle)> {
  claim result.size == @indexes_on_shelf(shelf).size
  claim every row, i in @indexes_on_shelf(shelf) {
    result[row].0 == @batch.pots[i]
      and result[row].1.diameter == @batch.pots[i].diameter
      and @plan.spots[i] == Spot { shelf, center: result[row].1.center }
  }

  @indexes_on_shelf(shelf).map(i => {
    spot = @plan.spots[i] else panic("a pot on a shelf has a spot")
    (@batch.pots[i], footprint(@batch.pots[i], spot))
  })
}

// The pots that are left for next time, as indexes into the batch's list.
pub fn Load.waiting_indexes(self) -> List<Size> {
  claim every i in result { i < @batch.pots.size }
  claim every i in 0..@batch.pots.size {
    result.count(each => each == i) == if @plan.spots[i] is none { 1 } else { 0 }
  }

  var found = List<Size>()
  for at, place in @plan.spots {
    invariant every i in 0..@batch.pots.size {
      found.count(each => each == i) == if i < at and @plan.spots[i] is none { 1 } else { 0 }
    }

    if place is none { found.push(at) }
  }

  found
}

// How many of the first `pot_count` pots are like this one, and either have a spot or don't.
pub spec fn Load.copies(self, pot: Pot, is_fired: Bool, pot_count: Int) -> Int {
  range_list(0, pot_count)
    .count(i => @batch.pots[i] == pot and (@plan.spots[i] is not none) == is_fired)
}

// The pots that are in the kiln, in the list's order.
pub fn Load.fired_pots(self) -> List<Pot> { @select(is_fired: true) }

// The pots that are left for next time, in the list's order.
pub fn Load.waiting_pots(self) -> List<Pot> { @select(is_fired: false) }

// The pots that are left although they have the load's temperature, and would fit by themselves.
pub fn Load.left_out_pots(self) -> List<Pot> {
  @waiting_pots().filter(pot => @batch.could_load(pot))
}

fn Load.select(self, is_fired: Bool) -> List<Pot> {
  claim every pot: Pot {
    result.count_of(pot) == @copies(pot, is_fired, @batch.pots.size)
  }

  claim result.is_empty() == every spot in @plan.spots { (spot is not none) != is_fired }

  var found = List<Pot>()
  for at, place in @plan.spots {
    if (place is not none) == is_fired { found.push(@batch.pots[at]) }
  }

  found
}

pub proof fn every_pot_is_fired_or_left(load: Load, pot: Pot) {
  claim load.fired_pots().count_of(pot) + load.waiting_pots().count_of(pot)
    == load.batch.pots.count_of(pot)
  claim load.copies(pot, true, load.batch.pots.size) + load.copies(pot, false, load.batch.pots.size)
    == load.batch.pots.count_of(pot)
}

// The harm that the heights are there to prevent, measured from the floor and on any shelf.
pub proof fn the_lid_clears_every_pot(load: Load, i: Size, spot: Spot) {
  require i < load.batch.pots.size, load.plan.spots[i] == spot
  claim stack_height(load.batch.kiln, load.plan.post_heights[..spot.shelf])
      + load.batch.pots[i].height
      + load.batch.kiln.gap
    <= load.batch.kiln.height
}

// A pot that's said not to fit is in no load at all, and any other can be fired by itself.
pub proof fn a_misfit_always_waits(load: Load, i: Size) {
  require i < load.batch.pots.size, load.batch.kiln.misfit(load.batch.pots[i]) is not none
  claim load.plan.spots[i] is none
}

pub proof fn any_other_pot_fits_alone(kiln: Kiln, pot: Pot) {
  require kiln.misfit(pot) is none
  claim keeps_rules(Batch(kiln, [pot], pot.temperature), Plan {
    post_heights: [],
    spots: [Spot { shelf: 0, center: middle }],
  })
}
