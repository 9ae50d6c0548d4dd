// Chooses post heights and places together.
//
// Many stacks of shelves compete. Each is improved by taking some pots out, or changing its posts,
// and filling it again in another order. After every round the worse half drops out, so most of the
// time goes to the stacks that deserve it. Effort is counted in steps and not by the clock, and the
// random numbers have a fixed seed, so the same input always gives the same plan.
import random
import ./draft { Draft }
import ./geometry { Circle, Length, Point, middle }
import ./kiln { Kiln, posts_per_shelf }
import ./load { Load, Plan }
import ./pots { Pot, no_rank }
import ./score { MinFill, Score }

// This takes about a second. Ten times as many fill a kiln only about half a percent more.
pub const default_steps = 20_000_000

// How many stacks compete, and how many of those with the most shelves do so even if steps are
// short.
const most_entrants = 64
const sure_entrants = 4

// The chances of each choice. The comments say why it's usual or rare, and the exact values are a
// matter of judgment. Changing any of them changes the plans.

// A trial changes the posts. That can unload whole shelves, so most trials only move pots.
const restack_chance = 0.2

// Such a change removes a shelf. That loses all of its pots, so it's rarer than trying other posts.
const remove_shelf_chance = 0.2

// A whole shelf is cleared, and not just a hole in it. A hole keeps most of a good packing and is
// quicker to refill, but only an empty shelf can be laid out in quite another way.
const clear_shelf_chance = 0.3

// Pots go under the lowest roof that clears them, which leaves the rest for taller pots. Otherwise
// the shelves are in any order, so that a low pot isn't always put in another's way.
const lowest_roof_first_chance = 0.8

// A shelf is filled from its edge inward, and not from one side. There's only one way to do that,
// and there are many sides to try.
const edge_inward_chance = 0.3

// A first stack is snug, and a trial with a minimum sends some pots last. Each is a rival to the
// plain way, and either may be the one that's needed.
const snug_stack_chance = 0.5
const send_some_last_chance = 0.5

// `Draft.fill` counts only its own steps, so these stand for the rest of a trial: ranking every
// pot, and copying and scoring the draft. Without them, a trial that finds little to try would seem
// nearly free, and a long list would take far longer than its steps say.
const steps_per_pot_ranked = 10
const steps_per_trial = 100

// Looks for a better plan than `start`'s, for the same pots. `steps` is the effort for each round.
// A plan that reaches `min_fill` counts as better than any that doesn't.
pub fn search(start: Load, steps: Int, min_fill: MinFill = 0) -> Plan {
  var wanted = List<Size>()
  for i, pot in start.batch.pots {
    if start.batch.could_load(pot) { wanted.push(i) }
  }

  contest = Contest.new(start.batch.kiln, start.batch.pots, wanted, steps, min_fill)
  contest.winner(Draft.of(start)).plan(start.batch.pots.size)
}

// The best plan with one more shelf under the top one, and waiting pots on it. No other pot moves.
// Returns none if such a shelf would hold no pot.
pub fn one_more_shelf(load: Load) -> Plan? {
  (kiln, pots, draft) = (load.batch.kiln, load.batch.pots[..], Draft.of(load))
  top = draft.post_heights.size
  tallest_on_top = draft.shelves[top].placed.map(placed => placed.height).max() else 0
  spare_height = load.headroom(top) - tallest_on_top - kiln.gap
  usable = kiln.posts.map(stock => stock.height).filter(height => {
    height + kiln.shelf_thickness <= spare_height and draft.can_add_shelf(kiln, height)
  })

  // Promised pots count by their number, so the narrowest go first. Others count by their bulk.
  queue = load.waiting_indexes().filter(i => load.batch.could_load(pots[i])).sorted_by(i => {
    pot = pots[i]
    (pot.rank(), if pot.is_promised() { pot.diameter } else { -pot.bulk() })
  })

  // Posts are only worth trying if they're the shortest for some pot.
  snug = queue.filter_map(i => usable.filter(height => pots[i].height + kiln.gap <= height).min())
  var best = draft
  for height in Set.of(snug).keys().sorted() {
    var trial = copy draft
    trial.add_shelf(kiln, height)
    _ = trial.fill(kiln, pots, queue, [top], middle)
    if trial.score(pots).beats(best.score(pots)) { best = trial }
  }

  if best.shelves.size > draft.shelves.size { best.plan(pots.size) } else { none }
}

type Contest {
  kiln: read Kiln,
  pots: [Pot],
  wanted: [Size],              // the indexes in `pots` of those to load
  priorities: List<Priority>,  // one for each that's wanted
  post_heights: List<Length>,  // those of which there's a set, and which clear some pot
  steps_per_round: Int,
  min_fill: MinFill,
}

// What a pot is ranked by, which is worked out once since every trial ranks them all.
type Priority { pot: Size, rank: Int, ln_diameter: F64, ln_height: F64 }

// A pot's place in one trial's queue. Lower turns go first, and within a turn, lower delays. A
// pot's turn is its rank, unless it's been sent last.
type Queued { pot: Size, turn: Int, delay: F64 }

// The pots that are sent last share one turn, whatever their ranks, after even the unpromised pots.
const last_turn = no_rank + 1

type Entrant { draft: Draft, score: Score, rng: random.Rng }

fn Contest.new(
  kiln: Kiln,
  pots: [Pot],
  wanted: [Size],
  steps_per_round: Int,
  min_fill: MinFill,
) -> Contest {
  post_heights = Set.of(kiln.posts.map(stock => stock.height)).keys().filter(height => {
    kiln.posts_owned(height) >= posts_per_shelf
      and wanted.any(i => pots[i].height + kiln.gap <= height)
  })

  priorities = wanted.map(i => {
    pot = pots[i]
    (ln_diameter, ln_height) = (F64(pot.diameter).ln(), F64(pot.height).ln())
    Priority { pot: i, rank: pot.rank(), ln_diameter, ln_height }
  })

  Contest { kiln, pots, wanted, priorities, post_heights, steps_per_round, min_fill }
}

// Returns a draft that's at least as good as `first`.
fn Contest.winner(self, take first: Draft) -> Draft {
  var entrants = List<Entrant>(), steps = 0
  starts = [first] + @random_stacks()
  for i, draft in starts {
    // If the steps run out, there are very many pots, so skip to the stacks with the most shelves.
    if i > 0 and steps >= @steps_per_round and i < starts.size - sure_entrants { continue }
    var rng = random.stream(1, entrants.size)
    var filled = copy draft
    steps += @refill(edit filled, edit rng)
    entrant = Entrant { draft: filled, score: filled.score(@pots), rng }
    if @has_every_pot(entrant) { return entrant.draft }
    entrants.push(entrant)
  }

  loop {
    share = @steps_per_round / entrants.size
    for edit entrant in entrants {
      @improve(edit entrant, share)
      if @has_every_pot(entrant) { return entrant.draft }
    }

    if entrants.size == 1 { return entrants[0].draft }
    entrants.sort_with((a, b) => @prefers(a.score, b.score))
    entrants.truncate(entrants.size / 2)
  }
}

// Promises count only once the minimum is reached.
fn Contest.prefers(self, score: Score, rival: Score) -> Bool {
  are_enough = min(score.percent_of(@kiln), rival.percent_of(@kiln)) >= @min_fill
  if are_enough { score.beats(rival) } else { score.bulk > rival.bulk }
}

fn Contest.has_every_pot(self, entrant: Entrant) -> Bool { entrant.score.pots == @wanted.size }

// Those with the fewest shelves come first, so that a small load doesn't get more than it needs.
//
// Some are snug: each shelf has the shortest posts for some pot, and pots are drawn by how much of
// a shelf they cover. Posts drawn blindly would almost never make a tall stack of low shelves.
fn Contest.random_stacks(self) -> List<Draft> {
  var rng = random.new(0)
  areas = @wanted.map(i => F64(@pots[i].diameter + @kiln.gap).powi(2))
  stacks = List.filled_by(most_entrants - 1, _ => {
    var draft = Draft.empty()
    is_snug = rng.chance(snug_stack_chance)
    for _ in 0..rng.below(2 * min(@kiln.shelves, @wanted.size) + 1) {
      posts = if is_snug {
        drawn = rng.weighted(areas) else panic("there's a pot to load, and it covers some area")
        @shortest_posts_left(draft, @pots[@wanted[drawn]])
      } else {
        rng.choice(@post_heights)
      }

      if posts is some(height) { draft.add_shelf(@kiln, height) }
    }

    draft
  })

  stacks.sorted_by(draft => draft.shelves.size)
}

// The shortest posts that clear the pot, of those that the draft could add a shelf on.
fn Contest.shortest_posts_left(self, draft: Draft, pot: Pot) -> Length? {
  usable = @post_heights.filter(height => {
    pot.height + @kiln.gap <= height and draft.can_add_shelf(@kiln, height)
  })

  usable.min()
}

fn Contest.improve(self, edit entrant: Entrant, steps: Int) {
  var taken = 0
  while taken < steps and not @has_every_pot(entrant) {
    var trial = copy entrant.draft
    if entrant.rng.chance(restack_chance) { @restack(edit trial, edit entrant.rng) }
    for _ in 0..entrant.rng.between(1, 2) { @unload_some(edit trial, edit entrant.rng) }
    taken += @refill(edit trial, edit entrant.rng)

    // A tie is accepted, since moving pots about may open a hole for the next trial.
    score = trial.score(@pots)
    if not @prefers(entrant.score, score) {
      entrant.draft = trial
      entrant.score = score
    }
  }
}

fn Contest.restack(self, edit draft: Draft, edit rng: random.Rng) {
  height = rng.choice(@post_heights) else return
  shelf = rng.below(draft.shelves.size)
  if shelf == draft.post_heights.size {
    draft.lower_posts(@kiln)
    draft.add_shelf(@kiln, height)
  } else if rng.chance(remove_shelf_chance) {
    draft.remove_shelf(shelf)
  } else {
    draft.change_posts(@kiln, shelf, height)
  }
}

// Clears a whole shelf, or the part of one that's around a point.
fn Contest.unload_some(self, edit draft: Draft, edit rng: random.Rng) {
  shelf = rng.below(draft.shelves.size)
  if rng.chance(clear_shelf_chance) { return draft.unload(shelf, _ => true) }

  radius = @kiln.shelf_diameter / 2
  hole = Circle { center: random_point(edit rng, radius), diameter: rng.between(1, radius) }
  draft.unload(shelf, placed => not placed.circle.clears(hole, @kiln.gap))
}

// Fills the draft again, in a new order. Returns the steps that it took.
fn Contest.refill(self, edit draft: Draft, edit rng: random.Rng) -> Int {
  queue = @random_queue(edit rng)

  var shelves: List<Size> = List.filled_by(draft.shelves.size, shelf => shelf)
  rng.shuffle(edit shelves)
  if rng.chance(lowest_roof_first_chance) {
    shelves.sort_by(shelf => @kiln.headroom(draft.post_heights, shelf))
  }

  is_inward = rng.chance(edge_inward_chance)
  away_from = if is_inward { middle } else { random_point(edit rng, @kiln.shelf_diameter) }
  overhead = steps_per_trial + steps_per_pot_ranked * @wanted.size
  overhead + draft.fill(@kiln, @pots, queue, shelves, away_from)
}

// The most urgent pots go first. After that, wide and tall ones tend to, but how strongly is left
// to chance. The width's weight is from -1 to 2, so narrow pots sometimes lead, which gets more in.
fn Contest.random_queue(self, edit rng: random.Rng) -> List<Size> {
  (width_weight, height_weight, noise) = (3.0 * rng.float() - 1.0, 2.0 * rng.float(), rng.float())
  var queue = @priorities.map(priority => {
    size = width_weight * priority.ln_diameter + height_weight * priority.ln_height
    Queued { pot: priority.pot, turn: priority.rank, delay: noise * rng.float() - size }
  })

  if @min_fill > 0 and rng.chance(send_some_last_chance) { @send_some_last(edit queue, edit rng) }
  queue.sort_by(queued => (queued.turn, queued.delay))
  queue.map(queued => queued.pot)
}

// A promised pot may have to stay out for a load to reach the minimum, and it never would if it
// always went first. Pots that are alike go last together, or one would just take another's place.
fn Contest.send_some_last(self, edit queue: [Queued], edit rng: random.Rng) {
  share = rng.float()
  var goes_last = Map<(Int, Length, Length), Bool>()
  for edit queued in queue {
    pot = @pots[queued.pot]
    kind = (pot.rank(), pot.diameter, pot.height)
    if goes_last.get_or_insert_by(kind, () => rng.chance(share)) { queued.turn = last_turn }
  }
}

fn random_point(edit rng: random.Rng, reach: Int) -> Point {
  Point { x: rng.between(-reach, reach), y: rng.between(-reach, reach) }
}
