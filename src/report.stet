// The printed plan: each shelf from the bottom up, and then what both plans leave for next time.
import printf
import time { Date }
import unicode
import ./firing { Firing }
import ./geometry { Offset, Point }
import ./kiln { Kiln, posts_per_shelf }
import ./load { Load }
import ./pots { Pot }
import ./score { Score, percent_full }
import ./sketch { sketch }

const legend = """
  Shelf 1 is the lowest. Each is drawn from above, with the back at the top.
  Solid circles are posts, * marks a promised pot, and lengths are in mm.
  """

pub const old_plan_left_out = "The old module's plan breaks a rule, so it isn't compared.\n"

// Why a pot waits, if it would fit and its temperature isn't the reason.
pub table Obstacle | words: Str {
  no_room          | "no room"
  load_too_small   | "load too small"
}

// `asked` is the temperature that the potter chose, if any.
pub fn report(firing: Firing, asked: Text? = none) -> Text {
  load = firing.new_load
  is_held = is_held_back(firing, asked)
  first_line = if is_held {
    "Don't fire yet: no load fills {firing.min_fill}% of the kiln."
  } else {
    headline(load)
  }

  var sections: List<Text> = ["{first_line}\n"]
  if not load.is_empty() { sections.push("{legend}\n") }
  if load.shelves_used() > 1 { sections.push(post_section(load.batch.kiln)) }
  for shelf in 0..load.shelves_used() { sections.push(shelf_section(load, shelf)) }

  var loads: List<Load> = [load]
  if firing.old_load is some(old_load) {
    loads.push(old_load)
  } else {
    sections.push(old_plan_left_out)
  }

  sections.push(totals(loads))
  lefts = loads.map(each => each.waiting_pots())
  sections.push(
    if is_held {
      leftovers(load.batch.kiln, asked, :load_too_small, lefts)
    } else {
      leftovers(load.batch.kiln, load.batch.temperature, :no_room, lefts)
    }
  )

  sections.join("\n")
}

// Nothing is fired, although there's a pot that would fit.
fn is_held_back(firing: Firing, asked: Text?) -> Bool {
  load = firing.new_load
  firing.min_fill > 0 and load.is_empty() and load.batch.pots.any(pot => {
    load.batch.kiln.misfit(pot) is none and (asked is none or asked == pot.temperature)
  })
}

fn headline(load: Load) -> Text {
  temperature = printf.replace_control_chars(load.batch.temperature)
  if load.is_empty() { return "No pot for {temperature} fits in this kiln." }
  pots = Score.of(load).pots
  "Fire at {temperature}: {pots.with_noun("pot", "pots")} on {load.shelf_count().with_noun("shelf", "shelves")}."
}

// The gap is measured from these places, which can be 1.5 mm from exact thirds of the edge.
fn post_section(kiln: Kiln) -> Text {
  places = kiln.post_circles().map(post => place(post.center)).join("; ")
  "The posts' centers, from the middle of each shelf but the top one:\n{places}.\n"
}

fn shelf_title(load: Load, shelf: Size) -> Text {
  roof = if load.has_posts(shelf) { "posts" } else { "to the lid" }
  "Shelf {shelf + 1}: {load.headroom(shelf)} mm {roof}"
}

// Given the day of its firing, it says whether the pot is late.
pub fn label(pot: Pot, fired_on: Date? = none) -> Text {
  name = printf.replace_control_chars(pot.name)
  match pot.promise {
    :due(date) if fired_on is some(day) and pot.days_late(day) is some(days) =>
      "{name} (due {date}, {days} {if days == 1 { "day" } else { "days" }} late)"
    :due(date) => "{name} (due {date})"
    :yes => "{name} (promised)"
    :no => name
  }
}

fn shelf_section(load: Load, shelf: Size) -> Text {
  var rows: List<List<Text>> = [["No.", "Pot", "Wide", "Tall", "From the middle"]]
  for (pot, circle) in load.contents(shelf) {
    rows.push(["{pot.number}", label(pot), "{pot.diameter}", "{pot.height}", place(circle.center)])
  }

  listing = unicode.format_table(rows, [:right, :left, :right, :right])
  "{shelf_title(load, shelf)}\n{sketch(load, shelf)}{listing}"
}

fn place(center: Point) -> Text {
  "{direction(center.x, "left", "right")}, {direction(center.y, "front", "back")}"
}

fn direction(offset: Offset, negative: Str, positive: Str) -> Text {
  "{offset.abs()} {if offset < 0 { negative } else { positive }}"
}

// `loads` is the new load, and then the old one if there is one.
fn totals(loads: [Load]) -> Text {
  rows: List<List<Text>> = [
    [""] + plan_names(loads.size),
    ["Pots fired"] + loads.map(load => "{Score.of(load).pots}"),
    ["Pots waiting"] + loads.map(load => "{load.waiting_indexes().size}"),
    ["Promised pots waiting"]
      + loads.map(load => "{load.waiting_indexes().count(i => load.batch.pots[i].is_promised())}"),
    ["Space filled"] + loads.map(load => "{percent_full(load)}%"),
    ["Shelves"] + loads.map(load => "{load.shelves_used()}"),
    ["Posts"] + loads.map(load => "{posts_per_shelf * load.plan.post_heights.size}"),
  ]

  unicode.format_table(rows, [:left, :right, :right])
}

pub fn plan_names(count: Size) -> List<Text> {
  if count == 1 { ["New plan"] } else { ["New plan", "Old plan"] }
}

// `lefts` is what each plan leaves, and `temperature` the only one that's fired, if there is one.
// Pots from one row of the list are alike, so they're counted together.
pub fn leftovers(kiln: Kiln, temperature: Text?, obstacle: Obstacle, lefts: [List<Pot>]) -> Text {
  var counts = Map<Pot, List<Int>>()
  for column, left in lefts {
    for pot in left {
      counts.get_or_insert(pot, List.filled(lefts.size, 0))[column] += 1
    }
  }

  if counts.is_empty() { return "Nothing is left for next time.\n" }

  var rows: List<List<Text>> = [["No.", "Pot", "Why"] + plan_names(lefts.size)]
  for entry in counts.entry_list().sorted_by(entry => entry.key.number) {
    pot = entry.key
    why = why_waiting(kiln, temperature, obstacle, pot)
    rows.push(["{pot.number}", label(pot), why] + entry.value.map(count => "{count}"))
  }

  "Left for next time\n" + unicode.format_table(rows, [:right, :left, :left, :right, :right])
}

fn why_waiting(kiln: Kiln, temperature: Text?, obstacle: Obstacle, pot: Pot) -> Text {
  match kiln.misfit(pot) {
    some(:too_wide) => "wider than a shelf"
    some(:too_tall) => "too tall for the kiln"
    none if temperature is some(fired) and pot.temperature != fired => "fires at {pot.temperature}"
    none => obstacle.words
  }
}
