// The printed plan: each shelf from the bottom up, and then what both plans leave for next time.
import printf
import unicode
import ./firing { Firing }
import ./geometry { Offset, Point }
import ./kiln { Kiln, posts_per_shelf }
import ./load { Load }
import ./pots { Pot }
import ./score { Score }
import ./sketch { sketch }

const legend = """
  Shelf 1 is the lowest. Each is drawn from above, with the back at the top.
  Solid circles are posts, * marks a promised pot, and lengths are in mm.
  """

pub fn report(firing: Firing) -> Text {
  load = firing.new_load
  var sections: List<Text> = ["{headline(load)}\n"]
  if load.shelves_used() > 0 { sections.push("{legend}\n") }
  if load.shelves_used() > 1 { sections.push(post_section(load.kiln)) }
  for shelf in 0..load.shelves_used() { sections.push(shelf_section(load, shelf)) }

  var loads: List<Load> = [load]
  if firing.old_load is some(old_load) {
    loads.push(old_load)
  } else {
    sections.push("The old module's plan breaks a rule, so it isn't compared.\n")
  }

  sections.push(totals(loads))
  sections.push(leftovers(loads))
  sections.join("\n")
}

fn headline(load: Load) -> Text {
  temperature = printf.replace_control_chars(load.temperature)
  pots = Score.of(load).pots
  if pots == 0 { return "No pot for {temperature} fits in this kiln." }
  "Fire at {temperature}: {pots.with_noun("pot", "pots")} on {load.shelf_count().with_noun("shelf", "shelves")}."
}

// The gap is measured from these places, which can be 1.5 mm from exact thirds of the edge.
fn post_section(kiln: Kiln) -> Text {
  places = kiln.post_circles().map(post => place(post.center)).join("; ")
  "The posts' centers, from the middle of each shelf but the top one:\n{places}.\n"
}

fn shelf_title(load: Load, shelf: Size) -> Text {
  roof = if load.has_posts(shelf) { "posts" } else { "to the lid" }
  "Shelf {shelf + 1}: {load.headroom(shelf)} mm {roof}"
}

fn label(pot: Pot) -> Text {
  name = printf.replace_control_chars(pot.name)
  match pot.promise {
    :due(date) => "{name} (due {date})"
    :yes => "{name} (promised)"
    :no => name
  }
}

fn shelf_section(load: Load, shelf: Size) -> Text {
  var rows: List<List<Text>> = [["No.", "Pot", "Wide", "Tall", "From the middle"]]
  for (pot, circle) in load.contents(shelf) {
    rows.push(["{pot.number}", label(pot), "{pot.diameter}", "{pot.height}", place(circle.center)])
  }

  listing = unicode.format_table(rows, [:right, :left, :right, :right])
  "{shelf_title(load, shelf)}\n{sketch(load, shelf)}{listing}"
}

fn place(center: Point) -> Text {
  "{direction(center.x, "left", "right")}, {direction(center.y, "front", "back")}"
}

fn direction(offset: Offset, negative: Str, positive: Str) -> Text {
  "{offset.abs()} {if offset < 0 { negative } else { positive }}"
}

// The share of the column above the bottom shelf that the pots' cylinders take.
fn percent_full(load: Load) -> Int {
  space: Int = load.kiln.shelf_diameter * load.kiln.shelf_diameter * load.kiln.height
  (100 * Score.of(load).bulk + space / 2) / space
}

// `loads` is the new load, and then the old one if there is one.
fn totals(loads: [Load]) -> Text {
  rows: List<List<Text>> = [
    [""] + plan_names(loads),
    ["Pots fired"] + loads.map(load => "{Score.of(load).pots}"),
    ["Pots waiting"] + loads.map(load => "{load.waiting().size}"),
    ["Promised pots waiting"]
      + loads.map(load => "{load.waiting().count(i => load.pots[i].is_promised())}"),
    ["Space filled"] + loads.map(load => "{percent_full(load)}%"),
    ["Shelves"] + loads.map(load => "{load.shelves_used()}"),
    ["Posts"] + loads.map(load => "{posts_per_shelf * load.plan.post_heights.size}"),
  ]

  unicode.format_table(rows, [:left, :right, :right])
}

fn plan_names(loads: [Load]) -> List<Text> {
  if loads.size == 1 { ["New plan"] } else { ["New plan", "Old plan"] }
}

// Pots from one row of the list are alike, so they're counted together.
fn leftovers(loads: [Load]) -> Text {
  var counts = Map<Pot, List<Int>>()
  for column, load in loads {
    for i in load.waiting() {
      counts.get_or_insert(load.pots[i], List.filled(loads.size, 0))[column] += 1
    }
  }

  if counts.is_empty() { return "Nothing is left for next time.\n" }

  var rows: List<List<Text>> = [["No.", "Pot", "Why"] + plan_names(loads)]
  for entry in counts.entry_list().sorted_by(entry => entry.key.number) {
    pot = entry.key
    rows.push(
      ["{pot.number}", label(pot), why_waiting(loads[0], pot)] + entry.value.map(count => "{count}")
    )
  }

  "Left for next time\n" + unicode.format_table(rows, [:right, :left, :left, :right, :right])
}

fn why_waiting(load: Load, pot: Pot) -> Text {
  match load.kiln.misfit(pot) {
    some(:too_wide) => "wider than a shelf"
    some(:too_tall) => "too tall for the kiln"
    none if pot.temperature != load.temperature => "fires at {pot.temperature}"
    none => "no room"
  }
}
