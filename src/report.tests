import random
import ./batch { Batch }
import ./firing { cone_6_firing }
import ./load { Plan, Spot }
import ./old_module { OldModule }
import ./page { Page, name_on_page }
import ./samples { garage_kiln, garage_pots, pot, pots_in, random_kiln, random_pots }
import ./stage { Request }

test "a report has the shelves, the totals and the reasons" {
  pots = pots_in("""
    name,diameter,height,temperature,promised,count
    Dish,400,50,cone 6,yes,
    Urn,400,400,cone 6,,2
    Column,50,546,cone 6,,
    Platter,401,30,cone 6,,
    Tile,50,10,cone 06,yes,3
    """)
  firing = cone_6_firing(garage_kiln(), pots, 1000)
  expect report(firing) == """
    Fire at cone 6: 1 pot on 1 shelf.

    {legend}

    Shelf 1: 555 mm to the lid
    {sketch(firing.new_load, 0)}No.  Pot              Wide  Tall  From the middle
      1  Dish (promised)   400    50  0 right, 0 back

                           New plan  Old plan
    Pots fired                    1         1
    Pots waiting                  7         7
    Promised pots waiting         3         4
    Space filled                 9%       70%
    Shelves                       1         1
    Posts                         0         0

    Left for next time
    No.  Pot              Why                    New plan  Old plan
      1  Dish (promised)  no room                       0         1
      2  Urn              no room                       2         1
      3  Column           too tall for the kiln         1         1
      4  Platter          wider than a shelf            1         1
      5  Tile (promised)  fires at cone 06              3         3

    """
}

test direction {
  -12, "left", "right" => "12 left"
  12, "left", "right"  => "12 right"
}

test "no shelf is shown when no pot fits" {
  text = report(cone_6_firing(garage_kiln(), [pot(500, 50)], 1000))
  expect text.starts_with("No pot for cone 6 fits in this kiln.\n") and not text.contains("Shelf 1")
}

test "an old plan that breaks a rule is mentioned and not compared" {
  OldModule.tallest_first.answer_next(Plan { post_heights: [], spots: [] })
  text = report(cone_6_firing(garage_kiln(), [pot(50, 50)], 1000))
  expect text.contains("The old module's plan breaks a rule") and not text.contains("Old plan")
  expect text.ends_with("Nothing is left for next time.\n")
}

test "the printed page has every pot once: on a shelf, or counted as waiting" (seed: u32) {
  var rng = random.new(seed)
  kiln = random_kiln(edit rng)
  pots = random_pots(edit rng)
  (shelves, waiting) = report(cone_6_firing(kiln, pots, 1000)).cut_text("Left for next time")
  for pot in pots {
    placed = shelves.lines().count(line => line.contains("  {pot.name} "))
    left = (waiting else "").lines().filter(line => line.contains("  {pot.name} ")).sum(line => {
      words = line.words().list()
      words[words.size - 2].to_int() else panic("that's the new plan's count")
    })

    expect placed + left == 1
  }
}

fn expect_page_to_give_its_load(firing: Firing) {
  load = firing.new_load
  page = Page.read(report(firing))
  followed =
    page.load(load.batch.kiln, load.batch.pots) else panic("following the page breaks a rule")
  expect followed.batch.temperature == load.batch.temperature
  expect followed.plan.post_heights == load.plan.post_heights
  for shelf in 0..load.shelf_count() { expect followed.contents(shelf) == load.contents(shelf) }
  for shelf, printed in page.shelves { expect printed.drawing == sketch(load, shelf) }
}

test "following the example's page builds the load that was checked" {
  firing = cone_6_firing(garage_kiln(), garage_pots(), 200_000)
  expect Set.of(firing.new_load.plan.post_heights).size > 1
  expect_page_to_give_its_load(firing)
}

test "following any page builds the load that was checked" (seed: u32) {
  var rng = random.new(seed)
  kiln = random_kiln(edit rng)
  expect_page_to_give_its_load(cone_6_firing(kiln, random_pots(edit rng), 1000))
}

fn Load.count_waiting(self, is_counted: fn(Pot) -> Bool) -> Int {
  List
    .filled_by(@batch.pots.size, i => i)
    .count(i => @plan.spots[i] is none and is_counted(@batch.pots[i]))
}

// The load's column of the totals, worked out from its spots alone.
fn Load.expected_totals(self) -> List<Text> {
  var volume = 0.0, shelves = 0
  for i, pot in @batch.pots {
    spot = @plan.spots[i] else continue
    volume += F64(pot.diameter).powi(2) * F64(pot.height)
    shelves = max(shelves, spot.shelf + 1)
  }

  waiting = @count_waiting(_ => true)
  [
    "{@batch.pots.size - waiting}",
    "{waiting}",
    "{@count_waiting(pot => pot.is_promised())}",
    "{(100.0 * volume / (F64(@batch.kiln.shelf_diameter).powi(2) * F64(@batch.kiln.height))).round()}%",
    "{shelves}",
    "{3 * max(shelves - 1, 0)}",
  ]
}

test "the comparison gives each plan's own totals and waiting pots" (seed: u32) {
  var rng = random.new(seed)
  kiln = random_kiln(edit rng)
  rows = random_pots(edit rng)
  firing = cone_6_firing(kiln, rows.flat_map(pot => List.filled(1 + pot.number % 2, pot)), 1000)
  (new_load, old_load) = (firing.new_load, firing.old_load else panic("the old plan is valid"))
  page = Page.read(report(firing))
  expect page.totals.map(row => row[1]) == new_load.expected_totals()
  expect page.totals.map(row => row[2]) == old_load.expected_totals()

  var leftovers = List<List<Text>>()
  for pot in rows {
    counts = [new_load, old_load].map(load => "{load.count_waiting(other => other == pot)}")
    if counts != ["0", "0"] {
      leftovers.push(
        ["{pot.number}", name_on_page(pot), why_waiting(kiln, "cone 6", :no_room, pot)] + counts
      )
    }
  }

  expect page.leftovers == leftovers
}

test "the headline counts the pots and the shelves" {
  firing = cone_6_firing(garage_kiln(), List.filled(3, pot(300, 90)) + [pot(500, 50)], 1000)
  expect Page.read(report(firing)).headline == "Fire at cone 6: 3 pots on 3 shelves."
}

test "the page says where the posts stand" {
  text = report(cone_6_firing(garage_kiln(), List.filled(2, pot(300, 90)), 1000))
  expect text.contains("0 right, 182 back; 157 left, 91 front; 157 right, 91 front")
}

test "a name or a temperature can't add a line to the page, or reverse its numbers" {
  forged = "x\u{202e}\nShelf 2: 50 mm posts"
  pots = [
    Pot { ..pot(50, 50), name: forged, temperature: forged },
    Pot { ..pot(50, 50), name: forged },
  ]
  text = report(Firing.at(Request {
    batch: Batch(garage_kiln(), pots, each(forged, "cone 6")),
    steps: 1000,
  }))

  expect not text.contains("\nShelf 2") and not text.contains("\u{202e}")
}
