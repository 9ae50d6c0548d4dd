import random
import ./load { Plan, Spot }
import ./old_module { OldModule }
import ./samples { garage_kiln, pot, random_kiln, random_pots }

test "a report has the shelves, the totals and the reasons" {
  pots = pots.parse("""
    name,diameter,height,temperature,promised,count
    Dish,400,50,cone 6,yes,
    Urn,400,400,cone 6,,2
    Column,50,546,cone 6,,
    Platter,401,30,cone 6,,
    Tile,50,10,cone 06,yes,3
    """)
  firing = Firing.at(garage_kiln(), pots, "cone 6", 1000)
  expect report(firing) == """
    Fire at cone 6: 1 pot on 1 shelf.

    {legend}

    Shelf 1: 555 mm to the lid
    {sketch(firing.new_load, 0)}No.  Pot              Wide  Tall  From the middle
      1  Dish (promised)   400    50  0 right, 0 back

                           New plan  Old plan
    Pots fired                    1         1
    Pots waiting                  7         7
    Promised pots waiting         3         4
    Space filled                 9%       70%
    Shelves                       1         1
    Posts                         0         0

    Left for next time
    No.  Pot              Why                    New plan  Old plan
      1  Dish (promised)  no room                       0         1
      2  Urn              no room                       2         1
      3  Column           too tall for the kiln         1         1
      4  Platter          wider than a shelf            1         1
      5  Tile (promised)  fires at cone 06              3         3

    """
}

test direction {
  -12, "left", "right" => "12 left"
  12, "left", "right"  => "12 right"
}

test "no shelf is shown when no pot fits" {
  text = report(Firing.at(garage_kiln(), [pot(500, 50)], "cone 6", 1000))
  expect text.starts_with("No pot for cone 6 fits in this kiln.\n") and not text.contains("Shelf 1")
}

test "an old plan that breaks a rule is mentioned and not compared" {
  OldModule.tallest_first.answer_next(Plan { post_heights: [], spots: [] })
  text = report(Firing.at(garage_kiln(), [pot(50, 50)], "cone 6", 1000))
  expect text.contains("The old module's plan breaks a rule") and not text.contains("Old plan")
  expect text.ends_with("Nothing is left for next time.\n")
}

test "the printed page has every pot once: on a shelf, or counted as waiting" (seed: u32) {
  var rng = random.new(seed)
  kiln = random_kiln(edit rng)
  pots = random_pots(edit rng)
  (shelves, waiting) = report(Firing.at(kiln, pots, "cone 6", 1000)).cut_text("Left for next time")
  for pot in pots {
    placed = shelves.lines().count(line => line.contains("  {pot.name} "))
    left = (waiting else "").lines().filter(line => line.contains("  {pot.name} ")).sum(line => {
      words = line.words().list()
      words[words.size - 2].to_int() else panic("that's the new plan's count")
    })

    expect placed + left == 1
  }
}
