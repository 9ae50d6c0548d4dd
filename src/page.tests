// Reads a printed page as the potter does, for the other tests. It shares no code with the report.
import ./batch { Batch }
import ./geometry { Point }
import ./kiln { Kiln }
import ./load { Load, Plan, Spot }
import ./pots { Pot }

const drawing_lines = 24

pub data PrintedShelf { title: Text, drawing: Text, rows: List<List<Text>> }

pub data Page {
  headline: Text,
  posts: List<Point>,
  shelves: List<PrintedShelf>,
  totals: List<List<Text>>,
  leftovers: List<List<Text>>,
}

// Each table loses its heading, once that's been checked.
pub fn Page.read(text: Str) -> Page {
  var page = Page { headline: text.lines()[0], posts: [], shelves: [], totals: [], leftovers: [] }
  for section in text.split_text("\n\n") {
    lines = section.lines()
    if lines[0].starts_with("Shelf {page.shelves.size + 1}: ") {
      expect cells(lines[drawing_lines + 1]) == ["No.", "Pot", "Wide", "Tall", "From the middle"]
      page.shelves.push(PrintedShelf {
        title: lines[0],
        drawing: lines[1..drawing_lines + 1].join("\n") + "\n",
        rows: lines[drawing_lines + 2..].map(cells),
      })
    } else if lines[0].starts_with("The posts") {
      page.posts = lines[1].trim_suffix(".").split_text("; ").map(point)
    } else if cells(lines[0]) == ["New plan", "Old plan"] {
      page.totals = lines[1..].map(cells)
    } else if lines[0] == "Left for next time" {
      expect cells(lines[1]) == ["No.", "Pot", "Why", "New plan", "Old plan"]
      page.leftovers = lines[2..].map(cells)
    }
  }

  page
}

fn cells(line: Str) -> List<Text> {
  line.split_text("  ").filter(cell => not cell.is_blank()).map(cell => Text(cell.trim()))
}

pub fn name_on_page(pot: Pot) -> Text {
  if pot.promise is :due(date) { return "{pot.name} (due {date})" }
  pot.name + if pot.promise is :yes { " (promised)" } else { "" }
}

// Follows the page, from the bottom shelf up. Returns none if what that builds breaks a rule.
pub fn Page.load(self, kiln: Kiln, pots: [Pot]) -> Load? {
  var plan = Plan { post_heights: [], spots: List.filled(pots.size, none) }, room = Int(kiln.height)
  for shelf, printed in @shelves {
    room -= kiln.shelf_thickness
    if shelf + 1 < @shelves.size {
      posts = number(between(printed.title, ": ", " mm posts"))
      plan.post_heights.push(posts)
      room -= posts
    } else {
      expect number(between(printed.title, ": ", " mm to the lid")) == room
    }

    for row in printed.rows {
      i = List
          .filled_by(pots.size, at => at)
          .find_where(at => { pots[at].number == number(row[0]) and plan.spots[at] is none })
        else panic("the page places a pot that isn't there")
      expect row[1..4] == [name_on_page(pots[i]), "{pots[i].diameter}", "{pots[i].height}"]
      plan.spots[i] = Spot { shelf, center: point(row[4]) }
    }
  }

  // The potter can keep the gap only from posts that stand where it's measured from.
  expect @posts == if @shelves.size > 1 { kiln.post_circles().map(post => post.center) } else { [] }

  temperature = if @shelves.is_empty() {
    between(@headline, "No pot for ", " fits")
  } else {
    between(@headline, "Fire at ", ": ")
  }

  Load.checked(Batch(kiln, pots, temperature), plan)
}

fn point(text: Str) -> Point {
  [across, side, along, end] = text.words().list() else panic("a place has two distances")
  expect side is "left," | "right," and end is "front" | "back"
  Point {
    x: if side == "left," { -number(across) } else { number(across) },
    y: if end == "front" { -number(along) } else { number(along) },
  }
}

fn number(digits: Str) -> Int { Int(digits.to_u64() else panic("that isn't a number")) }

fn between(text: Str, start: Str, end: Str) -> Text {
  (_, some(rest)) = text.cut_text(start) else panic("the start is missing")
  (inside, some(_)) = rest.cut_text(end) else panic("the end is missing")
  inside
}
