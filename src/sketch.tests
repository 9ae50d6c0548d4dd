import random
import ./geometry { Offset, Point }
import ./load { Plan, Spot }
import ./pots { Pot }
import ./samples { at, at_cone_6, garage_kiln, pot, random_kiln, random_pots }
import ./search { search }

fn drawn(pots: [Pot], take spots: List<Spot?>, shelf: Size = 0) -> Text {
  load = Load.checked(at_cone_6(garage_kiln(), pots), Plan { post_heights: [100], spots })
  sketch(load else panic("the plan is valid"), shelf)
}

// The row and the column where a label starts.
fn place_of(picture: Str, label: Str) -> (Int, Int)? {
  row = try picture.lines().find_where(line => line.contains(label))
  (row, picture.lines()[row].cut_text(label).0.char_count())
}

test "the back of the shelf is at the top, and its right is on the right" {
  pots = [pot(100, 50, :yes), Pot { ..pot(100, 50), number: 2 }]
  picture = drawn(pots, [at(0, 100, 100), at(0, -30, -140)])
  expect picture.lines().size == 24
  expect place_of(picture, "1*") == (6, 37)
  expect place_of(picture, "2") == (20, 22)
}

test "posts are drawn, except on the top shelf" {
  expect drawn([], [], shelf: 0).contains("⣿") and not drawn([], [], shelf: 1).contains("⣿")
}

test "the numbers of two beads don't run together" {
  picture = drawn([pot(1, 1), Pot { ..pot(1, 1), number: 2 }], [at(0, 0, 0), at(0, 11, 0)])
  expect picture.contains("1") and not picture.contains("12")
}

// A place in a picture, measured in dots from its top left corner.
data Place { across: F64, down: F64 }
data Disc { center: Place, radius: F64 }

fn Place.distance(self, other: Place) -> F64 { (@across - other.across).hypot(@down - other.down) }

fn Load.disc(self, center: Point, diameter: Length) -> Disc {
  scale = 95.0 / F64(@batch.kiln.shelf_diameter)
  Disc {
    center: Place { across: 47.5 + scale * F64(center.x), down: 47.5 - scale * F64(center.y) },
    radius: scale * F64(diameter) / 2.0,
  }
}

// Unicode's order of a Braille character's dots, as (across, down).
const braille_dots = [(0, 0), (0, 1), (0, 2), (1, 0), (1, 1), (1, 2), (0, 3), (1, 3)]

// `dots` are the raised ones, and `hidden` are those under a label.
data Picture { dots: List<Place> = [], hidden: List<Place> = [], labels: List<(Text, Place)> = [] }

fn Picture.read(text: Str) -> Picture {
  var picture = Picture {}
  for row, line in text.lines() {
    var label = ""
    for column, char in line[2..].char_list() + [' '] {
      is_letter = char is '0'..='9' | '*'
      for bit, (across, down) in braille_dots {
        place = Place { across: F64(2 * column + across), down: F64(4 * row + down) }
        if is_letter {
          picture.hidden.push(place)
        } else if char != ' ' and ((Int(char) >> bit) & 1) == 1 {
          picture.dots.push(place)
        }
      }

      if is_letter {
        label.push_char(char)
      } else if not label.is_empty() {
        center = Place { across: F64(2 * column - label.size) - 0.5, down: F64(4 * row) + 1.5 }
        picture.labels.push((replace(edit label, ""), center))
      }
    }
  }

  picture
}

fn Picture.covers(self, place: Place) -> Bool {
  @dots.any(dot => dot.distance(place) < 1.5) or @hidden.any(dot => dot.distance(place) < 1.5)
}

test "a drawing has its shelf's pots and posts in their places, and nothing else" (seed: u32) {
  var rng = random.new(seed)
  kiln = random_kiln(edit rng)
  pots = random_pots(edit rng)
  load = Load.checked(at_cone_6(kiln, pots), search(Load.empty(at_cone_6(kiln, pots)), 0))
    else panic("the plan is valid")
  shelf = rng.below(load.shelf_count())
  picture = Picture.read(sketch(load, shelf))

  var outlines: List<Disc> = [load.disc(middle, kiln.shelf_diameter)]
  var labels = List<(Text, Place)>(), posts = List<Disc>()
  for i, pot in pots {
    if load.plan.spots[i] is some(spot) and spot.shelf == shelf {
      disc = load.disc(spot.center, pot.diameter)
      outlines.push(disc)
      labels.push(("{pot.number}{if pot.is_promised() { "*" } else { "" }}", disc.center))
    }
  }

  if shelf < load.plan.post_heights.size {
    posts = kiln.post_circles().map(post => load.disc(post.center, post.diameter))
  }

  for dot in picture.dots {
    expect outlines.any(disc => (dot.distance(disc.center) - disc.radius).abs() < 0.75)
      or posts.any(post => dot.distance(post.center) < post.radius + 0.75)
  }

  for post in posts { expect picture.covers(post.center) }
  for disc in outlines + posts {
    for hour in 0..12 {
      angle = tau * F64(hour) / 12.0
      expect picture.covers(Place {
        across: disc.center.across + disc.radius * angle.cos(),
        down: disc.center.down + disc.radius * angle.sin(),
      })
    }
  }

  // A label is on its own pot, and is left out only if another is close by.
  for (text, place) in picture.labels {
    expect labels.any(label => label.0 == text and label.1.distance(place) < 3.0)
  }

  for (text, place) in labels {
    is_crowded = labels.count(other => other.1.distance(place) < 12.0) > 1
    expect is_crowded or picture.labels.any(label => label.0 == text)
  }
}
