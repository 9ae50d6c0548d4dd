import ./geometry { Offset, Point }
import ./load { Plan, Spot }
import ./pots { Pot }
import ./samples { garage_kiln, pot }

fn at(x: Offset, y: Offset) -> Spot { Spot { shelf: 0, center: Point { x, y } } }

fn drawn(pots: [Pot], take spots: List<Spot?>, shelf: Size = 0) -> Text {
  load = Load.checked(garage_kiln(), pots, "cone 6", Plan { post_heights: [100], spots })
  sketch(load else panic("the plan is valid"), shelf)
}

// The row and the column where a label starts.
fn place_of(picture: Str, label: Str) -> (Int, Int)? {
  row = try picture.lines().find_where(line => line.contains(label))
  (row, picture.lines()[row].cut_text(label).0.char_count())
}

test "the back of the shelf is at the top, and its right is on the right" {
  pots = [pot(100, 50, is_promised: true), Pot { ..pot(100, 50), number: 2 }]
  picture = drawn(pots, [at(100, 100), at(-30, -140)])
  expect picture.lines().size == 24
  expect place_of(picture, "1*") == (6, 37)
  expect place_of(picture, "2") == (20, 22)
}

test "posts are drawn, except on the top shelf" {
  expect drawn([], [], shelf: 0).contains("⣿") and not drawn([], [], shelf: 1).contains("⣿")
}

test "the numbers of two beads don't run together" {
  picture = drawn([pot(1, 1), Pot { ..pot(1, 1), number: 2 }], [at(0, 0), at(11, 0)])
  expect picture.contains("1") and not picture.contains("12")
}
