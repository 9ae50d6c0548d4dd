fn circle(x: Offset, y: Offset, diameter: Length) -> Circle {
  Circle { center: Point { x, y }, diameter }
}

test "exactly the gap is enough, and half a millimetre less isn't" {
  // These centers are 100 apart.
  expect circle(0, 0, 90).clears(circle(60, 80, 90), 10)
  expect not circle(0, 0, 91).clears(circle(60, 80, 90), 10)
  expect not circle(0, 0, 90).clears(circle(60, 80, 90), 11)
}

test "a circle inside another doesn't clear it" {
  expect not circle(0, 0, 300).clears(circle(5, 5, 10), 0)
}

test "a circle may reach the shelf's edge, but not pass it" {
  expect circle(-60, 80, 100).is_on_shelf(300)
  expect not circle(-60, 80, 101).is_on_shelf(300)
  expect circle(0, 0, 300).is_on_shelf(300)
  expect not circle(0, 0, 301).is_on_shelf(300)
}
