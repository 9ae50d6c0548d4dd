// Draws a shelf from above, in Braille dots, for a terminal. The back of the kiln is at the top.
import math { tau }
import ./geometry { Circle, Length, middle }
import ./load { Load }

// A character is two dots wide and four tall, which makes the dots about square.
const dots_across = 96
const columns = dots_across / 2
const rows = dots_across / 4

const braille_blank = 0x2800
const dot_bits: [[u8; 2]; 4] = [[0x01, 0x08], [0x02, 0x10], [0x04, 0x20], [0x40, 0x80]]

data Cell { dots: u8 = 0, letter: Char? = none }
type Canvas { shelf_diameter: Length, cells: List<Cell> }

pub fn sketch(load: Load, shelf: Size) -> Text {
  shelf_diameter = load.batch.kiln.shelf_diameter
  var canvas = Canvas { shelf_diameter, cells: List.filled(columns * rows, Cell {}) }
  canvas.outline(Circle { center: middle, diameter: shelf_diameter })
  if load.has_posts(shelf) {
    for post in load.batch.kiln.post_circles() { canvas.fill(post) }
  }

  for (pot, circle) in load.contents(shelf) {
    canvas.outline(circle)
    canvas.write(circle, if pot.is_promised() { "{pot.number}*" } else { "{pot.number}" })
  }

  canvas.text()
}

// The dot that's nearest to a point on the shelf, counted from the top left.
fn Canvas.dot_at(self, x: F64, y: F64) -> (Int, Int) {
  last = F64(dots_across - 1)
  across = (0.5 + x / F64(@shelf_diameter)) * last
  down = (0.5 - y / F64(@shelf_diameter)) * last
  (
    across.round().to_int_clamped(0, dots_across - 1),
    down.round().to_int_clamped(0, dots_across - 1),
  )
}

fn Canvas.outline(edit self, circle: Circle) {
  steps = 4 * dots_across
  radius = F64(circle.diameter) / 2.0
  for step in 0..steps {
    angle = tau * F64(step) / F64(steps)
    (across, down) = @dot_at(
      F64(circle.center.x) + radius * angle.cos(),
      F64(circle.center.y) + radius * angle.sin(),
    )
    @cells[down / 4 * columns + across / 2].dots |= dot_bits[down % 4][across % 2]
  }
}

fn Canvas.fill(edit self, circle: Circle) {
  for diameter in 1..=circle.diameter { @outline(Circle { ..circle, diameter }) }
}

// Leaves out a label that would run into another, since two numbers would then read as one.
fn Canvas.write(edit self, circle: Circle, label: Str) {
  (across, down) = @dot_at(F64(circle.center.x), F64(circle.center.y))
  first = ((across + 1 - label.size) / 2).clamp(0, columns - label.size)
  edit row = @cells[down / 4 * columns..][..columns]
  beside = row[max(first - 1, 0)..min(first + label.size + 1, columns)]
  if beside.any(cell => cell.letter is not none) { return }
  for i, letter in label.char_list() { row[first + i].letter = letter }
}

fn Canvas.text(self) -> Text {
  var text = ""
  for row in @cells.chunks(columns) {
    var line = "  "
    for cell in row { line.push_char(cell.char()) }
    text.add("{line.trim_end()}\n")
  }

  text
}

fn Cell.char(self) -> Char {
  if @letter is some(letter) { return letter }
  if @dots == 0 { return ' ' }
  Char.of(braille_blank + u32(@dots)) else panic("every pattern of dots is a character")
}
