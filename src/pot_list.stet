// Reads the potter's list, which is a CSV file.
import csv
import time { Date }
import unicode
import ./geometry { Length }
import ./pots { Pot, Promise, RealDate, temperature_key }

type Label = Text where not unicode.trim(it).is_empty(), "can't be blank"
type Count = Int where 1 <= it <= 1000

pub data Row {
  name: Label,
  diameter: Length,
  height: Length,
  temperature: Label,
  promised: Text,
  count: Count?,
}

Row is csv.Csv

pub fn Row.pot_count(self) -> Int { @count else 1 }

pub type ListError = missing_column(Text) | unclear_promise(line: Size) | joined_rows(line: Size)

pub ListError is Shown {
  fn text(self) -> Text {
    match self {
      :missing_column(name) => "the first line has no heading for the column {name}"
      :unclear_promise(line) =>
        "promised: must be yes, no or empty, or a real date such as 2027-02-14, on line {line}"
      :joined_rows(line) => "quotation marks join two rows into one, starting on line {line}"
        + " (write out any ditto marks)"
    }
  }
}

pub const byte_order_mark = "\u{feff}"
const spaces_and_separators = ascii_set(" \t,;|")

// The reader skips only an empty line, and refuses a blank one that has the wrong number of cells.
// Such lines are emptied and not removed, so that a mistake's line number stays right.
pub fn with_blank_lines_emptied(text: Str) -> Text {
  lines = text.trim_prefix(byte_order_mark).lines()
  lines
    .map(line => if line.trim_chars(spaces_and_separators).is_empty() { "" } else { line })
    .join("\n")
}

const separators: List<csv.Separator> = [',', ';', '\t', '|']

fn column_name(heading: Str) -> Text { heading.trim().lower_ascii() }

// The first that gives the heading the most of the six columns, so that any that's still missing
// really is. The rows have no say, since a note may hold anything.
fn separator_of(text: Str) -> csv.Separator {
  usable = separators.filter_map(separator => {
    var reader = csv.reader(text, separator)
    _ = reader.next() catch _ { return none }
    names = reader.row.map(heading => column_name(heading))
    (separator, csv.column_names<Row>().count(name => not names.has(name)))
  })

  // If none can read the heading, any will do for reporting its mistake.
  usable.min_by(((_, missing)) => missing)?.0 else ','
}

// The rows of a list that aren't blank. `number` is the current one's, counting from 1.
pub type Rows {
  pub readonly reader: csv.Reader,
  pub readonly separator: csv.Separator,
  pub readonly number: Size = 0,
}

// `text` has had its blank lines emptied.
pub fn Rows.of(text: Str) -> Rows {
  separator = separator_of(text)
  var reader = csv.named_reader(text, separator)
  reader.rename_columns(column_name)

  // Every column is required, since a misspelled heading would otherwise lose promises or pots.
  for name in csv.column_names<Row>() {
    if not reader.names.has(name) { fail ListError.missing_column(name) }
  }

  Rows { reader, separator }
}

pub fn Rows.next(edit self) -> Bool {
  while @reader.next() {
    if @reader.row.all(cell => cell.is_blank()) { continue }
    @number += 1
    return true
  }

  false
}

pub fn Rows.decode(self) -> Row { @reader.decode<Row>(csv.RecordOptions { trim_cells: true }) }

// Two ditto marks are valid CSV, for one cell with all that lies between them. So no row, not even
// the heading, may have two lines with enough separators to be rows themselves. This reader takes
// rows of any length, and leaves other mistakes for the one that reads the pots.
fn refuse_joined_rows(file: Str, text: Str, separator: csv.Separator, column_count: Size) {
  lines = file.lines()
  var reader = csv.reader(text, separator)
  while (reader.next() catch _ { false }) {
    line_count = 1 + reader.row.sum(cell => cell.count("\n"))
    whole = lines[reader.line - 1..][..line_count].count(line => {
      line.bytes.count(byte => byte == separator) + 1 >= column_count
    })

    if whole >= 2 { fail ListError.joined_rows(reader.line) }
  }
}

pub fn parse(file: Str) -> List<Pot> {
  text = with_blank_lines_emptied(file)
  var rows = Rows.of(text), pots = List<Pot>()
  refuse_joined_rows(file, text, rows.separator, rows.reader.names.size)
  while rows.next() {
    row = rows.decode()
    promise = parse_promise(row.promised) else fail ListError.unclear_promise(rows.reader.line)
    pot = Pot {
      number: rows.number,
      name: row.name,
      diameter: row.diameter,
      height: row.height,
      temperature: temperature_key(row.temperature),
      promise,
    }

    pots.grow_by(row.pot_count(), pot)
  }

  pots
}

fn parse_promise(cell: Str) -> Promise? {
  match cell.lower_ascii() {
    "yes" => :yes
    "no" | "" => :no
    else => :due(try RealDate.of(try Date.parse(cell)))
  }
}
