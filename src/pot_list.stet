// Reads the potter's list, which is a CSV file.
import csv
import time { Date }
import unicode
import ./geometry { Length }
import ./pots { Pot, Promise, RealDate, temperature_key }

// A list that has been read without a mistake. Beside its pots, it keeps what's needed to write any
// of its rows again, just as the potter did.
pub type PotList {
  pub readonly pots: List<Pot>,
  pub readonly heading: Text,
  pub readonly rows: List<WrittenRow>,  // without blank ones, so the first has the pots numbered 1
  pub readonly layout: Layout,
}

// `text` has no line ending at its end, though a quoted cell may have some inside it.
pub data WrittenRow { text: Text, pot_count: Int }

pub data Layout {
  mark: Text,  // the byte-order mark, or empty
  line_ending: Text,
  separator: csv.Separator,
  count_column: Size,
}

type Label = Text where not unicode.trim(it).is_empty(), "can't be blank"
type Count = Int where 1 <= it <= 1000

data Row {
  name: Label,
  diameter: Length,
  height: Length,
  temperature: Label,
  promised: Text,
  count: Count?,
}

Row is csv.Csv

pub type ListError = missing_column(Text) | unclear_promise(line: Size) | joined_rows(line: Size)

pub ListError is Shown {
  fn text(self) -> Text {
    match self {
      :missing_column(name) => "the first line has no heading for the column {name}"
      :unclear_promise(line) =>
        "promised: must be yes, no or empty, or a real date such as 2027-02-14, on line {line}"
      :joined_rows(line) => "quotation marks join two rows into one, starting on line {line}"
        + " (write out any ditto marks)"
    }
  }
}

const byte_order_mark = "\u{feff}"

pub fn PotList.parse(file: Str) -> PotList {
  mark = if file.starts_with(byte_order_mark) { byte_order_mark } else { "" }
  source = Source.of(file.trim_prefix(mark))
  separator = separator_of(source.readable)
  var reader = reader_of_columns(source.readable, separator)
  source.refuse_joined_rows(separator, reader.names.size)

  heading = source.row_text(reader.line)
  var pots = List<Pot>(), rows = List<WrittenRow>()
  while reader.next() {
    if reader.row.all(cell => cell.is_blank()) { continue }
    row = reader.decode<Row>(csv.RecordOptions { trim_cells: true })
    promise = parse_promise(row.promised) else fail ListError.unclear_promise(reader.line)
    pot_count = row.count else 1
    rows.push(WrittenRow { text: source.row_text(reader.line), pot_count })
    pots.grow_by(pot_count, Pot {
      number: rows.size,
      name: row.name,
      diameter: row.diameter,
      height: row.height,
      temperature: temperature_key(row.temperature),
      promise,
    })
  }

  count_column = reader.names.find("count") else panic("every column is required")
  line_ending = if source.lines[0].ends_with("\r") { "\r\n" } else { "\n" }
  PotList { pots, heading, rows, layout: Layout { mark, line_ending, separator, count_column } }
}

fn parse_promise(cell: Str) -> Promise? {
  match cell.lower_ascii() {
    "yes" => :yes
    "no" | "" => :no
    else => :due(try RealDate.of(try Date.parse(cell)))
  }
}

const separators: List<csv.Separator> = [',', ';', '\t', '|']

fn column_name(heading: Str) -> Text { heading.trim().lower_ascii() }

// The first that gives the heading the most of the six columns, so that any that's still missing
// really is. The rows have no say, since a note may hold anything.
fn separator_of(text: Str) -> csv.Separator {
  usable = separators.filter_map(separator => {
    var reader = csv.reader(text, separator)
    _ = reader.next() catch _ { return none }
    names = reader.row.map(heading => column_name(heading))
    (separator, csv.column_names<Row>().count(name => not names.has(name)))
  })

  // If none can read the heading, any will do for reporting its mistake.
  usable.min_by(((_, missing)) => missing)?.0 else ','
}

// Every column is required, since a misspelled heading would otherwise lose promises or pots.
fn reader_of_columns(text: Str, separator: csv.Separator) -> csv.Reader {
  var reader = csv.named_reader(text, separator)
  reader.rename_columns(column_name)
  for name in csv.column_names<Row>() {
    if not reader.names.has(name) { fail ListError.missing_column(name) }
  }

  reader
}

// The file while it's being read. `lines` are as the potter wrote them, with any CRs. `readable` is
// for the CSV reader, which skips only an empty line, and refuses a blank one that has the wrong
// number of cells. So such lines are emptied there. None is removed, so line numbers fit both.
type Source { lines: List<Str>, readable: Text }

const spaces_and_separators = ascii_set(" \t,;|")
const line_endings = ascii_set("\r\n")

fn Source.of(text: Str) -> Source {
  emptied = text.lines().map(line => {
    if line.trim_chars(spaces_and_separators).is_empty() { "" } else { line }
  })

  Source { lines: text.split('\n').list(), readable: emptied.join("\n") }
}

// The lines of a row that the reader has accepted, given its first, counting from 1. It goes on
// while a quote is open.
fn Source.row_lines(self, first_line: Size) -> [Str] {
  var end = first_line, quotes = @lines[first_line - 1].count("\"")
  while quotes % 2 == 1 {
    quotes += @lines[end].count("\"")
    end += 1
  }

  @lines[first_line - 1..end]
}

fn Source.row_text(self, first_line: Size) -> Text {
  @row_lines(first_line).join("\n").trim_chars(line_endings)
}

// Two ditto marks are valid CSV, for one cell with all that lies between them. So no row, not even
// the heading, may have two lines with enough separators to be rows themselves. This reader takes
// rows of any length, and leaves other mistakes for the one that reads the pots.
fn Source.refuse_joined_rows(self, separator: csv.Separator, column_count: Size) {
  var reader = csv.reader(@readable, separator)
  while (reader.next() catch _ { false }) {
    whole = @row_lines(reader.line).count(line => {
      line.bytes.count(byte => byte == separator) + 1 >= column_count
    })

    if whole >= 2 { fail ListError.joined_rows(reader.line) }
  }
}
