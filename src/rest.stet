// Next time's list: the potter's own rows, with the counts of the pots that still wait.
import csv
import ./pot_list { Rows, byte_order_mark, with_blank_lines_emptied }
import ./pots { Pot }

// `file` is a list that has been read without a mistake, and `waiting` is some of its pots.
pub fn rest_list(file: Str, waiting: [Pot]) -> Text {
  rewritten(file, waiting) catch _ { panic("these rows have been read before") }
}

fn rewritten(file: Str, waiting: [Pot]) -> Text {
  var counts = Map<Int, Int>()
  for pot in waiting { counts.increment(pot.number) }

  text = with_blank_lines_emptied(file)
  var rows = Rows.of(text)
  count_column = rows.reader.names.find("count") else panic("every column is required")

  // Rows are copied from the file, since `text` has lost CRs and blank lines inside quoted cells.
  lines = file.trim_prefix(byte_order_mark).split('\n').list()
  var kept: List<Text> = [row_as_written(lines, rows.reader.line)]
  var changes = List<csv.Change>()
  while rows.next() {
    count = counts.get(rows.number) else continue
    kept.push(row_as_written(lines, rows.reader.line))
    if count != rows.decode().pot_count() { changes.push(:set(kept.size, count_column, "{count}")) }
  }

  mark = if file.starts_with(byte_order_mark) { byte_order_mark } else { "" }
  ending = if lines[0].ends_with("\r") { "\r\n" } else { "\n" }
  writer = csv.Writer.for_programs(rows.separator)
  mark + csv.with_changes("{kept.join(ending)}{ending}", writer, changes)
}

// The row that starts on a line, counting from 1, without its ending. It goes on while a quote is
// open.
fn row_as_written(lines: [Str], first_line: Size) -> Text {
  var end = first_line, quotes = lines[first_line - 1].count("\"")
  while quotes % 2 == 1 {
    quotes += lines[end].count("\"")
    end += 1
  }

  lines[first_line - 1..end].join("\n").trim_chars(line_endings)
}

const line_endings = ascii_set("\r\n")
