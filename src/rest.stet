// Next time's list: the potter's own rows, with the counts of the pots that still wait.
import csv
import ./pot_list { Layout, PotList, WrittenRow }
import ./pots { Pot }

// `waiting` is some of the list's pots.
pub fn rest_list(list: PotList, waiting: [Pot]) -> Text {
  var counts = Map<Int, Int>()
  for pot in waiting { counts.increment(pot.number) }

  layout = list.layout
  var text = layout.mark + list.heading + layout.line_ending
  for i, row in list.rows {
    count = counts.get(i + 1) else continue
    text.add(with_count(row, count, layout) + layout.line_ending)
  }

  text
}

// A count that isn't lowered stays as it was written, even if that's an empty cell.
fn with_count(row: WrittenRow, count: Int, layout: Layout) -> Text {
  if count == row.pot_count { return row.text }

  writer = csv.Writer.for_programs(layout.separator)
  csv.with_changes(row.text, writer, [:set(1, layout.count_column, "{count}")]) catch _ {
    panic("this row has been read before")
  }
}
