// Next time's list: the potter's own rows, with the counts of the pots that still wait.
import csv
import ./pot_list { PotList }
import ./pots { Pot }

// `waiting` is some of the list's pots.
pub fn rest_list(list: PotList, waiting: [Pot]) -> Text {
  var counts = Map<Int, Int>()
  for pot in waiting { counts.increment(pot.number) }

  layout = list.layout
  var kept: List<Text> = [list.heading], changes = List<csv.Change>()
  for i, row in list.rows {
    count = counts.get(i + 1) else continue
    kept.push(row.text)
    if count != row.pot_count {
      changes.push(:set(kept.size, layout.count_column, "{count}"))
    }
  }

  text = kept.join(layout.line_ending) + layout.line_ending
  changed = csv.with_changes(text, csv.Writer.for_programs(layout.separator), changes) catch _ {
    panic("these rows have been read before")
  }

  layout.mark + changed
}
