import random
import ./samples { columns, pots_in }

// The rest of a list, if `counts` says how many pots of each row wait.
fn rest(file: Str, counts: [Int]) -> Text {
  rows = pots_in(file).chunks_by(pot => pot.number).map(row => row[0])
  rest_list(PotList.parse(file), rows.flat_map(pot => List.filled(counts[pot.number - 1], pot)))
}

test "counts are lowered, and finished and blank rows are dropped" {
  file = "\n ,\n{columns}\nMug,9,9,6,,5\n,,\nJug,9,9,6,,2\n\"\",,,,,\nUrn,9,9,6,yes,\nCup,9,9,6,,2"
  expect rest(file, [3, 0, 1, 1]) == "{columns}\nMug,9,9,6,,3\nUrn,9,9,6,yes,\nCup,9,9,6,,1\n"
}

test "if nothing waits, only the heading remains" {
  expect rest("{columns}\nMug,9,9,6,,5\n", [0]) == "{columns}\n"
}

test "a spreadsheet's heading, separator, spaces, quotes and line endings are kept" {
  heading = "\u{feff}\"Sold\r\nto\"; Count ;Name;;Promised;Temperature;Height;Diameter\r\n"
  file = "{heading}=A1;\"3\"; Mug ;007;YES;Cone  6;90;100\r\n\"Jo\"; 02 ;Jug, blue;;No;6;9;9\r\n"
  expect rest(file, [2, 2]) == file.replace("\"3\"", "\"2\"")
}

test "a cell keeps its line breaks, and lines that look like blank rows" {
  row = "Mug,9,9,6,,2,\"a \"\"b\"\"\r\n , \n\nc\r\n\"\n"
  expect rest("{columns},note\n{row}{row}{row}", [2, 0, 1])
    == "{columns},note\n{row}{row.replace(",2,", ",1,")}"
}

test "lines that end in two CRs, as all but a list's last may, end in one" {
  expect rest("{columns}\r\r\nMug,9,9,6,,5\r\r\n\n", [4]) == "{columns}\r\nMug,9,9,6,,4\r\n"
}

test "a list with two byte-order marks before a quote keeps both" {
  file = "\u{feff}\u{feff}\"note\",{columns}\n,Mug,9,9,6,,5\n"
  expect rest(file, [4]) == file.replace(",5", ",4")
}

test "a list with three byte-order marks before a quote keeps them all" {
  file = "\u{feff}\u{feff}\u{feff}\"note\",{columns}\n,Mug,9,9,6,,5\n"
  expect rest(file, [4]) == file.replace(",5", ",4")
}

const notes: List<Text> = ["", " x ", "a,b", "a;b|c\td", "\"", "a\n,\nb", "\r\n", "=1+1", "é"]
const blanks: List<Text> = ["", "", "\n", "  \r\n", ",,\n"]

test "the rest of any list has its waiting pots, and every other cell as it was" (seed: u32) {
  var rng = random.new(seed)
  separator: csv.Separator = each(',', ';', '\t', '|')
  ending: csv.LineEnding = if rng.chance(0.5) { :lf } else { :crlf }
  var expected: List<List<Text>> = [["Note"] + columns.split(',').map(name => Text(name))]
  var file = blanks[rng.below(blanks.size)], counts = List<Int>()
  csv.add_exact_row(edit file, expected[0], separator, ending)
  for _ in 0..rng.between(1, 6) {
    note = notes[rng.below(notes.size)]
    cells: List<Text> = [note, "Pot {note}", "{rng.between(1, 99)}", "9", "Cone 6", "2027-02-14"]
    count = rng.between(1, 3)
    left = rng.between(0, count)
    file.add(blanks[rng.below(blanks.size)])
    csv.add_exact_row(edit file, cells + ["{count}"], separator, ending)
    counts.push(left)
    if left > 0 { expected.push(cells + ["{left}"]) }
  }

  written = rest(file, counts)
  expect csv.rows(written, separator) == expected
  expect pots_in(written).size == counts.sum()
}

const marks: List<Text> = [",", ";", "\t", "|", "\"", " "]

// Up to six lines with many of one mark, though never enough separators to pass for a row.
fn random_note(edit rng: random.Rng, separator: csv.Separator) -> Text {
  mark = marks[rng.below(marks.size)]
  most = if mark.has(separator) { 5 } else { 12 }
  count = rng.between(0, most)
  List.filled(rng.between(1, 6), "a{mark}".repeat(count) + "z").join("\n")
}

test "a list and its rest are read, whatever its notes and their heading hold" (seed: u32) {
  var rng = random.new(seed)
  separator: csv.Separator = each(',', ';', '\t', '|')
  (row_count, note_column) = (rng.between(1, 3), 6 * rng.below(2))
  var file = ""
  for row in 0..=row_count {
    var cells =
      (if row == 0 { columns } else { "Mug,{row},9,6,,2" }).split(',').map(cell => Text(cell))
    cells.insert(note_column, random_note(edit rng, separator))
    csv.add_exact_row(edit file, cells, separator, :lf)
  }

  expect pots_in(file).size == 2 * row_count
  for row in 1..=row_count {
    written = rest(file, List.filled_by(row_count, i => if i + 1 == row { 1 } else { 0 }))
    expect pots_in(written).map(pot => pot.diameter) == [row]
  }
}
