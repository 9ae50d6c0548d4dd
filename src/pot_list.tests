import random
import ./pots { temperatures }
import ./samples { columns, due, header, pots_in }

fn refusal(text: Str) -> Text {
  _ = pots_in(text) catch e { return "{e}" }
  "accepted"
}

test "a row stands for as many pots as its count" {
  mug = Pot {
    number: 1,
    name: "Mug",
    diameter: 100,
    height: 90,
    temperature: "cone 6",
    promise: :yes,
  }

  jar = Pot { ..mug, number: 2, name: "Jar, blue", promise: :no }
  expect pots_in("{header}Mug,100,90,cone 6,yes,2\n\"Jar, blue\",100,90,cone 6,,\n")
    == [mug, mug, jar]
  expect pots_in(header) == [] and pots_in("{header},,,,,\n") == []
}

test "a spreadsheet's semicolons, capitals, spaces and extra columns are accepted" {
  sheet = "Glaze; Name; Count; Promised; Temperature; Height; Diameter\r\nash; Mug; 1; Yes; Cone 6; 90; 100\r\n"
  expect pots_in(sheet) == pots_in("{header}Mug,100,90,cone 6,yes,\n")
}

test "cone 06 isn't cone 6" {
  expect temperatures(pots_in("{header}a,1,1,6,,\nb,1,1,06,,\nc,1,1, 6,,\n")) == ["6", "06"]
}

test "temperatures match if they differ only in case or the spaces around them" {
  different = [
    "6", "06", "6.5", "6,5", "-6", "6+", "60", "cone 6", "cone6", "1222", "1222 F", "1222 C",
  ]
  expect Set.of(different.map(temperature_key)).size == different.size
  expect temperatures(pots_in("{header}a,1,1,Cône 6,,\nb,1,1,\u{a0}CÔNE 6 ,,\n")) == ["cône 6"]
}

test "temperatures match however wide the spaces inside them are" {
  space = each("  ", "\u{a0}", "\u{202f}", " \t")
  expect temperatures(pots_in("{header}a,1,1,cone 6,,\nb,1,1,cone{space}6,,\n")) == ["cone 6"]
}

table Answer | cell: Str      | promise: Promise {
  yes        | "yes"          | :yes
  loud_yes   | " YES "        | :yes
  no         | "no"           | :no
  loud_no    | "No"           | :no
  unanswered | ""             | :no
  dated      | " 2027-02-14 " | due("2027-02-14")
  leap_day   | "2028-02-29"   | due("2028-02-29")
}

table Blank    | line: Str {
  empty        | ""
  spaces       | "  "
  tab          | "\t"
  few_cells    | ",,"
  empty_cells  | ", ,,,,"
  many_cells   | ",,,,,,,,"
  quoted_cells | `"","","","","",""`
}

type Line = blank(Blank) | pots(diameter: Length, height: Length, cone: u8, Answer, count: Count?)

type Lines = List<Line> where it.size <= 8

test "every pot of a file is read as written, whatever lies between the rows" (lines: Lines) {
  var text = Text(header), expected = List<Pot>(), number = 0
  for line in lines {
    match line {
      :blank(blank) => text.add("{blank.line}\n")
      :pots(diameter, height, cone, answer, count) => {
        number += 1
        amount = count.map(n => "{n}") else ""
        text.add("Pot {number},{diameter},{height},Cone {cone},{answer.cell},{amount}\n")
        pot = Pot {
          number,
          name: "Pot {number}",
          diameter,
          height,
          temperature: "cone {cone}",
          promise: answer.promise,
        }

        expected += List.filled(count else 1, pot)
      }
    }
  }

  expect pots_in(text.replace(",", each(",", ";", "\t", "|"))) == expected
}

test "blank rows above the heading are skipped, and a mistake's line still counts them" {
  above = each("", "\u{feff}") + each(" ", ",,,,,") + each("\n", "\r\n")
  expect pots_in("{above}{header}Mug,100,90,6,,\n") == pots_in("{header}Mug,100,90,6,,\n")
  expect refusal("{above}{header}{above.trim_prefix("\u{feff}")}Mug,0,90,6,,\n")
    == "diameter: must be 1 to 10000, on line 4"
}

test "a line of spaces is a blank row" {
  expect pots_in("{header}Mug,100,90,6,,\n  \n") == pots_in("{header}Mug,100,90,6,,\n")
}

test "a row that's only partly filled in is refused, and never skipped" {
  expect refusal("{header},100,90,6,,\n") == "name: can't be blank, on line 2"
  expect refusal("{header}Mug,,,,,\n")
    == "diameter: is empty, but must be a whole number, on line 2"
  expect refusal("{header}Mug,100,90,6\n")
    == "a row has a different number of cells than the header, on line 2"
}

test "a mistake is refused, with its line" {
  expect refusal("{header}Mug,0,90,6,,\n") == "diameter: must be 1 to 10000, on line 2"
  expect refusal("{header}Mug,100,9.5,6,,\n") == "height: must be a whole number, on line 2"
  expect refusal("{header}Mug,100,90, ,,\n") == "temperature: can't be blank, on line 2"
  expect refusal("{header}Mug,100,90,6,,0\n") == "count: must be 1 to 1000, on line 2"
}

test "a promise that's unclear, or isn't a real date, is refused" {
  promised = each(
    "maybe",
    "2027-02-29",
    "2027-13-01",
    "2027-04-31",
    "2027-2-14",
    "20270214",
    "14/02/2027",
    "2027-02-14T10:00",
    "+027-02-14",
    "0000-01-01",
  )
  expect refusal("{header}Mug,100,90,6,{promised},\n")
    == "promised: must be yes, no or empty, or a real date such as 2027-02-14, on line 2"
}

test "a missing or misspelled heading is refused" {
  expect refusal("Mug,100,90,6,yes,2\n") == "the first line has no heading for the column name"
  expect refusal(header.replace("promised", "promise") + "Mug,100,90,6,yes,2\n")
    == "the first line has no heading for the column promised"
  expect refusal(header.replace("count", "amount") + "Mug,100,90,6,yes,2\n")
    == "the first line has no heading for the column count"
}

test "the column that's said to be missing is the one that is" {
  names = columns.split(',').list()
  (missing, separator, quote) = (each(0..6), each(",", ";", "\t", "|"), each("", "\""))
  others = names.filter(name => name != names[missing]).map(name => "{quote}{name}{quote}")
  note = each(",", ";", "\t", "|").repeat(9)
  expect refusal("{others.join(separator)}{separator}\"a{note}\nb{note}\nc{note}\"\n")
    == "the first line has no heading for the column {names[missing]}"
}

test "if two separators give all six columns, the first of comma, semicolon, tab and bar is used" {
  order = [",", ";", "\t", "|"]
  first = each(0..3)
  (used, other) = (order[first], order[each(first + 1..4)])
  (names, row) = ("x,{columns},y", "x,Mug,100,90,6,,,y")
  list = "{names.replace(",", other)}{names.replace(",", used)}\n{row.replace(",", used)}\n"
  expect pots_in(list) == pots_in("{header}Mug,100,90,6,,\n")
}

fn joined_rows(line: Int) -> Text {
  "quotation marks join two rows into one, starting on line {line} (write out any ditto marks)"
}

// The first mark may also be the heading of the notes, with the second below it.
test "ditto marks in any columns of any two rows never swallow a row without a word" (seed: u32) {
  var rng = random.new(seed)
  rows: List<Text> = ["{columns},note"] + List.filled_by(5, i => "Mug,{i + 1},9,6,yes,1,Ann")
  var cells = rows.map(row => row.split(',').map(cell => Text(cell)))
  first = rng.below(5)
  column = if first == 0 { 6 } else { rng.below(7) }
  cells[first][column] = "\""
  other_column = if first == 0 or rng.chance(0.7) { column } else { rng.below(7) }
  cells[rng.between(first + 1, 5)][other_column] = "\""

  (separator, ending) = (each(",", ";", "\t", "|"), each("\n", "\r\n"))
  blanks = rng.below(3)
  lines = cells.map(row => "{ending.repeat(blanks)}{row.join(separator)}")
  expect refusal(lines.join(ending)) == joined_rows((first + 1) * (blanks + 1))
}

test "a note of several lines is refused just if a second line could be a whole row" {
  (separator, count) = (each(",", ";", "\t", "|"), each(0..9))
  note = "\"Ann\n{"x,".repeat(count)}\nLeeds\""
  list = "{columns},note\nMug,9,9,6,,,{note}\n".replace(",", separator)
  expect refusal(list) == if count < 6 { "accepted" } else { joined_rows(2) }
}

test "a quote that's out of place is refused as that" {
  expect refusal("{header}Mug,9,9,6,,\"\nJug,9,9,6,,\n") == "a quote isn't closed, on line 2"
  expect refusal("{header}9\" dish,9,9,6,,\n8\" dish,9,9,6,,\n")
    .starts_with("an unquoted cell contains a quote, on line 2")
}
