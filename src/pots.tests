const header = "name,diameter,height,temperature,promised,count\n"

fn refusal(text: Str) -> Text {
  _ = parse(text) catch e { return "{e}" }
  "accepted"
}

test "a row stands for as many pots as its count" {
  mug = Pot {
    number: 1,
    name: "Mug",
    diameter: 100,
    height: 90,
    temperature: "cone 6",
    is_promised: true,
  }

  jar = Pot { ..mug, number: 2, name: "Jar, blue", is_promised: false }
  expect parse("{header}Mug,100,90,cone 6,yes,2\n\"Jar, blue\",100,90,cone 6,,\n")
    == [mug, mug, jar]
  expect parse(header) == [] and parse("{header},,,,,\n") == []
}

test "a spreadsheet's semicolons, capitals, spaces and extra columns are accepted" {
  sheet = "Glaze; Name; Count; Promised; Temperature; Height; Diameter\r\nash; Mug; 1; Yes; Cone 6; 90; 100\r\n"
  expect parse(sheet) == parse("{header}Mug,100,90,cone 6,yes,\n")
}

test "cone 06 isn't cone 6" {
  expect temperatures(parse("{header}a,1,1,6,,\nb,1,1,06,,\nc,1,1, 6,,\n")) == ["6", "06"]
}

test "a mistake is refused, with its line" {
  expect refusal("{header}Mug,0,90,6,,\n") == "diameter: must be 1 to 10000, on line 2"
  expect refusal("{header}Mug,100,9.5,6,,\n") == "height: must be a whole number, on line 2"
  expect refusal("{header}Mug,100,90, ,,\n") == "temperature: can't be blank, on line 2"
  expect refusal("{header}Mug,100,90,6,maybe,\n") == "promised: must be yes, no or empty, on line 2"
  expect refusal("{header}Mug,100,90,6,,0\n") == "count: must be 1 to 1000, on line 2"
}

test "a missing or misspelled heading is refused" {
  expect refusal("Mug,100,90,6,yes,2\n") == "the first line has no heading for the column name"
  expect refusal(header.replace("promised", "promise") + "Mug,100,90,6,yes,2\n")
    == "the first line has no heading for the column promised"
  expect refusal(header.replace("count", "amount") + "Mug,100,90,6,yes,2\n")
    == "the first line has no heading for the column count"
}
