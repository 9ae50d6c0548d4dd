// The whole command, for one firing's page and the refusals. Each main_*.tests file takes one
// option, and main.fakes has the helpers.
import ./geometry { Circle }
import ./load { Plan }
import ./old_module { OldModule }
import ./page { Page }
import ./samples { garage_kiln, header, pots_in }

with main

type BrokenModule {}

BrokenModule is OldModule {
  fn tallest_first(self, _kiln: Kiln, _posts: [Circle], _pots: [Pot], _temperature: Str) -> Plan
      fails glue.LibraryError {
    fail glue.LibraryError { message: "division by zero" }
  }

  forward check_clearances
}

// One firing's page

test "it fires the temperature that keeps a promise" {
  expect shelves("kiln|pots") == 0
  expect Stdout.out.starts_with("Fire at cone 06: 1 pot on 1 shelf.\n")
}

test "the potter may choose another temperature" {
  expect shelves("kiln|pots|--temperature|Cone 6") == 0
  expect Stdout.out.starts_with("Fire at cone 6: 2 pots on 1 shelf.\n")
}

test "following the page loads every pot of the file, and keeps the rules" {
  list = header + "Dish,300,30,cone 6,,\nBowl,300,90,cone 6,yes,2\nJug,120,200,cone 6,,3\n"
  load = Page.read(printed("", list)).load(garage_kiln(), pots_in(list))
  expect load is some(followed) and followed.waiting_indexes() == [] and followed.shelf_count() == 4
}

test "a pot of any date is promised, and its label gives the date" {
  date = each("2027-02-14", "0001-01-01", "9999-12-31")
  page = Page.read(printed("", "{header}Urn,400,500,cone 6,{date},2\n"))
  expect page.shelves[0].rows[0][1] == "Urn (due {date})" and page.shelves[0].drawing.contains("1*")
  expect page.totals[2] == ["Promised pots waiting", "1", "1"]
  expect page.leftovers == [["1", "Urn (due {date})", "no room", "1", "1"]]
}

// Reading the list

test "a spreadsheet's list with tabs is read, and a tie between its temperatures goes to the first" {
  lines = [
    "\u{feff}Count\tName\tGlaze\tHeight\tDiameter\tTemperature\tPromised",
    "1\tCup\tash\t100\t100\tCone 06\tNo",
    "\t\t\t\t\t\t",
    "\tMug\t\t100\t100\tcone 6\t",
    "1\tBeaker\t\t100\t100\t CONE  6 \t",
    "",
    "1\tPot\t\t100\t100\tcone 06\t",
    "1\tTile\t\t10\t100\tcone6\t",
  ]
  expect printed("--from|2027-02-01", lines.join("\r\n") + "\r\n") == """
    Firing 1 on 2027-02-01, at cone 06: 2% full.
    No.  Pot  Count
      1  Cup      1
      4  Pot      1

    Firing 2 on 2027-02-08, at cone 6: 2% full.
    No.  Pot     Count
      2  Mug         1
      3  Beaker      1

    Firing 3 on 2027-02-15, at cone6: 0% full.
    No.  Pot   Count
      5  Tile      1

                           New plan  Old plan
    Firings                       3         3
    Pots fired                    5         5
    Pots fired late               0         0
    Pots waiting                  0         0
    Promised pots waiting         0         0

    Nothing is left for next time.

    """
}

test "a list with semicolons may have an address of several lines" {
  list = """
    name;diameter;height;temperature;promised;count;notes
    Planter;180;160;cone 6;;2;"Smith, Ann
    1 High St, Flat 2
    Leeds, LS1 1AA"

    """
  expect printed("--from|2027-02-01", list) == """
    Firing 1 on 2027-02-01, at cone 6: 11% full.
    No.  Pot      Count
      1  Planter      2

                           New plan  Old plan
    Firings                       1         1
    Pots fired                    2         2
    Pots fired late               0         0
    Pots waiting                  0         0
    Promised pots waiting         0         0

    Nothing is left for next time.

    """
}

test "a list with semicolons may have a heading with commas in it" {
  list = """
    name;diameter;height;temperature;promised;count;glaze (red, blue, green, white, black, brown, celadon, clear)
    Mug;105;88;cone 6;;1;red, white

    """
  expect printed("--from|2027-02-01", list) == """
    Firing 1 on 2027-02-01, at cone 6: 1% full.
    No.  Pot  Count
      1  Mug      1

                           New plan  Old plan
    Firings                       1         1
    Pots fired                    1         1
    Pots fired late               0         0
    Pots waiting                  0         0
    Promised pots waiting         0         0

    Nothing is left for next time.

    """
}

test "a mistake in the input exits with 2, and names the file" {
  refuses("kiln|missing", 2, "missing: no such file or folder")
  refuses("kiln|typo", 2, "typo: height: must be a whole number, on line 2")
  refuses("kiln|empty", 2, "empty: it lists no pots")
  refuses("kiln|pots|-t|6", 2, "no pot fires at 6, and the list has: cone 6, cone 06")
}

test "a list with bars that lacks a column is told which" {
  list = "name|diameter|height|temperature|promised|amount\nMug|105|88|cone 6||2\n"
  Fs.files["list"] = copy list.bytes
  refuses("kiln|list", 2, "list: the first line has no heading for the column count")
}

test "two ditto marks get the list refused, and don't make a pot vanish" {
  list = """
    name,diameter,height,temperature,promised,count,for
    Mug,100,90,cone 6,,,Ann
    Bowl,140,70,cone 6,,,"
    Urn,100,200,cone 6,2027-02-01,,"

    """
  Fs.files["list"] = copy list.bytes
  refuses(
    "kiln|list",
    2,
    "list: quotation marks join two rows into one, starting on line 3 (write out any ditto marks)",
  )
}

// The old module

test "a plan that the old check refuses isn't printed" {
  OldModule.check_clearances.answer_next(["Mug is too close to a post"])
  refuses(
    each("kiln|pots", "kiln|pots|--from|2027-02-01"),
    1,
    "the old module's check refused the plan: Mug is too close to a post",
  )
}

test "an error in the old module is reported" with OldModule = BrokenModule {} {
  refuses(
    each("kiln|pots", "kiln|pots|--from|2027-02-01"),
    1,
    "the old module failed: division by zero",
  )
}

// Saving the rest list. This calls a private function, so it can't be in main_rest.tests.

test "--rest leaves alone a file that appears while the load is planned" {
  expect save_and_print("empty", "list", "page") fails Failure { phase: :reading, .. }
  expect io.read_text("empty") == header and Stdout.out == ""
}
