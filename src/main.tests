// These tests run the real main and the real Python, on a fake disk.
import system { FakeDisk, FakeEnv, FakeLog, FakeStdout }
import ./geometry { Circle }
import ./load { Plan }
import ./old_module { OldModule }
import ./page { Page }
import ./samples { garage_kiln, kiln_file }

const header = "name,diameter,height,temperature,promised,count\n"

fn studio() -> FakeDisk {
  var disk = FakeDisk.new()
  disk.files["kiln"] = copy kiln_file.bytes
  disk.files["pots"] = concat([header, "Mug,100,90,cone 6,,2\nTile,80,10,cone 06,yes,\n"])
  disk.files["empty"] = concat([header])
  disk.files["typo"] = concat([header, "Mug,100,9O,cone 6,,\n"])
  disk
}

with Env = FakeEnv.new(),
  Fs, Disk, FileInfo, FileControl = studio(),
  Log = FakeLog.new(),
  Stdout, Console = FakeStdout.new()

fn shelves(arguments: Str) -> u8 {
  Env.arguments = arguments.split('|').map(word => Text(word))
  main()
}

fn refuses(arguments: Str, exit_code: u8, message: Str) {
  expect shelves(arguments) == exit_code
  expect Log.lines.last() == "shelves: {message}"
  expect Stdout.out == ""
}

test "it fires the temperature that keeps a promise" {
  expect shelves("kiln|pots") == 0
  expect Stdout.out.starts_with("Fire at cone 06: 1 pot on 1 shelf.\n")
}

test "the potter may choose another temperature" {
  expect shelves("kiln|pots|--temperature|Cone 6") == 0
  expect Stdout.out.starts_with("Fire at cone 6: 2 pots on 1 shelf.\n")
}

test "following the page loads every pot of the file, and keeps the rules" {
  list = header + "Dish,300,30,cone 6,,\nBowl,300,90,cone 6,yes,2\nJug,120,200,cone 6,,3\n"
  Fs.files["stack"] = copy list.bytes
  expect shelves("kiln|stack") == 0
  load = Page.read(Stdout.out.utf8_lossy()).load(garage_kiln(), pots.parse(list))
  expect load is some(followed) and followed.waiting() == [] and followed.shelf_count() == 4
}

test "a pot of any date is promised, and its label gives the date" {
  date = each("2027-02-14", "0001-01-01", "9999-12-31")
  Fs.files["dated"] = concat([header, "Urn,400,500,cone 6,{date},2\n"])
  expect shelves("kiln|dated") == 0
  page = Page.read(Stdout.out.utf8_lossy())
  expect page.shelves[0].rows[0][1] == "Urn (due {date})" and page.shelves[0].drawing.contains("1*")
  expect page.totals[2] == ["Promised pots waiting", "1", "1"]
  expect page.leftovers == [["1", "Urn (due {date})", "no room", "1", "1"]]
}

test "a mistake in the input exits with 2, and names the file" {
  refuses("kiln|missing", 2, "missing: no such file or folder")
  refuses("kiln|typo", 2, "typo: height: must be a whole number, on line 2")
  refuses("kiln|empty", 2, "empty: it lists no pots")
  refuses("kiln|pots|-t|6", 2, "no pot fires at 6, and the list has: cone 6, cone 06")
}

test "two ditto marks get the list refused, and don't make a pot vanish" {
  list = """
    name,diameter,height,temperature,promised,count,for
    Mug,100,90,cone 6,,,Ann
    Bowl,140,70,cone 6,,,"
    Urn,100,200,cone 6,2027-02-01,,"

    """
  Fs.files["list"] = copy list.bytes
  refuses(
    "kiln|list",
    2,
    "list: quotation marks join two rows into one, starting on line 3 (write out any ditto marks)",
  )
}

test "a plan that the old check refuses isn't printed" {
  OldModule.check_clearances.answer_next(["Mug is too close to a post"])
  refuses(
    each("kiln|pots", "kiln|pots|--from|2027-02-01"),
    1,
    "the old module's check refused the plan: Mug is too close to a post",
  )
}

const orders = """
  name,diameter,height,temperature,promised,count,for
  Egg cup,40,40,Cone 6,yes,2,"Shop, window"

  Urn,400,500,cone 6,2027-01-20,2,Order 12

  """

test "--rest prints the usual page, and writes the waiting pots" {
  Fs.files["orders"] = copy orders.bytes
  expect shelves("kiln|orders") == 0
  page = replace(edit Stdout.out, [])
  expect shelves("kiln|orders|--rest|rest") == 0 and Stdout.out == page
  expect page.starts_with("Fire at cone 6: 1 pot on 1 shelf.\n") and page.ends_with("""
                           New plan  Old plan
    Pots fired                    1         1
    Pots waiting                  3         3
    Promised pots waiting         3         3
    Space filled                88%       88%
    Shelves                       1         1
    Posts                         0         0

    Left for next time
    No.  Pot                   Why      New plan  Old plan
      1  Egg cup (promised)    no room         2         2
      2  Urn (due 2027-01-20)  no room         1         1

    """)
  expect io.read_text("rest") == """
    name,diameter,height,temperature,promised,count,for
    Egg cup,40,40,Cone 6,yes,2,"Shop, window"
    Urn,400,500,cone 6,2027-01-20,1,Order 12

    """
}

test "--rest leaves a file that exists alone, even the list itself" {
  before = copy Fs.files
  name = each("empty", "pots")
  refuses("kiln|pots|--rest|{name}", 2, "{name}: it exists already, and is left alone")
  expect Fs.files == before
}

test "--rest leaves alone a file that appears while the load is planned" {
  expect save_and_print("empty", "list", "page") fails Failure { stage: :reading, .. }
  expect io.read_text("empty") == header and Stdout.out == ""
}

test "a rest list that can't be written exits with 3, and prints no page" {
  refuses("kiln|pots|--rest|missing/rest", 3, "missing/rest: no such file or folder")
}

test "a run that fails leaves no rest list" {
  before = copy Fs.files
  expect shelves("kiln|typo|--rest|rest") == 2
  OldModule.check_clearances.answer_next(["Mug is too close to a post"])
  expect shelves("kiln|pots|--rest|rest") == 1
  Fs.free_bytes = 10
  expect shelves("kiln|pots|--rest|rest") == 3
  expect Fs.files == before and Stdout.out == ""
}

test "wherever the disk fails, the run either succeeds or leaves nothing" {
  before = copy Fs.files
  Fs.failing_changes = [each(0..10)]
  exit_code = shelves("kiln|pots|--rest|rest")
  if exit_code == 0 {
    expect io.read_text("rest") == "{header}Mug,100,90,cone 6,,2\n"
  } else {
    expect exit_code == 3 and Fs.files == before and Stdout.out == ""
  }
}

// Runs the command on these rows, and returns what it prints.
fn printed(options: Str, rows: Str) -> Text {
  Fs.files["list"] = concat([header, rows])
  expect shelves("kiln|list|{options}") == 0
  Stdout.out.utf8_lossy()
}

test "a list with semicolons may have an address of several lines" {
  list = """
    name;diameter;height;temperature;promised;count;notes
    Planter;180;160;cone 6;;2;"Smith, Ann
    1 High St, Flat 2
    Leeds, LS1 1AA"

    """
  Fs.files["list"] = copy list.bytes
  expect shelves("kiln|list|--from|2027-02-01") == 0
  expect Stdout.out == """
    Firing 1 on 2027-02-01, at cone 6: 11% full.
    No.  Pot      Count
      1  Planter      2

                           New plan  Old plan
    Firings                       1         1
    Pots fired                    2         2
    Pots fired late               0         0
    Pots waiting                  0         0
    Promised pots waiting         0         0

    Nothing is left for next time.

    """
}

test "a list with semicolons may have a heading with commas in it" {
  list = """
    name;diameter;height;temperature;promised;count;glaze (red, blue, green, white, black, brown, celadon, clear)
    Mug;105;88;cone 6;;1;red, white

    """
  Fs.files["list"] = copy list.bytes
  expect shelves("kiln|list|--from|2027-02-01") == 0
  expect Stdout.out == """
    Firing 1 on 2027-02-01, at cone 6: 1% full.
    No.  Pot  Count
      1  Mug      1

                           New plan  Old plan
    Firings                       1         1
    Pots fired                    1         1
    Pots fired late               0         0
    Pots waiting                  0         0
    Promised pots waiting         0         0

    Nothing is left for next time.

    """
}

test "a rest list can be scheduled, and a late pot says how late it is" {
  Fs.files["orders"] = copy orders.bytes
  expect shelves("kiln|orders|--rest|rest") == 0
  Stdout.out.clear()
  expect shelves("kiln|rest|--from|2027-01-23") == 0
  expect Stdout.out == """
    Firing 1 on 2027-01-23, at cone 6: 88% full.
    No.  Pot                                Count
      2  Urn (due 2027-01-20, 3 days late)      1

    Firing 2 on 2027-01-30, at cone 6: 0% full.
    No.  Pot                 Count
      1  Egg cup (promised)      2

                           New plan  Old plan
    Firings                       2         2
    Pots fired                    3         3
    Pots fired late               1         1
    Pots waiting                  0         0
    Promised pots waiting         0         0

    Nothing is left for next time.

    """
}

test "a jar doesn't make an urn late, by sharing the kiln with a cup that's due later" {
  rows = """
    Jar,300,540,cone 6,,1
    Cup,80,200,cone 6,2027-02-02,1
    Urn,320,400,cone 6,2027-02-01,1
    """
  expect printed("--from|2027-02-01|--every|1", rows) == """
    Firing 1 on 2027-02-01, at cone 6: 45% full.
    No.  Pot                   Count
      3  Urn (due 2027-02-01)      1

    Firing 2 on 2027-02-02, at cone 6: 55% full.
    No.  Pot                   Count
      1  Jar                       1
      2  Cup (due 2027-02-02)      1

                           New plan  Old plan
    Firings                       2         2
    Pots fired                    3         3
    Pots fired late               0         1
    Pots waiting                  0         0
    Promised pots waiting         0         0

    Nothing is left for next time.

    """
}

test "each firing has its own temperature, and a pot that never fits is left" {
  rows = """
    Vase,390,540,cone 6,,1
    Planter,300,300,cone 04,2028-03-04,1
    Platter,430,40,cone 6,2028-01-01,1
    Bowl,300,100,cone 6,2028-02-20,2
    """
  expect printed("--from|2028-02-20|--every|14", rows) == """
    Firing 1 on 2028-02-20, at cone 6: 20% full.
    No.  Pot                    Count
      4  Bowl (due 2028-02-20)      2

    Firing 2 on 2028-03-05, at cone 04: 30% full.
    No.  Pot                                   Count
      2  Planter (due 2028-03-04, 1 day late)      1

    Firing 3 on 2028-03-19, at cone 6: 90% full.
    No.  Pot   Count
      1  Vase      1

                           New plan  Old plan
    Firings                       3         3
    Pots fired                    4         4
    Pots fired late               1         2
    Pots waiting                  1         1
    Promised pots waiting         1         1

    Left for next time
    No.  Pot                       Why                 New plan  Old plan
      3  Platter (due 2028-01-01)  wider than a shelf         1         1

    """
}

test "a schedule keeps to the temperature and the number of firings that were asked for" {
  rows = """
    Tile,50,10,cone 04,2027-12-01,1
    Crock,390,540,cone 6,,2
    Urn,390,500,cone 6,yes,1
    """
  expect printed("--from|2027-12-28|--firings|2|--temperature|Cone 6", rows) == """
    Firing 1 on 2027-12-28, at cone 6: 83% full.
    No.  Pot             Count
      3  Urn (promised)      1

    Firing 2 on 2028-01-04, at cone 6: 90% full.
    No.  Pot    Count
      2  Crock      1

                           New plan  Old plan
    Firings                       2         2
    Pots fired                    2         2
    Pots fired late               0         0
    Pots waiting                  2         2
    Promised pots waiting         1         2

    Left for next time
    No.  Pot                    Why               New plan  Old plan
      1  Tile (due 2027-12-01)  fires at cone 04         1         1
      2  Crock                  no room                  1         0
      3  Urn (promised)         no room                  0         1

    """
}

test "dated pendants get a spare shelf, though a jar has found no room" {
  rows = """
    Jar,200,200,cone 6,2027-02-01,3
    Pendant,25,10,cone 6,2027-02-05,200
    """
  expect printed("--from|2027-02-01", rows) == """
    Firing 1 on 2027-02-01, at cone 6: 19% full.
    No.  Pot                       Count
      1  Jar (due 2027-02-01)          2
      2  Pendant (due 2027-02-05)    200

    Firing 2 on 2027-02-08, at cone 6: 9% full.
    No.  Pot                                Count
      1  Jar (due 2027-02-01, 7 days late)      1

                           New plan  Old plan
    Firings                       2         2
    Pots fired                  203       203
    Pots fired late               1        75
    Pots waiting                  0         0
    Promised pots waiting         0         0

    Nothing is left for next time.

    """
}

test "beads get a spare shelf under two jars" {
  rows = """
    Jar,200,200,cone 6,,2
    Bead,12,10,cone 6,,500
    """
  expect printed("--from|2027-02-01", rows) == """
    Firing 1 on 2027-02-01, at cone 6: 18% full.
    No.  Pot   Count
      1  Jar       2
      2  Bead    500

                           New plan  Old plan
    Firings                       1         2
    Pots fired                  502       502
    Pots fired late               0         0
    Pots waiting                  0         0
    Promised pots waiting         0         0

    Nothing is left for next time.

    """
}

test "fourteen pots that go in together when promised do so with dates too" {
  set_time_limit(120s)
  rows = """
    Pot,93,51,cone 6,2027-02-01,1
    Pot,162,73,cone 6,2027-02-02,1
    Pot,148,94,cone 6,2027-02-03,1
    Pot,124,185,cone 6,2027-02-02,1
    Pot,79,178,cone 6,2027-02-02,1
    Pot,110,140,cone 6,2027-02-05,1
    Pot,170,160,cone 6,2027-02-05,1
    Pot,165,169,cone 6,2027-02-03,1
    Pot,183,158,cone 6,2027-02-05,1
    Pot,77,123,cone 6,2027-02-05,1
    Pot,189,111,cone 6,2027-02-02,1
    Pot,167,138,cone 6,2027-02-04,1
    Pot,213,75,cone 6,2027-02-04,1
    Pot,130,89,cone 6,2027-02-05,1
    """
  expect printed("--from|2027-02-01", rows) == """
    Firing 1 on 2027-02-01, at cone 6: 42% full.
    No.  Pot                   Count
      1  Pot (due 2027-02-01)      1
      2  Pot (due 2027-02-02)      1
      3  Pot (due 2027-02-03)      1
      4  Pot (due 2027-02-02)      1
      5  Pot (due 2027-02-02)      1
      6  Pot (due 2027-02-05)      1
      7  Pot (due 2027-02-05)      1
      8  Pot (due 2027-02-03)      1
      9  Pot (due 2027-02-05)      1
     10  Pot (due 2027-02-05)      1
     11  Pot (due 2027-02-02)      1
     12  Pot (due 2027-02-04)      1
     13  Pot (due 2027-02-04)      1
     14  Pot (due 2027-02-05)      1

                           New plan  Old plan
    Firings                       1         2
    Pots fired                   14        14
    Pots fired late               0         5
    Pots waiting                  0         0
    Promised pots waiting         0         0

    Nothing is left for next time.

    """
}

test "no firings at all isn't an error" {
  rows = """
    Column,100,546,cone 6,2027-03-01,1
    """
  expect printed("--from|2027-01-16", rows) == """
                           New plan  Old plan
    Firings                       0         0
    Pots fired                    0         0
    Pots fired late               0         0
    Pots waiting                  1         1
    Promised pots waiting         1         1

    Left for next time
    No.  Pot                      Why                    New plan  Old plan
      1  Column (due 2027-03-01)  too tall for the kiln         1         1

    """
}

test "a schedule ends after 20 weekly firings, unless it's asked for others" {
  set_time_limit(120s)
  urns = List.filled_by(21, i => "Urn,400,545,cone {i},,\n").join("")
  usual = printed("--from|2027-01-01", urns)
  expect usual.contains("Firing 20 on 2027-05-14") and not usual.contains("Firing 21")
  expect printed("--from|2027-01-01|--every|365|--firings|100", urns)
    .contains("Firing 21 on 2046-12-27")
}

test "a bad date or number, or options that don't go together, exit with 2" {
  options = each(
    "--from|2027-02-29",
    "--from|2027-2-1",
    "--from|20270201",
    "--from|2027-02-01T00:00:00Z",
    "--from|0000-01-01",
    "--from|9999-12-31",
    "--from|2027-02-01|--every|0",
    "--from|2027-02-01|--every|366",
    "--from|2027-02-01|--every|1.5",
    "--from|2027-02-01|--firings|0",
    "--from|2027-02-01|--firings|101",
    "--from|2027-02-01|--temperature|6",
    "--from|2027-02-01|--rest|rest",
    "--every|7",
    "--firings|20",
  )
  expect shelves("kiln|pots|{options}") == 2 and Stdout.out == "" and not Fs.files.has("rest")
}

test "--min-fill passes over a promised tile, and fires the other temperature" {
  rows = """
    Tile,50,10,cone 04,yes,1
    Urn,400,500,cone 6,,1
    """
  page = printed("--min-fill|20", rows)
  expect page.starts_with("Fire at cone 6: 1 pot on 1 shelf.\n") and page.ends_with("""
    No.  Pot  Wide  Tall  From the middle
      2  Urn   400   500  0 right, 0 back

                           New plan  Old plan
    Pots fired                    1         1
    Pots waiting                  1         1
    Promised pots waiting         1         1
    Space filled                88%       88%
    Shelves                       1         1
    Posts                         0         0

    Left for next time
    No.  Pot              Why               New plan  Old plan
      1  Tile (promised)  fires at cone 04         1         1

    """)
}

test "if every load is too small, nothing is fired, and the rest list has every pot" {
  rows = """
    Mug,105,88,cone 6,,3
    Tile,50,10,cone 04,yes,1
    Platter,430,40,cone 6,,1
    """
  expect printed("--min-fill|20|--rest|rest", rows) == """
    Don't fire yet: no load fills 20% of the kiln.

                           New plan  Old plan
    Pots fired                    0         0
    Pots waiting                  5         5
    Promised pots waiting         1         1
    Space filled                 0%        0%
    Shelves                       0         0
    Posts                         0         0

    Left for next time
    No.  Pot              Why                 New plan  Old plan
      1  Mug              load too small             3         3
      2  Tile (promised)  load too small             1         1
      3  Platter          wider than a shelf         1         1

    """
  expect io.read_text("rest") == "{header}{rows}\n"
}

test "with --temperature, a load that's too small isn't passed over for another" {
  rows = """
    Tile,50,10,cone 04,yes,1
    Urn,400,500,cone 6,,1
    """
  expect printed("--min-fill|1|--temperature|cone 04", rows) == """
    Don't fire yet: no load fills 1% of the kiln.

                           New plan  Old plan
    Pots fired                    0         0
    Pots waiting                  2         2
    Promised pots waiting         1         1
    Space filled                 0%        0%
    Shelves                       0         0
    Posts                         0         0

    Left for next time
    No.  Pot              Why              New plan  Old plan
      1  Tile (promised)  load too small          1         1
      2  Urn              fires at cone 6         1         1

    """
}

test "a schedule ends when every load is too small" {
  rows = """
    Basin,400,111,cone 04,2027-02-01,1
    Tub,400,112,cone 6,,1
    Urn,400,500,cone 10,,1
    """
  expect printed("--from|2027-02-01|--min-fill|20", rows) == """
    Firing 1 on 2027-02-01, at cone 10: 88% full.
    No.  Pot  Count
      3  Urn      1

    Firing 2 on 2027-02-08, at cone 6: 20% full.
    No.  Pot  Count
      2  Tub      1

                           New plan  Old plan
    Firings                       2         2
    Pots fired                    2         2
    Pots fired late               0         0
    Pots waiting                  1         1
    Promised pots waiting         1         1

    Left for next time
    No.  Pot                     Why             New plan  Old plan
      1  Basin (due 2027-02-01)  load too small         1         1

    """
}

test "a schedule that reaches its limit doesn't blame the minimum" {
  rows = """
    Tile,50,10,cone 04,yes,1
    Urn,400,500,cone 6,,3
    """
  expect printed("--from|2027-02-01|--firings|2|--min-fill|20", rows) == """
    Firing 1 on 2027-02-01, at cone 6: 88% full.
    No.  Pot  Count
      2  Urn      1

    Firing 2 on 2027-02-08, at cone 6: 88% full.
    No.  Pot  Count
      2  Urn      1

                           New plan  Old plan
    Firings                       2         2
    Pots fired                    2         2
    Pots fired late               0         0
    Pots waiting                  2         2
    Promised pots waiting         1         1

    Left for next time
    No.  Pot              Why      New plan  Old plan
      1  Tile (promised)  no room         1         1
      2  Urn              no room         1         1

    """
}

test "the old schedule has the same minimum" {
  rows = """
    Vase,179,500,cone 6,,3
    """
  expect printed("--from|2027-02-01|--min-fill|50", rows) == """
    Firing 1 on 2027-02-01, at cone 6: 53% full.
    No.  Pot   Count
      1  Vase      3

                           New plan  Old plan
    Firings                       1         0
    Pots fired                    3         0
    Pots fired late               0         0
    Pots waiting                  0         3
    Promised pots waiting         0         0

    Left for next time
    No.  Pot   Why             New plan  Old plan
      1  Vase  load too small         0         3

    """
}

test "if no pot fits at all, the minimum isn't blamed" {
  rows = """
    Platter,430,40,cone 6,,1
    """
  expect printed("--min-fill|100", rows) == """
    No pot for cone 6 fits in this kiln.

                           New plan  Old plan
    Pots fired                    0         0
    Pots waiting                  1         1
    Promised pots waiting         0         0
    Space filled                 0%        0%
    Shelves                       0         0
    Posts                         0         0

    Left for next time
    No.  Pot      Why                 New plan  Old plan
      1  Platter  wider than a shelf         1         1

    """
}

test "the minimum is blamed if any temperature that may be fired has a pot that fits" {
  rows = "Platter,430,40,cone 6,,1\nTile,50,10,cone 04,,1"
  expect printed("--min-fill|5", rows)
    .starts_with("Don't fire yet: no load fills 5% of the kiln.\n")
  Stdout.out.clear()
  page = printed("--min-fill|5|-t|Cone 6", rows)
  Stdout.out.clear()
  expect page.starts_with("No pot for cone 6 fits") and page == printed("-t|Cone 6", rows)
}

test "an old load that's too small fires nothing, beside a new one that's big enough" {
  page = Page.read(printed("--min-fill|50", "Vase,179,500,cone 6,,3"))
  expect page.totals.map(row => row[1]) == ["3", "0", "0", "53%", "1", "0"]
  expect page.totals.map(row => row[2]) == ["0", "3", "0", "0%", "0", "0"]
  expect page.leftovers == [["1", "Vase", "no room", "0", "3"]]
}

test "the page never says not to fire while the old plan has a load that's big enough" {
  page = Page.read(
    printed("--min-fill|20|--rest|rest", "Dish,400,50,cone 6,yes,1\nUrn,400,400,cone 6,,1")
  )
  expect page.totals[3] == ["Space filled", "70%", "70%"]
  expect page.leftovers == [["1", "Dish (promised)", "no room", "1", "1"]]
  expect io.read_text("rest") == "{header}Dish,400,50,cone 6,yes,1\n"
}

test "a promised pot is left out when that's the way to reach the minimum" {
  rows = """
    Dish,400,50,cone 6,yes,1
    Urn,400,400,cone 6,,1
    Candlestick,50,520,cone 6,,1
    """
  expect printed("--from|2027-02-01|--min-fill|20", rows) == """
    Firing 1 on 2027-02-01, at cone 6: 70% full.
    No.  Pot  Count
      2  Urn      1

                           New plan  Old plan
    Firings                       1         0
    Pots fired                    1         0
    Pots fired late               0         0
    Pots waiting                  2         3
    Promised pots waiting         1         1

    Left for next time
    No.  Pot              Why             New plan  Old plan
      1  Dish (promised)  load too small         1         1
      2  Urn              load too small         0         1
      3  Candlestick      load too small         1         1

    """
}

test "a load that leaves out a promised pot still takes the others that fit" {
  set_time_limit(120s)
  rows = """
    Dish,400,50,cone 6,2027-02-01,1
    Tile,100,10,cone 6,yes,2
    Urn,400,400,cone 6,,2
    Candlestick,50,520,cone 6,,1
    """
  expect printed("--from|2027-02-01|--min-fill|20", rows) == """
    Firing 1 on 2027-02-01, at cone 6: 70% full.
    No.  Pot              Count
      2  Tile (promised)      2
      3  Urn                  1

    Firing 2 on 2027-02-08, at cone 6: 70% full.
    No.  Pot  Count
      3  Urn      1

                           New plan  Old plan
    Firings                       2         0
    Pots fired                    4         0
    Pots fired late               0         0
    Pots waiting                  2         6
    Promised pots waiting         1         3

    Left for next time
    No.  Pot                    Why             New plan  Old plan
      1  Dish (due 2027-02-01)  load too small         1         1
      2  Tile (promised)        load too small         0         2
      3  Urn                    load too small         0         2
      4  Candlestick            load too small         1         1

    """
}

test "a minimum that isn't a whole number from 1 to 100 exits with 2" {
  percent = each("0", "101", "-1", "20.5", "20.0", "20%", "1e1", "", "half", "99999999999999999999")
  others = each("--rest|rest", "--from|2027-02-01")
  expect shelves("kiln|pots|--min-fill|{percent}|{others}") == 2
  expect Stdout.out == "" and not Fs.files.has("rest")
  expect Log.lines.any(line => line.contains("--min-fill"))
}

type BrokenModule {}

BrokenModule is OldModule {
  fn tallest_first(self, _kiln: Kiln, _posts: [Circle], _pots: [Pot], _temperature: Str) -> Plan
      fails glue.LibraryError {
    fail glue.LibraryError { message: "division by zero" }
  }

  forward check_clearances
}

test "an error in the old module is reported" with OldModule = BrokenModule {} {
  refuses(
    each("kiln|pots", "kiln|pots|--from|2027-02-01"),
    1,
    "the old module failed: division by zero",
  )
}
