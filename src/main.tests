// These tests run the real main and the real Python, on a fake disk.
import system { FakeDisk, FakeEnv, FakeLog, FakeStdout }
import ./geometry { Circle }
import ./load { Plan }
import ./old_module { OldModule }
import ./page { Page }
import ./samples { garage_kiln, kiln_file }

const header = "name,diameter,height,temperature,promised,count\n"

fn studio() -> FakeDisk {
  var disk = FakeDisk.new()
  disk.files["kiln"] = copy kiln_file.bytes
  disk.files["pots"] = concat([header, "Mug,100,90,cone 6,,2\nTile,80,10,cone 06,yes,\n"])
  disk.files["empty"] = concat([header])
  disk.files["typo"] = concat([header, "Mug,100,9O,cone 6,,\n"])
  disk
}

with Env = FakeEnv.new(),
  Fs, Disk, FileInfo, FileControl = studio(),
  Log = FakeLog.new(),
  Stdout, Console = FakeStdout.new()

fn shelves(arguments: Str) -> u8 {
  Env.arguments = arguments.split('|').map(word => Text(word))
  main()
}

fn refuses(arguments: Str, exit_code: u8, message: Str) {
  expect shelves(arguments) == exit_code
  expect Log.lines.last() == "shelves: {message}"
  expect Stdout.out == ""
}

test "it fires the temperature that keeps a promise" {
  expect shelves("kiln|pots") == 0
  expect Stdout.out.starts_with("Fire at cone 06: 1 pot on 1 shelf.\n")
}

test "the potter may choose another temperature" {
  expect shelves("kiln|pots|--temperature|Cone 6") == 0
  expect Stdout.out.starts_with("Fire at cone 6: 2 pots on 1 shelf.\n")
}

test "following the page loads every pot of the file, and keeps the rules" {
  list = header + "Dish,300,30,cone 6,,\nBowl,300,90,cone 6,yes,2\nJug,120,200,cone 6,,3\n"
  Fs.files["stack"] = copy list.bytes
  expect shelves("kiln|stack") == 0
  load = Page.read(Stdout.out.utf8_lossy()).load(garage_kiln(), pots.parse(list))
  expect load is some(followed) and followed.waiting() == [] and followed.shelf_count() == 4
}

test "a pot of any date is promised, and its label gives the date" {
  date = each("2027-02-14", "0001-01-01", "9999-12-31")
  Fs.files["dated"] = concat([header, "Urn,400,500,cone 6,{date},2\n"])
  expect shelves("kiln|dated") == 0
  page = Page.read(Stdout.out.utf8_lossy())
  expect page.shelves[0].rows[0][1] == "Urn (due {date})" and page.shelves[0].drawing.contains("1*")
  expect page.totals[2] == ["Promised pots waiting", "1", "1"]
  expect page.leftovers == [["1", "Urn (due {date})", "no room", "1", "1"]]
}

test "a mistake in the input exits with 2, and names the file" {
  refuses("kiln|missing", 2, "missing: no such file or folder")
  refuses("kiln|typo", 2, "typo: height: must be a whole number, on line 2")
  refuses("kiln|empty", 2, "empty: it lists no pots")
  refuses("kiln|pots|-t|6", 2, "no pot fires at 6, and the list has: cone 6, cone 06")
}

test "a plan that the old check refuses isn't printed" {
  OldModule.check_clearances.answer_next(["Mug is too close to a post"])
  refuses("kiln|pots", 1, "the old module's check refused the plan: Mug is too close to a post")
}

const orders = """
  name,diameter,height,temperature,promised,count,for
  Egg cup,40,40,Cone 6,yes,2,"Shop, window"

  Urn,400,500,cone 6,2027-01-20,2,Order 12

  """

test "--rest prints the usual page, and writes the waiting pots" {
  Fs.files["orders"] = copy orders.bytes
  expect shelves("kiln|orders") == 0
  page = replace(edit Stdout.out, [])
  expect shelves("kiln|orders|--rest|rest") == 0 and Stdout.out == page
  expect page.starts_with("Fire at cone 6: 1 pot on 1 shelf.\n") and page.ends_with("""
                           New plan  Old plan
    Pots fired                    1         1
    Pots waiting                  3         3
    Promised pots waiting         3         3
    Space filled                88%       88%
    Shelves                       1         1
    Posts                         0         0

    Left for next time
    No.  Pot                   Why      New plan  Old plan
      1  Egg cup (promised)    no room         2         2
      2  Urn (due 2027-01-20)  no room         1         1

    """)
  expect io.read_text("rest") == """
    name,diameter,height,temperature,promised,count,for
    Egg cup,40,40,Cone 6,yes,2,"Shop, window"
    Urn,400,500,cone 6,2027-01-20,1,Order 12

    """
}

test "--rest leaves a file that exists alone, even the list itself" {
  before = copy Fs.files
  name = each("empty", "pots")
  refuses("kiln|pots|--rest|{name}", 2, "{name}: it exists already, and is left alone")
  expect Fs.files == before
}

test "--rest leaves alone a file that appears while the load is planned" {
  expect save_and_print("empty", "list", "page") fails Failure { stage: :reading, .. }
  expect io.read_text("empty") == header and Stdout.out == ""
}

test "a rest list that can't be written exits with 3, and prints no page" {
  refuses("kiln|pots|--rest|missing/rest", 3, "missing/rest: no such file or folder")
}

test "a run that fails leaves no rest list" {
  before = copy Fs.files
  expect shelves("kiln|typo|--rest|rest") == 2
  OldModule.check_clearances.answer_next(["Mug is too close to a post"])
  expect shelves("kiln|pots|--rest|rest") == 1
  Fs.free_bytes = 10
  expect shelves("kiln|pots|--rest|rest") == 3
  expect Fs.files == before and Stdout.out == ""
}

test "wherever the disk fails, the run either succeeds or leaves nothing" {
  before = copy Fs.files
  Fs.failing_changes = [each(0..10)]
  exit_code = shelves("kiln|pots|--rest|rest")
  if exit_code == 0 {
    expect io.read_text("rest") == "{header}Mug,100,90,cone 6,,2\n"
  } else {
    expect exit_code == 3 and Fs.files == before and Stdout.out == ""
  }
}

type BrokenModule {}

BrokenModule is OldModule {
  fn tallest_first(self, _kiln: Kiln, _posts: [Circle], _pots: [Pot], _temperature: Str) -> Plan
      fails glue.LibraryError {
    fail glue.LibraryError { message: "division by zero" }
  }

  forward check_clearances
}

test "an error in the old module is reported" with OldModule = BrokenModule {} {
  refuses("kiln|pots", 1, "the old module failed: division by zero")
}
