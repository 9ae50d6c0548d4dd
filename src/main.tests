// These tests run the real main and the real Python, on a fake disk.
import system { FakeDisk, FakeEnv, FakeLog, FakeStdout }
import ./geometry { Circle }
import ./load { Plan }
import ./old_module { OldModule }
import ./page { Page }
import ./samples { garage_kiln, kiln_file }

const header = "name,diameter,height,temperature,promised,count\n"

fn studio() -> FakeDisk {
  var disk = FakeDisk.new()
  disk.files["kiln"] = copy kiln_file.bytes
  disk.files["pots"] = concat([header, "Mug,100,90,cone 6,,2\nTile,80,10,cone 06,yes,\n"])
  disk.files["empty"] = concat([header])
  disk.files["typo"] = concat([header, "Mug,100,9O,cone 6,,\n"])
  disk
}

with Env = FakeEnv.new(),
  Fs, Disk, FileInfo, FileControl = studio(),
  Log = FakeLog.new(),
  Stdout, Console = FakeStdout.new()

fn shelves(arguments: Str) -> u8 {
  Env.arguments = arguments.split('|').map(word => Text(word))
  main()
}

fn refuses(arguments: Str, exit_code: u8, message: Str) {
  expect shelves(arguments) == exit_code
  expect Log.lines.last() == "shelves: {message}"
  expect Stdout.out == ""
}

test "it fires the temperature that keeps a promise" {
  expect shelves("kiln|pots") == 0
  expect Stdout.out.starts_with("Fire at cone 06: 1 pot on 1 shelf.\n")
}

test "the potter may choose another temperature" {
  expect shelves("kiln|pots|--temperature|Cone 6") == 0
  expect Stdout.out.starts_with("Fire at cone 6: 2 pots on 1 shelf.\n")
}

test "following the page loads every pot of the file, and keeps the rules" {
  list = header + "Dish,300,30,cone 6,,\nBowl,300,90,cone 6,yes,2\nJug,120,200,cone 6,,3\n"
  Fs.files["stack"] = copy list.bytes
  expect shelves("kiln|stack") == 0
  load = Page.read(Stdout.out.utf8_lossy()).load(garage_kiln(), pots.parse(list))
  expect load is some(followed) and followed.waiting() == [] and followed.shelf_count() == 4
}

test "a pot of any date is promised, and its label gives the date" {
  date = each("2027-02-14", "0001-01-01", "9999-12-31")
  Fs.files["dated"] = concat([header, "Urn,400,500,cone 6,{date},2\n"])
  expect shelves("kiln|dated") == 0
  page = Page.read(Stdout.out.utf8_lossy())
  expect page.shelves[0].rows[0][1] == "Urn (due {date})" and page.shelves[0].drawing.contains("1*")
  expect page.totals[2] == ["Promised pots waiting", "1", "1"]
  expect page.leftovers == [["1", "Urn (due {date})", "no room", "1", "1"]]
}

test "a mistake in the input exits with 2, and names the file" {
  refuses("kiln|missing", 2, "missing: no such file or folder")
  refuses("kiln|typo", 2, "typo: height: must be a whole number, on line 2")
  refuses("kiln|empty", 2, "empty: it lists no pots")
  refuses("kiln|pots|-t|6", 2, "no pot fires at 6, and the list has: cone 6, cone 06")
}

test "a plan that the old check refuses isn't printed" {
  OldModule.check_clearances.answer_next(["Mug is too close to a post"])
  refuses("kiln|pots", 1, "the old module's check refused the plan: Mug is too close to a post")
}

type BrokenModule {}

BrokenModule is OldModule {
  fn tallest_first(self, _kiln: Kiln, _posts: [Circle], _pots: [Pot], _temperature: Str) -> Plan
      fails glue.LibraryError {
    fail glue.LibraryError { message: "division by zero" }
  }

  forward check_clearances
}

test "an error in the old module is reported" with OldModule = BrokenModule {} {
  refuses("kiln|pots", 1, "the old module failed: division by zero")
}
