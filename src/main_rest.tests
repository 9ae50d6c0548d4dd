// The whole command, with --rest.
import io
import ./main { printed, refuses, shelves }
import ./old_module { OldModule }
import ./samples { header }

with main

const orders = """
  name,diameter,height,temperature,promised,count,for
  Egg cup,40,40,Cone 6,yes,2,"Shop, window"

  Urn,400,500,cone 6,2027-01-20,2,Order 12

  """

test "--rest prints the usual page, and writes the waiting pots" {
  page = printed("", orders)
  expect printed("--rest|rest", orders) == page
  expect page.starts_with("Fire at cone 6: 1 pot on 1 shelf.\n") and page.ends_with("""
                           New plan  Old plan
    Pots fired                    1         1
    Pots waiting                  3         3
    Promised pots waiting         3         3
    Space filled                88%       88%
    Shelves                       1         1
    Posts                         0         0

    Left for next time
    No.  Pot                   Why      New plan  Old plan
      1  Egg cup (promised)    no room         2         2
      2  Urn (due 2027-01-20)  no room         1         1

    """)
  expect io.read_text("rest") == """
    name,diameter,height,temperature,promised,count,for
    Egg cup,40,40,Cone 6,yes,2,"Shop, window"
    Urn,400,500,cone 6,2027-01-20,1,Order 12

    """
}

test "a rest list can be scheduled, and a late pot says how late it is" {
  _ = printed("--rest|rest", orders)
  expect printed("--from|2027-01-23", io.read_text("rest")) == """
    Firing 1 on 2027-01-23, at cone 6: 88% full.
    No.  Pot                                Count
      2  Urn (due 2027-01-20, 3 days late)      1

    Firing 2 on 2027-01-30, at cone 6: 0% full.
    No.  Pot                 Count
      1  Egg cup (promised)      2

                           New plan  Old plan
    Firings                       2         2
    Pots fired                    3         3
    Pots fired late               1         1
    Pots waiting                  0         0
    Promised pots waiting         0         0

    Nothing is left for next time.

    """
}

test "--rest leaves a file that exists alone, even the list itself" {
  before = copy Fs.files
  name = each("empty", "pots")
  refuses("kiln|pots|--rest|{name}", 2, "{name}: it exists already, and is left alone")
  expect Fs.files == before
}

test "a rest list that can't be written exits with 3, and prints no page" {
  refuses("kiln|pots|--rest|missing/rest", 3, "missing/rest: no such file or folder")
}

test "a run that fails leaves no rest list" {
  before = copy Fs.files
  expect shelves("kiln|typo|--rest|rest") == 2 and Stdout.out == ""
  OldModule.check_clearances.answer_next(["Mug is too close to a post"])
  expect shelves("kiln|pots|--rest|rest") == 1 and Stdout.out == ""
  Fs.free_bytes = 10
  expect shelves("kiln|pots|--rest|rest") == 3 and Stdout.out == ""
  expect Fs.files == before
}

test "wherever the disk fails, the run either succeeds or leaves nothing" {
  before = copy Fs.files
  Fs.failing_changes = [each(0..10)]
  exit_code = shelves("kiln|pots|--rest|rest")
  if exit_code == 0 {
    expect io.read_text("rest") == "{header}Mug,100,90,cone 6,,2\n"
  } else {
    expect exit_code == 3 and Fs.files == before and Stdout.out == ""
  }
}
