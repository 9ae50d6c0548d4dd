// The whole command, with --from.
import ./main { printed, refuses, shelves }
import ./samples { header }

with main

// The days, the limits and the options

test "each firing has its own temperature, and a pot that never fits is left" {
  rows = """
    Vase,390,540,cone 6,,1
    Planter,300,300,cone 04,2028-03-04,1
    Platter,430,40,cone 6,2028-01-01,1
    Bowl,300,100,cone 6,2028-02-20,2
    """
  expect printed("--from|2028-02-20|--every|14", header + rows) == """
    Firing 1 on 2028-02-20, at cone 6: 20% full.
    No.  Pot                    Count
      4  Bowl (due 2028-02-20)      2

    Firing 2 on 2028-03-05, at cone 04: 30% full.
    No.  Pot                                   Count
      2  Planter (due 2028-03-04, 1 day late)      1

    Firing 3 on 2028-03-19, at cone 6: 90% full.
    No.  Pot   Count
      1  Vase      1

                           New plan  Old plan
    Firings                       3         3
    Pots fired                    4         4
    Pots fired late               1         2
    Pots waiting                  1         1
    Promised pots waiting         1         1

    Left for next time
    No.  Pot                       Why                 New plan  Old plan
      3  Platter (due 2028-01-01)  wider than a shelf         1         1

    """
}

test "a schedule keeps to the temperature and the number of firings that were asked for" {
  rows = """
    Tile,50,10,cone 04,2027-12-01,1
    Crock,390,540,cone 6,,2
    Urn,390,500,cone 6,yes,1
    """
  expect printed("--from|2027-12-28|--firings|2|--temperature|Cone 6", header + rows) == """
    Firing 1 on 2027-12-28, at cone 6: 83% full.
    No.  Pot             Count
      3  Urn (promised)      1

    Firing 2 on 2028-01-04, at cone 6: 90% full.
    No.  Pot    Count
      2  Crock      1

                           New plan  Old plan
    Firings                       2         2
    Pots fired                    2         2
    Pots fired late               0         0
    Pots waiting                  2         2
    Promised pots waiting         1         2

    Left for next time
    No.  Pot                    Why               New plan  Old plan
      1  Tile (due 2027-12-01)  fires at cone 04         1         1
      2  Crock                  no room                  1         0
      3  Urn (promised)         no room                  0         1

    """
}

test "no firings at all isn't an error" {
  rows = """
    Column,100,546,cone 6,2027-03-01,1
    """
  expect printed("--from|2027-01-16", header + rows) == """
                           New plan  Old plan
    Firings                       0         0
    Pots fired                    0         0
    Pots fired late               0         0
    Pots waiting                  1         1
    Promised pots waiting         1         1

    Left for next time
    No.  Pot                      Why                    New plan  Old plan
      1  Column (due 2027-03-01)  too tall for the kiln         1         1

    """
}

test "a schedule ends after 20 weekly firings, unless it's asked for others" {
  set_time_limit(120s)
  urns = List.filled_by(21, i => "Urn,400,545,cone {i},,\n").join("")
  usual = printed("--from|2027-01-01", header + urns)
  expect usual.contains("Firing 20 on 2027-05-14") and not usual.contains("Firing 21")
  expect printed("--from|2027-01-01|--every|365|--firings|100", header + urns)
    .contains("Firing 21 on 2046-12-27")
}

test "a bad date or number, or options that don't go together, exit with 2" {
  options = each(
    "--from|2027-02-29",
    "--from|2027-2-1",
    "--from|20270201",
    "--from|2027-02-01T00:00:00Z",
    "--from|0000-01-01",
    "--from|9999-12-31",
    "--from|2027-02-01|--every|0",
    "--from|2027-02-01|--every|366",
    "--from|2027-02-01|--every|1.5",
    "--from|2027-02-01|--firings|0",
    "--from|2027-02-01|--firings|101",
    "--from|2027-02-01|--temperature|6",
    "--from|2027-02-01|--rest|rest",
    "--every|7",
    "--firings|20",
  )
  expect shelves("kiln|pots|{options}") == 2 and Stdout.out == "" and not Fs.files.has("rest")
}

test "a schedule whose second firing would be after the year 9999 is refused" {
  Fs.files["urns"] = concat([header, "Urn,400,500,cone 6,,2\n"])
  refuses("kiln|urns|--from|9999-12-25", 2, "--from: the firings would go past the year 9999")
}

// Which pots each firing takes

test "eight posts of one height, listed as five and three, hold up two shelves" {
  kiln = """
    \{"height": 570, "shelf_diameter": 400, "shelf_thickness": 15, "shelves": 4, "gap": 10,
      "post_diameter": 35, "posts": [\{"height": 100, "count": 5}, \{"height": 100, "count": 3}]}
    """
  Fs.files["kiln"] = copy kiln.bytes
  expect printed("--from|2027-02-01", "{header}Bowl,300,90,cone 6,,4\n") == """
    Firing 1 on 2027-02-01, at cone 6: 27% full.
    No.  Pot   Count
      1  Bowl      3

    Firing 2 on 2027-02-08, at cone 6: 9% full.
    No.  Pot   Count
      1  Bowl      1

                           New plan  Old plan
    Firings                       2         2
    Pots fired                    4         4
    Pots fired late               0         0
    Pots waiting                  0         0
    Promised pots waiting         0         0

    Nothing is left for next time.

    """
}

test "two promised egg cups go ahead of one promised urn" {
  rows = """
    Urn,400,545,cone 6,yes,1
    Egg cup,40,40,cone 6,yes,2
    """
  expect printed("--from|2027-02-01|--firings|1", header + rows) == """
    Firing 1 on 2027-02-01, at cone 6: 0% full.
    No.  Pot                 Count
      2  Egg cup (promised)      2

                           New plan  Old plan
    Firings                       1         1
    Pots fired                    2         1
    Pots fired late               0         0
    Pots waiting                  1         2
    Promised pots waiting         1         2

    Left for next time
    No.  Pot                 Why      New plan  Old plan
      1  Urn (promised)      no room         1         0
      2  Egg cup (promised)  no room         0         2

    """
}

test "a jar doesn't make an urn late, by sharing the kiln with a cup that's due later" {
  rows = """
    Jar,300,540,cone 6,,1
    Cup,80,200,cone 6,2027-02-02,1
    Urn,320,400,cone 6,2027-02-01,1
    """
  expect printed("--from|2027-02-01|--every|1", header + rows) == """
    Firing 1 on 2027-02-01, at cone 6: 45% full.
    No.  Pot                   Count
      3  Urn (due 2027-02-01)      1

    Firing 2 on 2027-02-02, at cone 6: 55% full.
    No.  Pot                   Count
      1  Jar                       1
      2  Cup (due 2027-02-02)      1

                           New plan  Old plan
    Firings                       2         2
    Pots fired                    3         3
    Pots fired late               0         1
    Pots waiting                  0         0
    Promised pots waiting         0         0

    Nothing is left for next time.

    """
}

test "dated pendants get a spare shelf, though a jar has found no room" {
  rows = """
    Jar,200,200,cone 6,2027-02-01,3
    Pendant,25,10,cone 6,2027-02-05,200
    """
  expect printed("--from|2027-02-01", header + rows) == """
    Firing 1 on 2027-02-01, at cone 6: 19% full.
    No.  Pot                       Count
      1  Jar (due 2027-02-01)          2
      2  Pendant (due 2027-02-05)    200

    Firing 2 on 2027-02-08, at cone 6: 9% full.
    No.  Pot                                Count
      1  Jar (due 2027-02-01, 7 days late)      1

                           New plan  Old plan
    Firings                       2         2
    Pots fired                  203       203
    Pots fired late               1        75
    Pots waiting                  0         0
    Promised pots waiting         0         0

    Nothing is left for next time.

    """
}

test "beads get a spare shelf under two jars" {
  rows = """
    Jar,200,200,cone 6,,2
    Bead,12,10,cone 6,,500
    """
  expect printed("--from|2027-02-01", header + rows) == """
    Firing 1 on 2027-02-01, at cone 6: 18% full.
    No.  Pot   Count
      1  Jar       2
      2  Bead    500

                           New plan  Old plan
    Firings                       1         2
    Pots fired                  502       502
    Pots fired late               0         0
    Pots waiting                  0         0
    Promised pots waiting         0         0

    Nothing is left for next time.

    """
}

test "fourteen pots that go in together when promised do so with dates too" {
  set_time_limit(120s)
  rows = """
    Pot,93,51,cone 6,2027-02-01,1
    Pot,162,73,cone 6,2027-02-02,1
    Pot,148,94,cone 6,2027-02-03,1
    Pot,124,185,cone 6,2027-02-02,1
    Pot,79,178,cone 6,2027-02-02,1
    Pot,110,140,cone 6,2027-02-05,1
    Pot,170,160,cone 6,2027-02-05,1
    Pot,165,169,cone 6,2027-02-03,1
    Pot,183,158,cone 6,2027-02-05,1
    Pot,77,123,cone 6,2027-02-05,1
    Pot,189,111,cone 6,2027-02-02,1
    Pot,167,138,cone 6,2027-02-04,1
    Pot,213,75,cone 6,2027-02-04,1
    Pot,130,89,cone 6,2027-02-05,1
    """
  expect printed("--from|2027-02-01", header + rows) == """
    Firing 1 on 2027-02-01, at cone 6: 42% full.
    No.  Pot                   Count
      1  Pot (due 2027-02-01)      1
      2  Pot (due 2027-02-02)      1
      3  Pot (due 2027-02-03)      1
      4  Pot (due 2027-02-02)      1
      5  Pot (due 2027-02-02)      1
      6  Pot (due 2027-02-05)      1
      7  Pot (due 2027-02-05)      1
      8  Pot (due 2027-02-03)      1
      9  Pot (due 2027-02-05)      1
     10  Pot (due 2027-02-05)      1
     11  Pot (due 2027-02-02)      1
     12  Pot (due 2027-02-04)      1
     13  Pot (due 2027-02-04)      1
     14  Pot (due 2027-02-05)      1

                           New plan  Old plan
    Firings                       1         2
    Pots fired                   14        14
    Pots fired late               0         5
    Pots waiting                  0         0
    Promised pots waiting         0         0

    Nothing is left for next time.

    """
}
