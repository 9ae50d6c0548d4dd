// The whole command, with --min-fill.
import io
import ./main { printed, shelves }
import ./page { Page }
import ./samples { header }

with main

// One firing's page

test "--min-fill passes over a promised tile, and fires the other temperature" {
  rows = """
    Tile,50,10,cone 04,yes,1
    Urn,400,500,cone 6,,1
    """
  page = printed("--min-fill|20", header + rows)
  expect page.starts_with("Fire at cone 6: 1 pot on 1 shelf.\n") and page.ends_with("""
    No.  Pot  Wide  Tall  From the middle
      2  Urn   400   500  0 right, 0 back

                           New plan  Old plan
    Pots fired                    1         1
    Pots waiting                  1         1
    Promised pots waiting         1         1
    Space filled                88%       88%
    Shelves                       1         1
    Posts                         0         0

    Left for next time
    No.  Pot              Why               New plan  Old plan
      1  Tile (promised)  fires at cone 04         1         1

    """)
}

test "if every load is too small, nothing is fired, and the rest list has every pot" {
  rows = """
    Mug,105,88,cone 6,,3
    Tile,50,10,cone 04,yes,1
    Platter,430,40,cone 6,,1
    """
  expect printed("--min-fill|20|--rest|rest", header + rows) == """
    Don't fire yet: no load fills 20% of the kiln.

                           New plan  Old plan
    Pots fired                    0         0
    Pots waiting                  5         5
    Promised pots waiting         1         1
    Space filled                 0%        0%
    Shelves                       0         0
    Posts                         0         0

    Left for next time
    No.  Pot              Why                 New plan  Old plan
      1  Mug              load too small             3         3
      2  Tile (promised)  load too small             1         1
      3  Platter          wider than a shelf         1         1

    """
  expect io.read_text("rest") == "{header}{rows}\n"
}

test "with --temperature, a load that's too small isn't passed over for another" {
  rows = """
    Tile,50,10,cone 04,yes,1
    Urn,400,500,cone 6,,1
    """
  expect printed("--min-fill|1|--temperature|cone 04", header + rows) == """
    Don't fire yet: no load fills 1% of the kiln.

                           New plan  Old plan
    Pots fired                    0         0
    Pots waiting                  2         2
    Promised pots waiting         1         1
    Space filled                 0%        0%
    Shelves                       0         0
    Posts                         0         0

    Left for next time
    No.  Pot              Why              New plan  Old plan
      1  Tile (promised)  load too small          1         1
      2  Urn              fires at cone 6         1         1

    """
}

test "if no pot fits at all, the minimum isn't blamed" {
  rows = """
    Platter,430,40,cone 6,,1
    """
  expect printed("--min-fill|100", header + rows) == """
    No pot for cone 6 fits in this kiln.

                           New plan  Old plan
    Pots fired                    0         0
    Pots waiting                  1         1
    Promised pots waiting         0         0
    Space filled                 0%        0%
    Shelves                       0         0
    Posts                         0         0

    Left for next time
    No.  Pot      Why                 New plan  Old plan
      1  Platter  wider than a shelf         1         1

    """
}

test "the minimum is blamed if any temperature that may be fired has a pot that fits" {
  rows = "Platter,430,40,cone 6,,1\nTile,50,10,cone 04,,1"
  expect printed("--min-fill|5", header + rows)
    .starts_with("Don't fire yet: no load fills 5% of the kiln.\n")
  page = printed("--min-fill|5|-t|Cone 6", header + rows)
  expect page.starts_with("No pot for cone 6 fits") and page == printed("-t|Cone 6", header + rows)
}

test "an old load that's too small fires nothing, beside a new one that's big enough" {
  page = Page.read(printed("--min-fill|50", header + "Vase,179,500,cone 6,,3"))
  expect page.totals.map(row => row[1]) == ["3", "0", "0", "53%", "1", "0"]
  expect page.totals.map(row => row[2]) == ["0", "3", "0", "0%", "0", "0"]
  expect page.leftovers == [["1", "Vase", "no room", "0", "3"]]
}

test "the page never says not to fire while the old plan has a load that's big enough" {
  page = Page.read(
    printed("--min-fill|20|--rest|rest", header + "Dish,400,50,cone 6,yes,1\nUrn,400,400,cone 6,,1")
  )
  expect page.totals[3] == ["Space filled", "70%", "70%"]
  expect page.leftovers == [["1", "Dish (promised)", "no room", "1", "1"]]
  expect io.read_text("rest") == "{header}Dish,400,50,cone 6,yes,1\n"
}

// A schedule

test "a schedule ends when every load is too small" {
  rows = """
    Basin,400,111,cone 04,2027-02-01,1
    Tub,400,112,cone 6,,1
    Urn,400,500,cone 10,,1
    """
  expect printed("--from|2027-02-01|--min-fill|20", header + rows) == """
    Firing 1 on 2027-02-01, at cone 10: 88% full.
    No.  Pot  Count
      3  Urn      1

    Firing 2 on 2027-02-08, at cone 6: 20% full.
    No.  Pot  Count
      2  Tub      1

                           New plan  Old plan
    Firings                       2         2
    Pots fired                    2         2
    Pots fired late               0         0
    Pots waiting                  1         1
    Promised pots waiting         1         1

    Left for next time
    No.  Pot                     Why             New plan  Old plan
      1  Basin (due 2027-02-01)  load too small         1         1

    """
}

test "a schedule with no firings gives the minimum or --temperature as each pot's reason" {
  rows = """
    Mug,105,88,cone 6,2027-02-01,3
    Tile,50,10,cone 04,,1
    """
  expect printed("--from|2027-02-01|--min-fill|20|-t|cone 6", header + rows) == """
                           New plan  Old plan
    Firings                       0         0
    Pots fired                    0         0
    Pots fired late               0         0
    Pots waiting                  4         4
    Promised pots waiting         3         3

    Left for next time
    No.  Pot                   Why               New plan  Old plan
      1  Mug (due 2027-02-01)  load too small           3         3
      2  Tile                  fires at cone 04         1         1

    """
}

test "a schedule that reaches its limit doesn't blame the minimum" {
  rows = """
    Tile,50,10,cone 04,yes,1
    Urn,400,500,cone 6,,3
    """
  expect printed("--from|2027-02-01|--firings|2|--min-fill|20", header + rows) == """
    Firing 1 on 2027-02-01, at cone 6: 88% full.
    No.  Pot  Count
      2  Urn      1

    Firing 2 on 2027-02-08, at cone 6: 88% full.
    No.  Pot  Count
      2  Urn      1

                           New plan  Old plan
    Firings                       2         2
    Pots fired                    2         2
    Pots fired late               0         0
    Pots waiting                  2         2
    Promised pots waiting         1         1

    Left for next time
    No.  Pot              Why      New plan  Old plan
      1  Tile (promised)  no room         1         1
      2  Urn              no room         1         1

    """
}

test "the old schedule has the same minimum" {
  rows = """
    Vase,179,500,cone 6,,3
    """
  expect printed("--from|2027-02-01|--min-fill|50", header + rows) == """
    Firing 1 on 2027-02-01, at cone 6: 53% full.
    No.  Pot   Count
      1  Vase      3

                           New plan  Old plan
    Firings                       1         0
    Pots fired                    3         0
    Pots fired late               0         0
    Pots waiting                  0         3
    Promised pots waiting         0         0

    Left for next time
    No.  Pot   Why             New plan  Old plan
      1  Vase  load too small         0         3

    """
}

test "a promised pot is left out when that's the way to reach the minimum" {
  rows = """
    Dish,400,50,cone 6,yes,1
    Urn,400,400,cone 6,,1
    Candlestick,50,520,cone 6,,1
    """
  expect printed("--from|2027-02-01|--min-fill|20", header + rows) == """
    Firing 1 on 2027-02-01, at cone 6: 70% full.
    No.  Pot  Count
      2  Urn      1

                           New plan  Old plan
    Firings                       1         0
    Pots fired                    1         0
    Pots fired late               0         0
    Pots waiting                  2         3
    Promised pots waiting         1         1

    Left for next time
    No.  Pot              Why             New plan  Old plan
      1  Dish (promised)  load too small         1         1
      2  Urn              load too small         0         1
      3  Candlestick      load too small         1         1

    """
}

test "a load that leaves out a promised pot still takes the others that fit" {
  set_time_limit(120s)
  rows = """
    Dish,400,50,cone 6,2027-02-01,1
    Tile,100,10,cone 6,yes,2
    Urn,400,400,cone 6,,2
    Candlestick,50,520,cone 6,,1
    """
  expect printed("--from|2027-02-01|--min-fill|20", header + rows) == """
    Firing 1 on 2027-02-01, at cone 6: 70% full.
    No.  Pot              Count
      2  Tile (promised)      2
      3  Urn                  1

    Firing 2 on 2027-02-08, at cone 6: 70% full.
    No.  Pot  Count
      3  Urn      1

                           New plan  Old plan
    Firings                       2         0
    Pots fired                    4         0
    Pots fired late               0         0
    Pots waiting                  2         6
    Promised pots waiting         1         3

    Left for next time
    No.  Pot                    Why             New plan  Old plan
      1  Dish (due 2027-02-01)  load too small         1         1
      2  Tile (promised)        load too small         0         2
      3  Urn                    load too small         0         2
      4  Candlestick            load too small         1         1

    """
}

// The option

test "a minimum that isn't a whole number from 1 to 100 exits with 2" {
  percent = each("0", "101", "-1", "20.5", "20.0", "20%", "1e1", "", "half", "99999999999999999999")
  others = each("--rest|rest", "--from|2027-02-01")
  expect shelves("kiln|pots|--min-fill|{percent}|{others}") == 2
  expect Stdout.out == "" and not Fs.files.has("rest")
  expect Log.lines.any(line => line.contains("--min-fill"))
}
