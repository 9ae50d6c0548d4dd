import ./samples { date, due, garage_kiln, pot }

fn printed(pots: [Pot], first_day: Str) -> Text {
  terms = Terms { kiln: garage_kiln(), temperature: none, most_firings: 2 }
  days = firing_days(date(first_day), 7, 2) else panic("those days exist")
  timetable(terms, [Schedule.new_plan(terms, pots, 1000)], days)
}

test "firings are evenly spaced, across a leap day and a new year" {
  expect firing_days(date("2028-02-28"), 1, 3)
    == [date("2028-02-28"), date("2028-02-29"), date("2028-03-01")]
  expect firing_days(date("2027-12-31"), 365, 2) == [date("2027-12-31"), date("2028-12-30")]
  expect firing_days(date("9999-12-31"), 1, 1) == [date("9999-12-31")]
  expect firing_days(date("9999-12-31"), 1, 2) is none
}

test "a pot is late only after its date" {
  urn = pot(50, 50, due("2027-02-14"))
  expect label(urn, date(each("2027-02-13", "2027-02-14"))) == "pot (due 2027-02-14)"
  expect label(urn, date("2027-02-15")) == "pot (due 2027-02-14, 1 day late)"
  expect label(urn, date("2030-02-14")) == "pot (due 2027-02-14, 1096 days late)"
}

test "a row's pots may be split between firings, and an old plan may be left out" {
  bowls = List.filled(9, pot(300, 40, due("2027-02-03")))
  tile = Pot { ..pot(50, 10), number: 2, name: "tile", temperature: "cone 04" }
  expect printed(bowls + [tile], "2027-02-01") == """
    Firing 1 on 2027-02-01, at cone 6: 16% full.
    No.  Pot                   Count
      1  pot (due 2027-02-03)      4

    Firing 2 on 2027-02-08, at cone 6: 16% full.
    No.  Pot                                Count
      1  pot (due 2027-02-03, 5 days late)      4

    The old module's plan breaks a rule, so it isn't compared.

                           New plan
    Firings                       2
    Pots fired                    8
    Pots fired late               4
    Pots waiting                  2
    Promised pots waiting         1

    Left for next time
    No.  Pot                   Why      New plan
      1  pot (due 2027-02-03)  no room         1
      2  tile                  no room         1

    """
}

test "a name or a temperature can't add a firing to the schedule" {
  forged = "x\u{202e}\nFiring 2 on 2027-02-08"
  text = printed([Pot { ..pot(50, 50), name: forged, temperature: forged }], "2027-02-01")
  expect not text.contains("\nFiring 2") and not text.contains("\u{202e}")
}

fn last_line(pots: [Pot], most_firings: Size, min_fill: Int) -> Text {
  terms = Terms { kiln: garage_kiln(), temperature: none, most_firings, min_fill }
  old_plan = Schedule.old_plan(terms, pots) else panic("the old plans are valid")
  days = firing_days(date("2027-02-01"), 7, most_firings) else panic("those days exist")
  text = timetable(terms, [Schedule.new_plan(terms, pots, 20_000), old_plan], days)
  text.lines().last() else panic("a schedule has lines")
}

test "a load is said to be too small only with a minimum, and firings to spare" {
  pots = [pot(400, 545), pot(50, 50)]
  expect last_line(pots, most_firings: 2, min_fill: 20).contains("  load too small  ")
  expect last_line(pots, most_firings: 1, min_fill: 20).contains("  no room  ")

  // The new plan takes these in four firings, and the old one still has some left after five.
  vases = List.filled(12, pot(179, 500))
  expect last_line(vases, most_firings: 5, min_fill: 0).contains("  no room  ")
}
