import random
import ./load { Plan }
import ./pot_list { PotList }
import ./pots { temperatures }
import ./rest { rest_list }
import ./samples { due, garage_kiln, header, pot, pots_in, random_kiln, random_pots, with_dates }
import ./score { percent_full }

fn garage(temperature: Text? = none, most_firings: Size = 20) -> Terms {
  Terms { kiln: garage_kiln(), temperature, most_firings }
}

fn both_plans(terms: Terms, pots: [Pot]) -> List<Schedule> {
  old_plan = Schedule.old_plan(terms, pots) else panic("the old plans are valid")
  [Schedule.new_plan(terms, pots, 1000), old_plan]
}

fn Schedule.fired(self) -> List<List<Pot>> { @loads.map(load => load.fired_pots()) }

test "firings end when no pot that's left fits, or at the limit" {
  (urn, platter) = (pot(400, 500), pot(401, 10))
  for schedule in both_plans(garage(), [urn, platter, urn]) {
    expect schedule.fired() == [[urn], [urn]] and schedule.left == [platter]
  }

  for schedule in both_plans(garage(most_firings: 1), [urn, platter, urn]) {
    expect schedule.fired() == [[urn]] and schedule.left == [platter, urn]
  }
}

test "each firing has its best load's temperature, unless the potter chose one" {
  (jar, cup) = (pot(300, 300), pot(50, 50))
  tile = Pot { ..pot(50, 10, due("2027-02-01")), temperature: "cone 04" }
  for schedule in both_plans(garage(), [jar, cup, tile]) {
    expect schedule.fired() == [[tile], [jar, cup]]
  }

  for schedule in both_plans(garage("cone 6"), [jar, cup, tile]) {
    expect schedule.fired() == [[jar, cup]] and schedule.left == [tile]
  }
}

test "a tie goes to the temperature that's first among the pots that are left" {
  (urn, cup) = (pot(400, 545), pot(50, 50))
  other_cup = Pot { ..cup, temperature: "cone 04" }
  for schedule in both_plans(garage(), [urn, other_cup, cup]) {
    expect schedule.fired() == [[urn], [other_cup], [cup]]
  }
}

test "the old schedule is left out if any of its plans breaks a rule" {
  pots = [pot(400, 500), pot(400, 500)]
  if each(false, true) {
    kiln = garage_kiln()
    first = OldModule.tallest_first(kiln, kiln.post_circles(), pots, "cone 6")
    OldModule.tallest_first.answer_next(first)
  }

  OldModule.tallest_first.answer_next(Plan { post_heights: [], spots: [] })
  expect Schedule.old_plan(garage(), pots) is none
}

// Some rows have two pots.
fn random_list(edit rng: random.Rng) -> Text {
  var list = Text(header)
  for pot in with_dates(random_pots(edit rng).first_items(6), edit rng) {
    promised = if pot.promise is :due(date) { "{date}" } else { "{pot.promise}" }
    list.add("{pot.name},{pot.diameter},{pot.height},{pot.temperature},{promised},")
    list.add("{rng.between(1, 2)}\n")
  }

  list
}

fn random_terms(edit rng: random.Rng) -> Terms {
  temperature: Text? = if rng.chance(0.3) { "cone 6" } else { none }
  Terms { kiln: random_kiln(edit rng), temperature, most_firings: rng.between(1, 6) }
}

test "every pot is fired once or left once, and is left only for a reason" (seed: u32) {
  set_time_limit(120s)
  var rng = random.new(seed)
  terms = random_terms(edit rng)
  pots = pots_in(random_list(edit rng))
  for schedule in both_plans(terms, pots) {
    accounted = schedule.fired().flat_map(fired => fired) + schedule.left
    expect accounted.sorted_by(pot => pot.number) == pots
    expect schedule.loads.size == terms.most_firings or schedule.left.all(pot => {
      terms.kiln.misfit(pot) is not none
        or (terms.temperature is some(chosen) and pot.temperature != chosen)
    })
  }
}

// A rest list numbers its rows afresh.
fn unnumbered(pots: [Pot]) -> List<Pot> { pots.map(pot => Pot { ..pot, number: 0 }) }

fn expect_rest_lists_to_give_the_schedule(terms: Terms, first_list: Str) {
  var list = Text(first_list)
  schedule = Schedule.new_plan(terms, pots_in(list), 1000)
  for load in schedule.loads {
    ready = pots_in(list)
    labels: List<Text> = if terms.temperature is some(chosen) {
      [chosen]
    } else {
      temperatures(ready)
    }

    alone = Firing.best(terms.kiln, ready, labels, 1000, terms.min_fill).new_load
    expect unnumbered(alone.batch.pots) == unnumbered(load.batch.pots)
    expect alone.batch.temperature == load.batch.temperature and alone.plan == load.plan
    list = rest_list(PotList.parse(list), alone.waiting_pots())
  }

  expect unnumbered(pots_in(list)) == unnumbered(schedule.left)
}

test "each firing is the very load that the last one's rest list gets" (seed: u32) {
  set_time_limit(120s)
  var rng = random.new(seed)
  terms = random_terms(edit rng)
  expect_rest_lists_to_give_the_schedule(terms, random_list(edit rng))
}

test "with a minimum too, each firing is what the last one's rest list gets" (seed: u32) {
  set_time_limit(120s)
  var rng = random.new(seed)
  terms = Terms { ..random_terms(edit rng), min_fill: rng.between(1, 15) }
  expect_rest_lists_to_give_the_schedule(terms, random_list(edit rng))
}

test "both plans pass over a load that's too small, and end when all are" {
  (urn, cup) = (pot(400, 545), pot(50, 50))
  tile = Pot { ..pot(50, 10, due("2027-02-01")), temperature: "cone 04" }
  for schedule in both_plans(Terms { ..garage(), min_fill: 20 }, [tile, urn, cup, urn]) {
    expect schedule.fired() == [[urn], [urn]] and schedule.left == [tile, cup]
  }
}

test "neither plan fires a load under the minimum, or loses a pot that's held back" (seed: u32) {
  set_time_limit(120s)
  var rng = random.new(seed)
  terms = Terms { ..random_terms(edit rng), min_fill: rng.between(1, 15) }
  pots = pots_in(random_list(edit rng))
  plans = both_plans(terms, pots)
  for schedule in plans {
    expect schedule.loads.all(load => percent_full(load) >= terms.min_fill)
    accounted = schedule.fired().flat_map(fired => fired) + schedule.left
    expect accounted.sorted_by(pot => pot.number) == pots
  }

  // Their first firings are for the same pots.
  if plans[1].loads.first() is some(old_load) {
    expect plans[0].loads.first() is some(new_load) and not is_better(old_load, new_load)
  }
}
