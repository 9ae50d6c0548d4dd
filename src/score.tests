import ./pots { Promise }
import ./samples { due, pot }

fn score(pots: [Pot]) -> Score {
  var total = Score {}
  for pot in pots { total.add(pot) }
  total
}

fn wins(pots: [Pot], rivals: [Pot]) -> Bool {
  score(pots).beats(score(rivals)) and not score(rivals).beats(score(pots))
}

fn most_urgent_first() -> List<Promise> {
  [due("0001-01-01"), due("2027-01-31"), due("2027-02-01"), due("9999-12-31"), :yes, :no]
}

test "one small pot beats any number of large ones that are less urgent" {
  promises = most_urgent_first()
  urgent = each(0..5)
  crowd = promises[urgent + 1..].flat_map(promise => List.filled(9, pot(300, 300, promise)))
  expect wins([pot(10, 10, promises[urgent])], crowd)
}

test "with the same promises, bulk counts ahead of the number of pots" {
  expect wins([pot(100, 100, :yes)], [pot(10, 10, :yes), pot(10, 10), pot(10, 10)])
  expect wins([pot(100, 50), pot(100, 50)], [pot(100, 100)])
}

type Entry { promise: Int where 0 <= it <= 5, height: Int where 1 <= it <= 2 }

// The order of loads, as one list to compare: a count for each promise, the bulk, and the number.
fn merit(entries: [Entry]) -> List<Int> {
  List.filled_by(5, promise => entries.count(entry => entry.promise == promise))
    + [entries.sum(entry => Int(entry.height)), entries.size]
}

fn as_pots(entries: [Entry]) -> List<Pot> {
  entries.map(entry => pot(1, entry.height, most_urgent_first()[entry.promise]))
}

test "scores compare as their merits do" (shared: List<Entry>, a: List<Entry>, b: List<Entry>) {
  (left, right) = (shared + a.first_items(2), b.first_items(2) + shared)
  expect score(as_pots(left)).beats(score(as_pots(right))) == (merit(left) > merit(right))
}
