// A pot that's ready to fire, and how urgent it is.
import time { Date }
import unicode
import ./geometry { Length }

// A Date may be in the year 0, which neither the calendar nor the old module's Python has.
pub type RealDate = Date where it.year >= 1, "there's no year 0"

// A date is the last day to fire the pot.
pub type Promise = due(RealDate) | yes | no

pub data Pot {
  number: Size,  // its row in the list, counting from 1, which the pots of one row share
  name: Text,
  diameter: Length,  // at its widest, with any handle or spout
  height: Length,
  temperature: Text,  // as `temperature_key` gives it
  promise: Promise,
}

pub fn Pot.is_promised(self) -> Bool { @promise is not :no }

// Returns none unless firing the pot on this day would be after its date.
pub fn Pot.days_late(self, day: Date) -> Int? {
  claim (result is not none) == (@promise is :due(date) and date < day)
  claim if result is some(days) { @promise is :due(date) and date.plus_days(days) == day }

  :due(date) = @promise else return none
  days = time.days_between(date, day)
  if days > 0 { days } else { none }
}

// These come after every date's rank.
pub const yes_rank = 100_000_000
pub const no_rank = yes_rank + 1

// A more urgent pot has a lower rank. A date's is its digits, such as 20270214.
pub fn Pot.rank(self) -> Int {
  match @promise {
    :due(date) => 10_000 * date.year + 100 * date.month + date.day
    :yes => yes_rank
    :no => no_rank
  }
}

pub proof fn dates_come_first_and_in_order(pot: Pot, other: Pot) {
  claim if pot.promise is :due(date) and other.promise is :due(other_date) {
    (pot.rank() < other.rank()) == (date < other_date)
  }

  claim (pot.promise is :due(_)) == (0 <= pot.rank() < yes_rank)
  claim (pot.promise is :yes) == (pot.rank() == yes_rank)
  claim (pot.promise is :no) == (pot.rank() > yes_rank)
}

// The space that a pot takes, in proportion to the cylinder around it.
pub fn Pot.bulk(self) -> Int { @diameter * @diameter * @height }

// A temperature is a label and not a number, since cone 06 is over 200 °C cooler than cone 6.
pub fn temperature_key(label: Str) -> Text { unicode.name_key(unicode.words(label).join(" ")) }

// The different temperatures, in the order that they first appear.
pub fn temperatures(pots: [Pot]) -> List<Text> {
  claim every pot in pots { result.has(pot.temperature) }

  Set.of(pots.map(pot => pot.temperature)).keys()
}

// The one that the potter chose, if any pot has it. With none chosen, it's all that the pots have.
pub fn temperatures_to_try(pots: [Pot], chosen: Text?) -> List<Text> {
  claim if chosen is some(only) {
    result == if pots.any(pot => pot.temperature == only) { [only] } else { [] }
  } else {
    every pot in pots { result.has(pot.temperature) }
  }

  only = chosen else return temperatures(pots)
  if pots.any(pot => pot.temperature == only) { [only] } else { [] }
}
