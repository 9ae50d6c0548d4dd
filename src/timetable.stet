// The printed schedule: each firing with its day and its pots, and then how both plans end up.
import printf
import time { Date }
import unicode
import ./load { Load }
import ./pots { Pot }
import ./report { Obstacle, label, leftovers, old_plan_left_out, plan_names }
import ./schedule { Schedule, Terms }
import ./score { percent_full }

// The days of `count` firings, or none if the last would be after the year 9999.
pub fn firing_days(first: Date, days_apart: u16, count: Size) -> List<Date>? {
  claim if result is some(days) {
    days.size == count and every i, day in days { first.plus_days(i * days_apart) == day }
  }

  var days = List<Date>()
  for i in 0..count { days.push(try first.plus_days(i * days_apart)) }
  days
}

// `plans` is the new schedule, and then the old one if there is one.
pub fn timetable(terms: Terms, plans: [Schedule], days: [Date]) -> Text {
  require not plans.is_empty(), plans.all(plan => plan.loads.size <= days.size)

  var sections = List<Text>()
  for i, load in plans[0].loads { sections.push(firing_section(i + 1, days[i], load)) }
  if plans.size == 1 { sections.push(old_plan_left_out) }
  sections.push(totals(plans, days))

  is_held_back = terms.min_fill > 0 and plans[0].loads.size < terms.most_firings
  obstacle: Obstacle = if is_held_back { :load_too_small } else { :no_room }
  sections.push(leftovers(terms.kiln, terms.temperature, obstacle, plans.map(plan => plan.left)))
  sections.join("\n")
}

fn firing_section(number: Int, day: Date, load: Load) -> Text {
  var counts = Map<Pot, Int>()
  for pot in load.fired_pots() { counts.increment(pot) }

  var rows: List<List<Text>> = [["No.", "Pot", "Count"]]
  for pot, count in counts {
    rows.push(["{pot.number}", label(pot, fired_on: day), "{count}"])
  }

  temperature = printf.replace_control_chars(load.batch.temperature)
  "Firing {number} on {day}, at {temperature}: {percent_full(load)}% full.\n"
    + unicode.format_table(rows, [:right, :left, :right])
}

fn fired_late(plan: Schedule, days: [Date]) -> Int {
  var late = 0
  for i, load in plan.loads {
    late += load.fired_pots().count(pot => pot.days_late(days[i]) is not none)
  }

  late
}

fn totals(plans: [Schedule], days: [Date]) -> Text {
  rows: List<List<Text>> = [
    [""] + plan_names(plans.size),
    ["Firings"] + plans.map(plan => "{plan.loads.size}"),
    ["Pots fired"] + plans.map(plan => "{plan.loads.sum(load => load.fired_pots().size)}"),
    ["Pots fired late"] + plans.map(plan => "{fired_late(plan, days)}"),
    ["Pots waiting"] + plans.map(plan => "{plan.left.size}"),
    ["Promised pots waiting"] + plans.map(plan => "{plan.left.count(pot => pot.is_promised())}"),
  ]

  unicode.format_table(rows, [:left, :right, :right])
}
