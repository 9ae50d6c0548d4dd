// shelves KILN POTS [-t LABEL] [--min-fill PERCENT] [--rest FILE]
// shelves KILN POTS [-t LABEL] [--min-fill PERCENT] --from DATE [--every DAYS] [--firings N]
//
// Plans the next firing, or every firing, and compares that with the old module's plan.
import cli
import glue
import io
import system
import ./firing { Firing, Vetoed }
import ./kiln { Kiln }
import ./pot_list { PotList }
import ./pots { Pot, RealDate }
import ./report { report }
import ./rest { rest_list }
import ./schedule { Schedule, Terms }
import ./score { keeps_minimum }
import ./search
import ./timetable { firing_days, timetable }

type DaysApart = u16 where 1 <= it <= 365
type FiringCount = Int where 1 <= it <= 100
type Percent = Int where 1 <= it <= 100

// Chooses shelf heights and pot positions for a round kiln.
data Options {
  kiln: cli.File,              // the kiln, its shelves and its posts, as JSON
  pots: cli.File,              // the pots that are ready, as CSV
  temperature: Text?,          // fire at this one, and not whichever makes the best load
  min_fill: Percent?,          // don't fire a load that fills less of the kiln than this
  rest: cli.File?,             // write the waiting pots to this new file, as next time's list
  first_day: RealDate?,        // print a schedule of firings from this day, such as 2027-02-14
  days_apart: DaysApart?,      // the days between firings, 7 if not given
  most_firings: FiringCount?,  // the most firings, 20 if not given
}
  where days_apart is none or first_day is not none, "--every needs --from",
    most_firings is none or first_day is not none, "--firings needs --from",
    rest is none or first_day is none, "--rest can't be used with --from"

Options is cli.Cli {
  kiln as "KILN",
  pots as "POTS",
  temperature as "-t --temperature LABEL",
  min_fill as "--min-fill PERCENT",
  rest as "--rest FILE",
  first_day as "--from DATE",
  days_apart as "--every DAYS",
  most_firings as "--firings N"
}

table Phase | exit_code: u8 {
  planning  | 1
  reading   | 2
  writing   | 3
}

data Failure { phase: Phase, message: Text }

fn read_file<T: Owned, E: Shown>(file: cli.File, parse: fn(Str) -> T fails E) -> T {
  text = io.read_text(file.path()) catch e {
    fail Failure { phase: :reading, message: "{e.unquoted()}" }
  }

  parse(text) catch e { fail Failure { phase: :reading, message: "{file}: {e}" } }
}

// The temperature that --temperature names, which is refused unless some pot has it.
fn chosen_temperature(ready: [Pot], asked: Text?) -> Text? {
  key = pots.temperature_key(try asked)
  if not ready.any(pot => pot.temperature == key) {
    message = "no pot fires at {key}, and the list has: {pots.temperatures(ready).join(", ")}"
    fail Failure { phase: :reading, message }
  }

  key
}

fn planned<T: Owned>(plan: fn() -> T fails glue.LibraryError | Vetoed) -> T {
  plan() catch e {
    message = match e {
      glue.LibraryError(error) => "the old module failed: {error.message}"
      Vetoed(veto) => "the old module's check refused the plan: {veto.problems.join("; ")}"
    }

    fail Failure { phase: :planning, message }
  }
}

fn schedule_text(terms: Terms, ready: [Pot], first_day: RealDate, days_apart: DaysApart) -> Text {
  claim if succeeds { last timetable returned result }
  claim before timetable(shown_terms, plans, days) {
    shown_terms == terms
      and last Schedule.new_plan(terms, ready, search.default_steps) returned new_plan
      and last Schedule.old_plan(terms, ready) returned old_plan
      and plans == (if old_plan is some(valid) { [new_plan, valid] } else { [new_plan] })
      and last firing_days(first_day, days_apart, _) returned some(days)
  }

  var plans: List<Schedule> = [planned(() => Schedule.new_plan(terms, ready, search.default_steps))]
  if planned(() => Schedule.old_plan(terms, ready)) is some(old_plan) { plans.push(old_plan) }

  longest = plans.map(plan => plan.loads.size).max() else panic("there's a new plan")
  days = firing_days(first_day, days_apart, longest) else fail Failure {
    phase: :reading,
    message: "--from: the firings would go past the year 9999",
  }

  timetable(terms, plans, days)
}

fn output_lost(error: io.Error) -> Failure {
  Failure { phase: :writing, message: "the output is incomplete: {error}" }
}

fn rest_exists(file: Path) -> Failure {
  Failure { phase: :reading, message: "{file.display()}: it exists already, and is left alone" }
}

fn print(page: Str) {
  io.with_stdout(add => add(page)) catch e { fail output_lost(e) }
}

// The list is saved first, since a file can be taken back and a page can't.
fn save_and_print(file: Path, list: Str, page: Str) {
  io.save_new(file, list) catch e {
    if e.reason is :exists { fail rest_exists(file) }
    failure = Failure { phase: :writing, message: "{e.unquoted()}" }

    // A save can fail at its last sync, when the file is there already.
    is_there = (io.read_text(file) == list) catch _ { false }
    fail if is_there { withdraw(file, failure) } else { failure }
  }

  // Unlike `print`, this doesn't end the program at a closed pipe, which would leave the file.
  io.write_stdout(page) catch e { fail withdraw(file, output_lost(e)) }
}

// Removes the rest list of a run that has failed.
fn withdraw(file: Path, failure: Failure) -> Failure {
  io.remove(file) catch e {
    return Failure { ..failure, message: "{failure.message}, and couldn't remove {e.unquoted()}" }
  }

  failure
}

fn run(options: Options) {
  // The firing is planned for the two files. Unless the potter chose one temperature, it's the best
  // of all that the pots have.
  claim before Firing.best(kiln, ready, temperatures, _, min_fill) {
    if options.first_day is none {
      Kiln.parse returned kiln
        and last PotList.parse returned list
        and ready == list.pots
        and min_fill == (options.min_fill else 0)
        and if options.temperature is some(asked) {
          temperatures == [pots.temperature_key(asked)]
        } else {
          every pot in ready { temperatures.has(pot.temperature) }
        }
    }
  }

  // What's printed is the report of the firing that was chosen, whole, and nothing else.
  claim if succeeds and options.first_day is none {
    last Firing.best returned chosen
      and io.printed()
        == report(chosen, options.temperature.map(asked => pots.temperature_key(asked)))
  }

  // The load on the page, and so the one that the rest list is for, keeps the potter's minimum.
  claim before report(shown, _) {
    if options.min_fill is some(least) { keeps_minimum(shown.new_load, least) }
  }

  // A schedule is planned for the two files and the options, and is all that's printed.
  claim before schedule_text(terms, ready, first_day, days_apart) {
    Kiln.parse returned terms.kiln
      and last PotList.parse returned list
      and ready == list.pots
      and terms.temperature == options.temperature.map(asked => pots.temperature_key(asked))
      and terms.most_firings == (options.most_firings else 20)
      and terms.min_fill == (options.min_fill else 0)
      and options.first_day == first_day
      and days_apart == (options.days_apart else 7)
  }

  claim if succeeds and options.first_day is not none {
    last schedule_text returned text and io.printed() == text
  }

  // The only file that's written is a new one, with the pots that the chosen load leaves. It's
  // removed only by a run that fails, and never if the save found that the name was taken.
  claim never uses files except [files.read, io.save_new, io.remove]
  claim before io.save_new(_, saved, _) {
    last Firing.best returned chosen
      and last PotList.parse returned list
      and saved == rest_list(list, chosen.new_load.waiting_pots())
  }

  claim before io.remove(_, _) {
    io.save_new called and not io.save_new failed io.Error { reason: :exists, .. }
  }

  claim if succeeds {
    io.remove never called and (options.rest is none or io.save_new returned _)
  }

  kiln = read_file(options.kiln, text => Kiln.parse(text))
  list = read_file(options.pots, text => PotList.parse(text))
  ready = list.pots[..]
  if ready.is_empty() {
    fail Failure { phase: :reading, message: "{options.pots}: it lists no pots" }
  }

  temperature = chosen_temperature(ready, options.temperature)
  min_fill = options.min_fill else 0
  if options.first_day is some(first_day) {
    terms = Terms { kiln, temperature, most_firings: options.most_firings else 20, min_fill }
    return print(schedule_text(terms, ready, first_day, options.days_apart else 7))
  }

  // This spares the potter the wait. It's the save that makes sure, and reports any other trouble.
  if options.rest is some(file) and (io.exists(file.path()) catch _ { false }) {
    fail rest_exists(file.path())
  }

  temperatures = pots.temperatures_to_try(ready, temperature)
  firing = planned(() => Firing.best(kiln, ready, temperatures, search.default_steps, min_fill))
  page = report(firing, temperature)
  if options.rest is some(file) {
    save_and_print(file.path(), rest_list(list, firing.new_load.waiting_pots()), page)
  } else {
    print(page)
  }
}

fn main() -> u8 {
  options = cli.read<Options>("shelves") catch e { return cli.report(e) }
  run(options) catch failure {
    return io.report(failure.phase.exit_code, "shelves: {system.unquoted_line(failure.message)}")
  }

  0
}
