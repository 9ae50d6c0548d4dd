// shelves KILN POTS [--temperature LABEL]
//
// Plans the next firing, and compares it with the old module's plan.
import cli
import glue
import io
import system
import ./firing { Firing, Vetoed }
import ./kiln { Kiln }
import ./pots { Pot }
import ./report { report }
import ./search

// Chooses shelf heights and pot positions for a round kiln.
data Options {
  kiln: cli.File,      // the kiln, its shelves and its posts, as JSON
  pots: cli.File,      // the pots that are ready, as CSV
  temperature: Text?,  // fire at this one, and not whichever makes the best load
}

Options is cli.Cli {
  kiln as "KILN", pots as "POTS", temperature as "-t --temperature LABEL"
}

table Stage | exit_code: u8 {
  planning  | 1
  reading   | 2
  writing   | 3
}

data Failure { stage: Stage, message: Text }

fn read_file<T: Owned, E: Shown>(file: cli.File, parse: fn(Str) -> T fails E) -> T {
  text = io.read_text(file.path()) catch e {
    fail Failure { stage: :reading, message: "{e.unquoted()}" }
  }

  parse(text) catch e { fail Failure { stage: :reading, message: "{file}: {e}" } }
}

fn temperatures_to_try(ready: [Pot], asked: Text?) -> List<Text> {
  listed = pots.temperatures(ready)
  key = pots.temperature_key(asked else return listed)
  if not listed.has(key) {
    message = "no pot fires at {key}, and the list has: {listed.join(", ")}"
    fail Failure { stage: :reading, message }
  }

  [key]
}

fn plan(kiln: Kiln, ready: [Pot], temperatures: [Text]) -> Firing {
  Firing.best(kiln, ready, temperatures, search.default_steps) catch e {
    message = match e {
      glue.LibraryError(error) => "the old module failed: {error.message}"
      Vetoed(veto) => "the old module's check refused the plan: {veto.problems.join("; ")}"
    }

    fail Failure { stage: :planning, message }
  }
}

fn run(options: Options) {
  // The firing is planned for the two files. Unless the potter chose one temperature, it's the best
  // of all that the pots have.
  claim before Firing.best(kiln, ready, temperatures, _) {
    Kiln.parse returned kiln
      and pots.parse returned ready
      and if options.temperature is some(asked) {
        temperatures == [pots.temperature_key(asked)]
      } else {
        every pot in ready { temperatures.has(pot.temperature) }
      }
  }

  // What's printed is the report of the firing that was chosen, whole, and nothing else.
  claim if succeeds {
    last Firing.best returned chosen and io.printed() == report(chosen)
  }

  kiln = read_file(options.kiln, text => Kiln.parse(text))
  ready = read_file(options.pots, text => pots.parse(text))
  if ready.is_empty() {
    fail Failure { stage: :reading, message: "{options.pots}: it lists no pots" }
  }

  firing = plan(kiln, ready, temperatures_to_try(ready, options.temperature))
  io.with_stdout(add => add(report(firing))) catch e {
    fail Failure { stage: :writing, message: "the output is incomplete: {e}" }
  }
}

fn main() -> u8 {
  options = cli.read<Options>("shelves") catch e { return cli.report(e) }
  run(options) catch failure {
    return io.report(failure.stage.exit_code, "shelves: {system.unquoted_line(failure.message)}")
  }

  0
}
