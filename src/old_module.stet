// The old Python module, legacy/kiln_loader.py. old_module.py answers the port by calling it.
import glue
import ./geometry { Circle }
import ./kiln { Kiln }
import ./load { Plan }
import ./pots { Pot }

// `posts` is where the posts stand on every shelf but the top one.
pub port OldModule {
  tallest_first(kiln: Kiln, posts: [Circle], pots: [Pot], temperature: Str) readonly -> Plan
    fails glue.LibraryError

  // Returns a sentence for each clearance that's too small.
  check_clearances(kiln: Kiln, posts: [Circle], pots: [Pot], plan: Plan) readonly -> List<Text>
    fails glue.LibraryError
}
