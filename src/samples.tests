// Kilns and pots for the other tests.
import ./geometry { Length }
import ./kiln { Kiln }
import ./pots { Pot }

pub const kiln_file: Str = embed "../examples/kiln.json"
pub const pots_file: Str = embed "../examples/pots.csv"

pub fn garage_kiln() -> Kiln {
  Kiln.parse(kiln_file) catch _ { panic("the example is valid") }
}

pub fn garage_pots() -> List<Pot> {
  pots.parse(pots_file) catch _ { panic("the example is valid") }
}

pub fn pot(diameter: Length, height: Length, is_promised: Bool = false) -> Pot {
  Pot { number: 1, name: "pot", diameter, height, temperature: "cone 6", is_promised }
}
