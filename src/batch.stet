// What a load is chosen from.
import ./kiln { Kiln }
import ./pots { Pot }

// `pots` is a whole list, so it may have some that are for other temperatures or don't fit. It's
// shared, since every load has its batch, and planning makes many loads.
pub data Batch { kiln: Kiln, pots: Frozen<List<Pot>>, temperature: Text }

pub fn Batch.new(kiln: Kiln, take pots: List<Pot>, temperature: Str) -> Batch {
  claim result.kiln == kiln and result.pots.value == old pots and result.temperature == temperature

  Batch { kiln, pots: Frozen.of(pots), temperature }
}

// The same kiln and temperature, for other pots.
pub fn Batch.with_pots(self, take pots: List<Pot>) -> Batch {
  Batch { ..self, pots: Frozen.of(pots) }
}

// It has the batch's temperature, and would fit if the kiln were empty.
pub fn Batch.could_load(self, pot: Pot) -> Bool {
  pot.temperature == @temperature and @kiln.misfit(pot) is none
}
