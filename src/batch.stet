// What a load is chosen from.
import ./kiln { Kiln }
import ./pots { Pot }

// `pots` is a whole list, so it may have some that are for other temperatures or don't fit.
pub data Batch { kiln: Kiln, pots: List<Pot>, temperature: Text }

// It has the batch's temperature, and would fit if the kiln were empty.
pub fn Batch.could_load(self, pot: Pot) -> Bool {
  pot.temperature == @temperature and @kiln.misfit(pot) is none
}
