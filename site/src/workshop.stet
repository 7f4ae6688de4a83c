// The batch that's being packed, and every change that's made to it.
import ./batch { Batch }
import ./game { Game }
import ./packing { Fit }
import ./search { find_fits }

pub var batch = Batch(1)
var play = Game(@batch.dolls, find_fits(@batch.dolls.value))

pub live packing = @play.packing
pub live target = @play.target
pub live is_at_target = @play.spare_nests() == 0

pub fn put(fit: Fit) -> Bool { @play.put(fit) }
