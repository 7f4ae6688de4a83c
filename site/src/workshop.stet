// The batch that's being packed, and every change that's made to it.
import extra/undo { History }
import ./batch { Batch }
import ./game { Game }
import ./hand
import ./packing { Fit }
import ./search { find_fits }

pub var batch = Batch(1)
var play = Game(@batch.dolls, find_fits(@batch.dolls.value))
var history = History<List<Fit>>.new()

pub live packing = @play.packing
pub live target = @play.target
pub live is_at_target = @play.spare_nests() == 0
pub live can_undo = @history.can_undo()

pub fn put(fit: Fit) -> Bool {
  before = copy @packing.fits
  if not @play.put(fit) { return false }
  @history.record(before)
  finish_change()
  true
}

pub fn take_out(doll: Int) {
  @history.record(@packing.fits)
  @play.take_out(doll)
  finish_change()
}

pub fn repack(take fits: List<Fit>) {
  if fits == @packing.fits { return }
  @history.record(@packing.fits)
  @play.repack(fits)
  finish_change()
}

pub fn step_back() {
  var fits = copy @packing.fits
  if not @history.undo(edit fits) { return }
  @play.repack(fits)
  finish_change()
}

// Whatever the player was holding may now be inside another doll.
fn finish_change() { hand.let_go() }
