// The player's nests, together with the target that they're compared with.
import ./packing { Dolls, Fit, Packing }
import ./target { Target, nothing_beats_the_target }

pub type Game { pub readonly packing: Packing, pub readonly target: Target }
  claim identical(@packing.dolls, @target.packing.dolls)
  // A fit that the player makes counts as found, even if the search missed it.
  claim every fit in @packing.fits { @target.knows(fit.inner, fit.outer) }

// Any of the known fits that aren't real are left out, since some come from a saved game.
pub fn Game.new(dolls: Dolls, known: [Fit]) -> Game {
  Game {
    packing: Packing(dolls),
    target: Target(dolls, known.filter(fit => fit.is_real(dolls.value))),
  }
}

// Returns false if the rules don't allow it.
pub fn Game.put(edit self, fit: Fit) -> Bool {
  claim @packing.fits == if result { old @packing.fits + [fit] } else { old @packing.fits }
  claim every known in old @target.known { @target.knows(known.inner, known.outer) }

  if not @packing.put(fit) { return false }
  if not @target.knows(fit.inner, fit.outer) {
    @target = Target(@packing.dolls, @target.known + [fit])
  }

  true
}

pub fn Game.take_out(edit self, doll: Int) { @packing.take_out(doll) }

// Empties every doll and then makes these fits. What has been found stays found.
pub fn Game.repack(edit self, fits: [Fit]) {
  @packing = Packing(@packing.dolls)
  for fit in fits { _ = @put(fit) }
}

// How many more nests the player has than the target.
pub fn Game.spare_nests(self) -> Int {
  // The page never calls a number the fewest while the player has fewer.
  claim result >= 0

  proof nothing_beats_the_target(@target, @packing)
  @packing.nest_count() - @target.nest_count()
}
