// The player's nests, together with the target that they're compared with.
import ./packing { Dolls, Fit, Packing, is_legal }
import ./target { Target, nothing_beats_the_target }

pub type Game { pub readonly packing: Packing, pub readonly target: Target }
  claim identical(@packing.dolls, @target.packing.dolls)
  // A fit that the player makes counts as found, even if the search missed it.
  claim every fit in @packing.fits { @target.knows(fit.inner, fit.outer) }

// Any of the known fits that aren't real are left out, since some come from a saved game.
pub fn Game.new(dolls: Dolls, known: [Fit]) -> Game {
  claim identical(result.packing.dolls, dolls) and result.packing.fits.is_empty()

  // No real fit that was found is left out of the target.
  claim result.target.known == known.filter(fit => fit.is_real(dolls.value))

  Game {
    packing: Packing(dolls),
    target: Target(dolls, known.filter(fit => fit.is_real(dolls.value))),
  }
}

// Returns false if the rules don't allow it.
pub fn Game.put(edit self, fit: Fit) -> Bool {
  spec is_free = every made in old @packing.fits {
    made.inner != fit.inner and made.outer != fit.outer
  }

  spec is_find = result and not (old @target).knows(fit.inner, fit.outer)

  // A free doll who fits an empty hollow is never refused, and any other is.
  claim result == (is_free and fit.is_real(@packing.dolls.value))
  claim @packing.fits == if result { old @packing.fits + [fit] } else { old @packing.fits }
  claim every known in old @target.known { @target.knows(known.inner, known.outer) }

  // The target only changes for a pair that's new.
  claim if is_find { @target.known == old @target.known + [fit] }
  claim if not is_find { identical(@target, old @target) }
  claim identical(@packing.dolls, old @packing.dolls)

  if not @packing.put(fit) { return false }
  @target.learn(fit)
  true
}

// Counts a fit without making it. Returns false if it isn't real, or the pair was known already.
pub fn Game.find(edit self, fit: Fit) -> Bool {
  spec is_real = fit.is_real((old @packing).dolls.value)

  claim if is_real { @target.knows(fit.inner, fit.outer) }
  claim result == (is_real and not (old @target).knows(fit.inner, fit.outer))
  claim if result { @target.known == old @target.known + [fit] } else { identical(self, old self) }

  // Finding a fit changes no nest, and never raises the target.
  claim identical(@packing, old @packing)
  claim @target.nest_count() <= (old @target).nest_count()

  if @target.knows(fit.inner, fit.outer) or not fit.is_real(@packing.dolls.value) { return false }
  spec before = @target.packing
  @target.learn(fit)
  proof nothing_beats_the_target(@target, before)
  true
}

pub fn Game.take_out(edit self, doll: Int) {
  // Any doll can come out, and nobody else moves.
  claim @packing.fits == (old @packing.fits).filter(fit => fit.inner != doll)
  claim identical(@target, old @target)

  @packing.take_out(doll)
}

// Empties every doll and then makes these fits. What has been found stays found.
pub fn Game.repack(edit self, fits: [Fit]) {
  // Undo, "Unpack all" and "Pack them this way" give exactly the nests that were asked for.
  claim if is_legal(fits, @packing.dolls.value) { @packing.fits == fits }

  // Whatever it's given, no doll is left in another unless that was asked for.
  claim every made in @packing.fits { fits.has(made) }
  claim every known in old @target.known { @target.known.has(known) }
  claim every known in @target.known { (old @target.known).has(known) or fits.has(known) }
  claim identical(@packing.dolls, old @packing.dolls)

  @packing = Packing(@packing.dolls)
  for fit in fits { _ = @put(fit) }
}

// How many more nests the player has than the target.
pub fn Game.spare_nests(self) -> Int {
  // The page never calls a number the fewest while the player has fewer.
  claim result >= 0
  claim result == @packing.nest_count() - @target.nest_count()

  proof nothing_beats_the_target(@target, @packing)
  @packing.nest_count() - @target.nest_count()
}
