// The player's nests and notebook, together with the target that they're compared with.
import ./notebook { Mark, Notebook }
import ./packing { Dolls, Fit, Packing, Pair, is_legal }
import ./target { Target, nothing_beats_the_target }

pub type Game {
  pub readonly packing: Packing,
  pub readonly target: Target,
  pub readonly notebook: Notebook,
}
  claim identical(@packing.dolls, @target.packing.dolls)
  // A fit that the player makes counts as found, even if the search missed it.
  claim every fit in @packing.fits { @target.knows(fit.inner, fit.outer) }
  // Whoever is packed is marked Fits, and every Fits has a placement that the target counts.
  claim every fit in @packing.fits { @notebook.has_fit(fit.pair()) }
  claim every fit in @notebook.fits {
    fit.is_real(@packing.dolls.value) and @target.knows(fit.inner, fit.outer)
  }

// Any of the known fits that aren't real are left out, since some come from a saved game.
pub fn Game.new(dolls: Dolls, known: [Fit]) -> Game {
  claim identical(result.packing.dolls, dolls) and result.packing.fits.is_empty()

  // No real fit that was found is left out of the target.
  claim result.target.known == known.filter(fit => fit.is_real(dolls.value))

  // What the search knows marks nothing.
  claim result.notebook.fits.is_empty() and result.notebook.dead_ends.is_empty()

  Game {
    packing: Packing(dolls),
    target: Target(dolls, known.filter(fit => fit.is_real(dolls.value))),
    notebook: Notebook {},
  }
}

// Returns false if the rules don't allow it.
pub fn Game.put(edit self, fit: Fit) -> Bool {
  spec is_free = every made in old @packing.fits {
    made.inner != fit.inner and made.outer != fit.outer
  }

  spec is_find = result and not (old @target).knows(fit.inner, fit.outer)

  // A free doll who fits an empty hollow is never refused, and any other is.
  claim result == (is_free and fit.is_real(@packing.dolls.value))
  claim @packing.fits == if result { old @packing.fits + [fit] } else { old @packing.fits }
  claim every known in old @target.known { @target.knows(known.inner, known.outer) }

  // The target only changes for a pair that's new.
  claim if is_find { @target.known == old @target.known + [fit] }
  claim if not is_find { identical(@target, old @target) }
  claim identical(@packing.dolls, old @packing.dolls)

  // It marks this pair, if any, and takes no mark away.
  claim if result {
    @notebook.is_marked_with(old @notebook, fit)
  } else {
    @notebook == old @notebook
  }

  if not @packing.put(fit) { return false }
  @target.learn(fit)
  @notebook.add_fit(fit)
  true
}

// Counts a fit without making it. Returns false if it isn't real, or the pair was known already.
pub fn Game.find(edit self, fit: Fit) -> Bool {
  spec is_real = fit.is_real((old @packing).dolls.value)

  claim if is_real { @target.knows(fit.inner, fit.outer) }
  claim result == (is_real and not (old @target).knows(fit.inner, fit.outer))
  claim if result { @target.known == old @target.known + [fit] } else { identical(self, old self) }

  // Finding a fit changes no nest, and never raises the target.
  claim identical(@packing, old @packing) and identical(@notebook, old @notebook)
  claim @target.nest_count() <= (old @target).nest_count()

  if @target.knows(fit.inner, fit.outer) or not fit.is_real(@packing.dolls.value) { return false }
  spec before = @target.packing
  @target.learn(fit)
  proof nothing_beats_the_target(@target, before)
  true
}

pub fn Game.take_out(edit self, doll: Int) {
  // Any doll can come out, and nobody else moves.
  claim @packing.fits == (old @packing.fits).filter(fit => fit.inner != doll)
  claim identical(@target, old @target) and identical(@notebook, old @notebook)

  @packing.take_out(doll)
}

// Puts her in, wherever she is now and whoever is in the hollow. Returns false if she doesn't fit.
pub fn Game.move_in(edit self, fit: Fit) -> Bool {
  claim result == fit.is_real(@packing.dolls.value)
  claim if result { @packing.fits.has(fit) } else { identical(self, old self) }

  // She leaves her old hollow, and whoever was directly in this one comes out. Both keep all that
  // they hold, and nobody else moves.
  claim every made in old @packing.fits {
    if made.inner != fit.inner and made.outer != fit.outer { @packing.fits.has(made) }
  }

  claim every made in @packing.fits { made == fit or (old @packing.fits).has(made) }
  claim if result { @notebook.is_marked_with(old @notebook, fit) }
  claim every known in old @target.known { @target.knows(known.inner, known.outer) }

  if not fit.is_real(@packing.dolls.value) { return false }
  @take_out(fit.inner)
  if @packing.fit_inside(fit.outer)?.inner is some(tenant) { @take_out(tenant) }
  @put(fit)
}

// Empties every doll and then makes these fits. What has been found stays found.
pub fn Game.repack(edit self, fits: [Fit]) {
  // Undo, "Unpack all" and "Pack them this way" give exactly the nests that were asked for.
  claim if is_legal(fits, @packing.dolls.value) { @packing.fits == fits }

  // Whatever it's given, no doll is left in another unless that was asked for.
  claim every made in @packing.fits { fits.has(made) }
  claim every known in old @target.known { @target.known.has(known) }
  claim every known in @target.known { (old @target.known).has(known) or fits.has(known) }
  claim identical(@packing.dolls, old @packing.dolls)

  // The marks outlast it, and the only new ones are for these fits.
  claim every marked in old @notebook.fits { @notebook.fits.has(marked) }
  claim every marked in @notebook.fits { (old @notebook.fits).has(marked) or fits.has(marked) }
  claim @notebook.dead_ends == old @notebook.dead_ends

  @packing = Packing(@packing.dolls)
  for fit in fits { _ = @put(fit) }
}

// How many more nests the player has than the target.
pub fn Game.spare_nests(self) -> Int {
  // The page never calls a number the fewest while the player has fewer.
  claim result >= 0
  claim result == @packing.nest_count() - @target.nest_count()

  proof nothing_beats_the_target(@target, @packing)
  @packing.nest_count() - @target.nest_count()
}

// What the notebook shows for a pair.
pub fn Game.mark(self, pair: Pair) -> Mark {
  spec is_known = @target.knows(pair.inner, pair.outer)

  claim (result == :fits) == any fit in @notebook.fits { fit.pair() == pair }
  claim (result == :no_way) == (@notebook.dead_ends.has(pair) and not is_known)

  // It never misleads.
  claim if result == :fits {
    is_known
      and any fit in @notebook.fits { fit.pair() == pair and fit.is_real(@packing.dolls.value) }
  }

  claim every fit in @target.known + @packing.fits { fit.pair() != pair or result != :no_way }

  if @notebook.has_fit(pair) { return :fits }
  if @notebook.dead_ends.has(pair) and not @target.knows(pair.inner, pair.outer) { return :no_way }
  :untried
}

// The entries that aren't Untried, each of them once.
pub fn Game.marked_pairs(self) -> Set<Pair> {
  claim every pair: Pair { result.has(pair) == (@mark(pair) != :untried) }

  listed = @notebook.fits.map(fit => fit.pair()) + @notebook.dead_ends
  Set.of(listed.filter(pair => @mark(pair) != :untried))
}

// Marks a pair Fits, and counts it as found. Returns false if it isn't real, or was marked already.
pub fn Game.mark_fit(edit self, fit: Fit) -> Bool {
  claim result == (fit.is_real(@packing.dolls.value) and not (old @notebook).has_fit(fit.pair()))
  claim if result {
    @notebook.is_marked_with(old @notebook, fit)
  } else {
    identical(self, old self)
  }

  claim identical(@packing, old @packing)
  claim every known in old @target.known { @target.known.has(known) }
  claim @target.nest_count() <= (old @target).nest_count()

  if @notebook.has_fit(fit.pair()) or not fit.is_real(@packing.dolls.value) { return false }
  _ = @find(fit)
  @notebook.add_fit(fit)
  true
}

// Marks a pair No way found. Returns false if it's known to fit, was marked already, or has no
// entry.
pub fn Game.mark_dead_end(edit self, pair: Pair) -> Bool {
  spec is_open = 0 <= pair.outer < pair.inner < (old @packing).dolls.value.size
    and not (old @target).knows(pair.inner, pair.outer)

  claim if is_open { @mark(pair) == :no_way }
  claim result == (is_open and not (old @notebook.dead_ends).has(pair))
  claim @notebook.dead_ends == old @notebook.dead_ends + if result { [pair] } else { [] }
  claim @notebook.fits == old @notebook.fits
  claim identical(@packing, old @packing) and identical(@target, old @target)

  has_entry = 0 <= pair.outer < pair.inner < @packing.dolls.value.size
  if not has_entry or @target.knows(pair.inner, pair.outer) { return false }
  if @notebook.dead_ends.has(pair) { return false }
  @notebook.dead_ends.push(pair)
  true
}

// Replaces the marks with those of a save that are true. Progress.marks says which a save has.
pub fn Game.recall(edit self, saved: Notebook) {
  claim every fit in saved.fits {
    if fit.is_real(@packing.dolls.value) { @notebook.has_fit(fit.pair()) }
  }

  claim every pair in saved.dead_ends {
    if 0 <= pair.outer < pair.inner < @packing.dolls.value.size {
      @notebook.dead_ends.has(pair) or @target.knows(pair.inner, pair.outer)
    }
  }

  claim every fit in @notebook.fits { @packing.fits.has(fit) or saved.fits.has(fit) }
  claim every pair in @notebook.dead_ends { saved.dead_ends.has(pair) }
  claim identical(@packing, old @packing)
  claim every known in old @target.known { @target.known.has(known) }

  // A Game never has a doll packed without her mark, even for a moment.
  @notebook = Notebook { fits: @packing.fits }
  for fit in saved.fits { _ = @mark_fit(fit) }
  for pair in saved.dead_ends { _ = @mark_dead_end(pair) }
}

// The fewest nests that the pairs marked Fits would allow.
pub fn Game.notebook_target(self) -> Target {
  claim result.known == @notebook.fits and identical(result.packing.dolls, @packing.dolls)

  // It's never below the fewest found, and never above the player's own.
  claim @target.nest_count() <= result.nest_count() <= @packing.nest_count()

  allowed = Target(@packing.dolls, @notebook.fits)
  proof nothing_beats_the_target(@target, allowed.packing)
  proof nothing_beats_the_target(allowed, @packing)
  allowed
}
