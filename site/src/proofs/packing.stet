part of packing

spec fn is_orderly(fits: [Fit]) -> Bool {
  has_no_rivals(fits) and every fit in fits { 0 <= fit.outer < fit.inner }
}

// A nest never forks, so none of its dolls has a number between those of a doll and her holder.
proof fn nobody_comes_between(fits: [Fit], fit: Fit, doll: Int) {
  require is_orderly(fits), fits.has(fit), fit.outer < doll < fit.inner
  claim outermost(fits, doll) != outermost(fits, fit.outer)
  decreases doll

  if fits.first_where(it => it.inner == doll) is some(around) {
    if around.outer > fit.outer { nobody_comes_between(fits, fit, around.outer) }
    if around.outer < fit.outer { nobody_comes_between(fits, around, fit.outer) }
  }
}

proof fn holds_the_next(fits: [Fit], nest: [Int], depth: Int) {
  require is_orderly(fits), is_ascending(nest), 1 <= depth < nest.size, nest[0] >= 0
  require outermost(fits, nest[depth - 1]) == outermost(fits, nest[depth])
  require every doll in 0..nest[depth] {
    nest.has(doll) == (outermost(fits, doll) == outermost(fits, nest[depth]))
  }

  claim holds(fits, nest[depth - 1], nest[depth])

  if fits.first_where(it => it.inner == nest[depth]) is some(fit) {
    if fit.outer < nest[depth - 1] { nobody_comes_between(fits, fit, nest[depth - 1]) }
  }
}
