import ./samples { dumplings, upright }

test "with no fits, every doll travels alone" {
  expect Target(dumplings(3), []).packing.nests() == [[0], [1], [2]]
  expect Target(dumplings(0), []).nest_count() == 0
}

test "the obvious pairing is given up when it would strand a doll" {
  target = Target(dumplings(4), [upright(2, 0), upright(2, 1), upright(3, 0)])
  expect target.packing.nests() == [[0, 3], [1, 2]]
}

// Tries both making and skipping each fit.
fn most_by_brute_force(fits: [Fit]) -> Int {
  first = fits.first() else return 0
  others = fits.filter(fit => fit.inner != first.inner and fit.outer != first.outer)
  max(1 + most_by_brute_force(others), most_by_brute_force(fits.filter(fit => fit != first)))
}

type Number = Int where 0 <= it < 8

test "the target is what trying everything gives" (pairs: List<(Number, Number)>) {
  known = pairs.filter(((a, b)) => a != b).map(((a, b)) => upright(max(a, b), min(a, b)))
  target = Target(dumplings(8), known)
  expect target.nest_count() == 8 - most_by_brute_force(known)
  expect target.packing.fits.all(fit => known.has(fit))
}
