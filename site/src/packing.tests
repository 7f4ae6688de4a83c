import ./samples { dumplings, upright }

test "a batch starts with a nest for each doll" {
  expect Packing(dumplings(3)).nests() == [[0], [1], [2]]
  expect Packing(dumplings(0)).nests().is_empty()
}

test "a doll brings her contents in, and takes them out again" {
  var packing = Packing.of(dumplings(5), [upright(4, 2), upright(2, 0), upright(3, 1)])
  expect packing.nests() == [[0, 2, 4], [1, 3]] and packing.nest_count() == 2
  packing.take_out(2)
  expect packing.nests() == [[0], [1, 3], [2, 4]] and packing.nest_count() == 3
}

test "a fit that breaks a rule is refused" {
  var packing = Packing.of(dumplings(4), [upright(2, 1)])
  expect not packing.put(upright(3, 1))  // The hollow is taken.
  expect not packing.put(upright(2, 0))  // She's in another doll.
  expect not packing.put(upright(0, 3))
  expect not packing.put(upright(3, 3))
  expect not packing.put(upright(4, 0))
  expect not packing.put(upright(3, -1))
  expect not packing.put(Fit { inner: 1, outer: 0, pose: Pose { angle: 90 } })
  expect packing.fits == [upright(2, 1)]
}

type Number = Int where 0 <= it < 6
type Move = put(Number, Number) | take_out(Number)

test "each doll in a nest directly holds the next" (moves: List<Move>) {
  var packing = Packing(dumplings(6))
  for move in moves {
    match move {
      :put(inner, outer) => _ = packing.put(upright(inner, outer))
      :take_out(doll) => packing.take_out(doll)
    }
  }

  expect packing.nests().flat_map(nest => nest).sorted() == [0, 1, 2, 3, 4, 5]
  for nest in packing.nests() {
    for depth, doll in nest {
      expect packing.fit_inside(doll)?.inner == nest.get(depth + 1)
    }
  }
}
