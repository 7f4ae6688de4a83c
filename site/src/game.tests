import ./doll { Pose }
import ./samples { dumplings, upright }

test "a fit that the search missed lowers the target for good" {
  var game = Game(dumplings(3), [upright(1, 0)])
  expect game.target.nest_count() == 2 and game.spare_nests() == 1
  expect game.put(upright(2, 1))
  expect game.target.packing.nests() == [[0, 1, 2]] and game.spare_nests() == 1
  game.repack([])
  expect game.target.nest_count() == 1 and game.spare_nests() == 2
}

test "a fit that isn't real is never counted" {
  sideways = Fit { inner: 1, outer: 0, pose: Pose { angle: 90 } }
  var game = Game(dumplings(2), [sideways, upright(7, 0), upright(0, 1)])
  expect not game.put(sideways)
  expect game.target.known.is_empty() and game.target.nest_count() == 2
}

test "in the largest batch, each pair counts, goes in and comes out again" {
  dolls = dumplings(12)
  for inner in 1..12 {
    for outer in 0..inner {
      fit = upright(inner, outer)
      var game = Game(dolls, [fit])
      expect game.target.packing.fits == [fit]
      expect game.put(fit) and game.spare_nests() == 0
      game.take_out(inner)
      expect game.packing.fits.is_empty() and game.spare_nests() == 1
    }
  }
}

test "a find lowers the target and moves nobody, but only if it's new and real" {
  var game = Game(dumplings(3), [upright(1, 0)])
  expect not game.find(upright(1, 0)) and not game.find(upright(0, 2))
  expect game.find(upright(2, 1))
  expect game.target.nest_count() == 1 and game.packing.fits.is_empty()
}

test "a pair is marked by clearing or by being packed, and not by being known" {
  var game = Game(dumplings(4), [upright(1, 0), upright(2, 1), upright(3, 2)])
  expect game.mark(upright(1, 0).pair()) == :untried and game.notebook_target().nest_count() == 4
  expect game.mark_fit(upright(2, 0)) and not game.mark_fit(upright(2, 0))
  expect game.put(upright(1, 0))

  // Both want the same hollow.
  expect game.notebook_target().nest_count() == 3
  game.repack([upright(2, 1)])
  game.take_out(2)
  expect game.notebook.fits == [upright(2, 0), upright(1, 0), upright(2, 1)]
  expect game.notebook_target().nest_count() == 2 and game.target.nest_count() == 1
}

test "only a pair that isn't known to fit is a dead end, and only until she clears" {
  var game = Game(dumplings(3), [upright(1, 0)])
  for (inner, outer) in [(1, 0), (0, 1), (1, 1), (3, 0), (0, -1)] {
    expect not game.mark_dead_end(Pair { inner, outer })
  }

  pair = Pair { inner: 2, outer: 1 }
  expect game.mark_dead_end(pair) and game.mark(pair) == :no_way
  expect not game.mark_fit(Fit { inner: 2, outer: 1, pose: Pose { x: 5000 } })
  expect game.mark(pair) == :no_way
  expect game.mark_fit(upright(2, 1)) and not game.mark_dead_end(pair)
  expect game.mark(pair) == :fits and game.target.nest_count() == 1
}

test "moving a doll in brings out whoever was there, and both keep what they hold" {
  var game = Game(dumplings(6), [])
  game.repack([upright(2, 0), upright(5, 2), upright(3, 1), upright(4, 3)])
  expect not game.move_in(Fit { inner: 3, outer: 0, pose: Pose { x: 5000 } })
  expect game.packing.nests() == [[0, 2, 5], [1, 3, 4]]
  expect game.move_in(upright(3, 0))
  expect game.packing.nests() == [[0, 3, 4], [1], [2, 5]]
}
