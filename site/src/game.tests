import ./doll { Pose }
import ./samples { dumplings, upright }

test "a fit that the search missed lowers the target for good" {
  var game = Game(dumplings(3), [upright(1, 0)])
  expect game.target.nest_count() == 2 and game.spare_nests() == 1
  expect game.put(upright(2, 1))
  expect game.target.packing.nests() == [[0, 1, 2]] and game.spare_nests() == 1
  game.repack([])
  expect game.target.nest_count() == 1 and game.spare_nests() == 2
}

test "a fit that isn't real is never counted" {
  sideways = Fit { inner: 1, outer: 0, pose: Pose { angle: 90 } }
  var game = Game(dumplings(2), [sideways, upright(7, 0), upright(0, 1)])
  expect not game.put(sideways)
  expect game.target.known.is_empty() and game.target.nest_count() == 2
}

test "in the largest batch, each pair counts, goes in and comes out again" {
  dolls = dumplings(12)
  for inner in 1..12 {
    for outer in 0..inner {
      fit = upright(inner, outer)
      var game = Game(dolls, [fit])
      expect game.target.packing.fits == [fit]
      expect game.put(fit) and game.spare_nests() == 0
      game.take_out(inner)
      expect game.packing.fits.is_empty() and game.spare_nests() == 1
    }
  }
}

test "a find lowers the target and moves nobody, but only if it's new and real" {
  var game = Game(dumplings(3), [upright(1, 0)])
  expect not game.find(upright(1, 0)) and not game.find(upright(0, 2))
  expect game.find(upright(2, 1))
  expect game.target.nest_count() == 1 and game.packing.fits.is_empty()
}
