import ./samples { dumplings, upright }

test "a hint builds on the player's nests, even where the target's differ" {
  var game = Game(dumplings(4), [upright(2, 0), upright(2, 1), upright(3, 0), upright(3, 1)])
  outer = each(0, 1)
  expect game.put(upright(2, outer))
  expect hint_for(game) == Hint.put(upright(3, 1 - outer))
}

test "a hint blames the fit that strands a doll, and not the latest one" {
  var game = Game(dumplings(5), [upright(2, 0), upright(2, 1), upright(3, 0), upright(4, 3)])
  game.repack([upright(2, 0), upright(4, 3)])
  expect hint_for(game) == Hint.take_out(upright(2, 0))
}

test "when no single doll is to blame, a hint takes out one whom the target has elsewhere" {
  first_trap: List<Fit> = [upright(2, 0), upright(2, 1), upright(3, 0)]
  second_trap: List<Fit> = [upright(6, 4), upright(6, 5), upright(7, 4)]
  var game = Game(dumplings(9), first_trap + second_trap + [upright(8, 7)])
  game.repack([upright(2, 0), upright(6, 4), upright(8, 7)])
  expect game.spare_nests() == 2 and hint_for(game) == Hint.take_out(upright(6, 4))
}

type Number = Int where 0 <= it < 7

fn fits_of(pairs: [(Number, Number)]) -> List<Fit> {
  pairs.filter(((a, b)) => a != b).map(((a, b)) => upright(max(a, b), min(a, b)))
}

test "hints lead to the target from anywhere" (
  known: List<(Number, Number)>,
  made: List<(Number, Number)>,
) {
  var game = Game(dumplings(7), fits_of(known))
  game.repack(fits_of(made))

  // At worst, six dolls come out and six go in.
  for _ in 0..12 {
    hint = hint_for(game) else break
    match hint {
      :put(fit) => expect game.put(fit)
      :take_out(fit) => game.take_out(fit.inner)
    }
  }

  expect game.spare_nests() == 0 and hint_for(game) is none
}
