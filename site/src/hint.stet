// Suggests one move toward the target, keeping the player's own nests wherever it can.
import ./game { Game }
import ./matching { most_fits }
import ./packing { Fit }

pub type Hint = put(Fit) | take_out(Fit)

// There's none once the target has been met.
pub fn hint_for(game: Game) -> Hint? {
  // A hint is always a move that the rules allow.
  claim if result is some(:take_out(fit)) { game.packing.fits.has(fit) }
  claim if result is some(:put(fit)) {
    fit.is_real(game.packing.dolls.value)
      and every made in game.packing.fits { made.inner != fit.inner and made.outer != fit.outer }
  }

  made = game.packing.fits
  if way_to_finish(game, made) is some(rest) { return :put(try rest.first()) }

  culprit = made.last_where(fit => way_to_finish(game, made.filter(it => it != fit)) is not none)
  if culprit is some(fit) { return :take_out(fit) }

  // No single doll is to blame, so start on those that the target has elsewhere.
  planned = game.target.packing
  :take_out(try made.last_where(fit => planned.fit_inside(fit.outer)?.inner != fit.inner))
}

// The fits to add to these to meet the target, unless they've stranded somebody.
fn way_to_finish(game: Game, kept: [Fit]) -> List<Fit>? {
  rest = most_fits(game.target.known.filter(fit => not kept.any(it => it.rivals(fit))))
  if kept.size + rest.size == game.target.packing.fits.size { rest } else { none }
}
