// What's kept in the browser. Nothing in it is trusted, so each fit is tried again as it's loaded.
import json { Json }
import ./batch { Batch, BatchNumber }
import ./game { Game }
import ./packing { Fit }
import ./search { find_fits }

// `finds` are the player's fits that the search missed, and `fewest` is the target when it was
// saved.
pub data Progress {
  fits: List<Fit> = [],
  finds: List<Fit> = [],
  fewest: Int = 0,
  best_sent: Int? = none,
}

pub Progress is Json

pub fn Progress.note_sent(edit self, nest_count: Int) {
  // Sending a batch again never loses a better score.
  claim @best_sent is some(best) and best <= nest_count and best <= (old @best_sent else nest_count)

  @best_sent = min(nest_count, @best_sent else nest_count)
}

pub data Ledger { current: BatchNumber = 1, batches: Map<Int, Progress> = Map() }
pub Ledger is Json

pub fn Ledger.progress(self, number: BatchNumber) -> Progress {
  @batches.get(number) else Progress {}
}

pub fn Ledger.resume(self, batch: Batch) -> Game {
  progress = @progress(batch.number)
  var game = Game(batch.dolls, find_fits(batch.dolls.value) + progress.finds)
  game.repack(progress.fits)
  game
}
