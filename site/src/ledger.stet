// What's kept in the browser. Nothing in it is trusted, so each fit is tried again as it's loaded.
import json { Json }
import ./batch { Batch, BatchNumber, last_batch }
import ./game { Game }
import ./notebook { Notebook }
import ./packing { Fit, Pair, is_legal }
import ./search { find_fits }

pub type Count = Int where it >= 0

// `finds` are the player's fits that the search missed, and `fewest` is the target when it was
// saved. `fresh_starts` is how often the batch has been started afresh.
pub data Progress {
  fits: List<Fit> = [],
  finds: List<Fit> = [],
  fewest: Int = 0,
  best_sent: Int? = none,
  notebook: Notebook = Notebook {},
  fresh_starts: Count = 0,
}

pub Progress is Json

// A save from before the notebook has no marks, but its finds are Fits. They outlast a fresh start,
// so after one only the notebook says what's marked.
pub fn Progress.marks(self) -> Notebook {
  if @fresh_starts > 0 { return @notebook }
  Notebook { ..@notebook, fits: @notebook.fits + @finds }
}

pub fn Progress.note_sent(edit self, nest_count: Int) {
  // Sending a batch again never loses a better score.
  claim @best_sent is some(best) and best <= nest_count and best <= (old @best_sent else nest_count)

  // The best is a score that was really sent.
  claim @best_sent == nest_count or @best_sent == old @best_sent
  claim identical(self, Progress { ..old self, best_sent: @best_sent })

  @best_sent = min(nest_count, @best_sent else nest_count)
}

// `entries` has the keys of the journal's entries that it holds, with when it took each in, and
// `turn` is the latest one's.
pub data Ledger {
  current: BatchNumber = 1,
  batches: Map<Int, Progress> = Map(),
  entries: Map<Text, Moment> = Map(),
  turn: Int = 0,
}

pub Ledger is Json

pub fn Ledger.progress(self, number: BatchNumber) -> Progress {
  claim if @batches.get(number) is some(saved) { result == saved }

  // A batch that was never played doesn't get another's nests, finds or score.
  claim if not @batches.has(number) {
    result.fits.is_empty() and result.finds.is_empty() and result.best_sent is none
  }

  claim if not @batches.has(number) { result.notebook == Notebook {} }

  @batches.get(number) else Progress {}
}

// The batches that have been sent, from this number on.
pub fn Ledger.sent_from(self, first: BatchNumber) -> List<BatchNumber> {
  claim every number in 1..=last_batch {
    result.has(number) == (number >= first and @batches.get(number)?.best_sent is not none)
  }

  claim every later in 0..result.size {
    every earlier in 0..later { result[earlier] < result[later] }
  }

  var sent = List<BatchNumber>()
  for number in first..=last_batch {
    if @batches.get(number) is some(saved) and saved.best_sent is not none { sent.push(number) }
  }

  sent
}

pub fn Ledger.resume(self, batch: Batch) -> Game {
  spec saved = @progress(batch.number)
  spec dolls = batch.dolls.value

  claim identical(result.packing.dolls, batch.dolls)

  // Nests that keep the rules come back exactly as they were saved.
  claim if is_legal(saved.fits, dolls) { result.packing.fits == saved.fits }
  claim every fit in result.packing.fits { saved.fits.has(fit) }

  // The target counts all that the search finds, and all that the player has found.
  claim every fit in find_fits(dolls) { result.target.known.has(fit) }
  claim every fit in saved.finds {
    if fit.is_real(dolls) { result.target.known.has(fit) }
  }

  // The true marks come back, the finds are Fits until the batch is started afresh, and nothing
  // else is marked but the packed pairs.
  claim every fit in saved.notebook.fits {
    if fit.is_real(dolls) { result.notebook.has_fit(fit.pair()) }
  }

  claim every fit in saved.finds {
    if fit.is_real(dolls) and saved.fresh_starts == 0 { result.notebook.has_fit(fit.pair()) }
  }

  claim every pair in saved.notebook.dead_ends {
    if 0 <= pair.outer < pair.inner < dolls.size {
      result.notebook.dead_ends.has(pair) or result.target.knows(pair.inner, pair.outer)
    }
  }

  claim every fit in result.notebook.fits {
    saved.fits.has(fit)
      or saved.notebook.fits.has(fit)
      or (saved.finds.has(fit) and saved.fresh_starts == 0)
  }

  claim every pair in result.notebook.dead_ends { saved.notebook.dead_ends.has(pair) }

  @progress(batch.number).game(batch, find_fits(batch.dolls.value))
}

// The search is slow, so the caller passes what it found.
fn Progress.game(self, batch: Batch, searched: [Fit]) -> Game {
  var game = Game(batch.dolls, searched + @finds)
  game.repack(@fits)
  game.recall(@marks())
  game
}

// Empties every doll of a batch, and wipes its marks.
pub fn Ledger.start_afresh(edit self, batch: Batch) {
  spec before = (old self).progress(batch.number)

  // It's loaded with every doll alone and every entry Untried, and other tabs can tell why.
  claim if @resume(batch) returns game { game.packing.fits.is_empty() }
  claim if @resume(batch) returns game {
    every pair: Pair { game.mark(pair) == :untried }
  }

  claim @progress(batch.number).fresh_starts == before.fresh_starts + 1

  // It loses no best score or star, and no pair that the target counted.
  claim @progress(batch.number).best_sent == before.best_sent
  claim @progress(batch.number).fewest == before.fewest
  claim if @resume(batch) returns game {
    every fit in (old self).resume(batch).target.known { game.target.known.has(fit) }
  }

  // No other batch changes.
  claim every number: Int {
    number == batch.number or @batches.get(number) == (old @batches).get(number)
  }

  claim @current == old @current

  // The target also counts a pair that was only saved as packed or marked, so that becomes a find.
  progress = @progress(batch.number)
  searched = find_fits(batch.dolls.value)
  finds = progress.game(batch, searched).target.known.filter(fit => not searched.has(fit))
  @batches[batch.number] = Progress {
    ..progress,
    fits: [],
    finds,
    notebook: Notebook {},
    fresh_starts: progress.fresh_starts + 1,
  }
}
