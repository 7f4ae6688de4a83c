// What's kept in the browser. Nothing in it is trusted, so each fit is tried again as it's loaded.
import json { Json }
import ./batch { Batch, BatchNumber, last_batch }
import ./game { Game }
import ./notebook { Notebook }
import ./packing { Fit, Pair, is_legal }
import ./search { find_fits }

pub type Count = Int where it >= 0

// A target is at least one nest, so this is never a real one.
const never_played = 0

// What's saved of one batch.
pub data Progress {
  // The nests.
  fits: List<Fit> = [],
  // The player's fits that the search missed.
  finds: List<Fit> = [],
  // The target when this was saved, which spares the order book from casting the batch.
  fewest: Int = never_played,
  best_sent: Int? = none,
  // This may not list every mark, so read them with `marks`.
  notebook: Notebook = Notebook {},
  // How often the batch has been started afresh.
  fresh_starts: Count = 0,
}

pub Progress is Json

// All of this save's marks. A save from before the notebook lists none, so its packed pairs and its
// finds are Fits without being listed. The finds outlast a fresh start but their marks don't, so
// they only count until then.
pub fn Progress.marks(self) -> Notebook {
  claim every pair: Pair { result.has_fit(pair) == reads_fits(self, pair) }
  claim result.dead_ends == @notebook.dead_ends

  var marks = copy @notebook

  // A find keeps its own pose, in case the one that's listed for its pair isn't real.
  if @fresh_starts == 0 {
    marks.fits += @finds.filter(fit => not @notebook.fits.has(fit))
  }

  marks.fits += @fits.filter(fit => not @notebook.has_fit(fit.pair()))
  marks
}

// What loading marks Fits, if the placements are real. This checks `marks`, so it shares no code
// with it.
pub spec fn reads_fits(progress: Progress, pair: Pair) -> Bool {
  (any fit in progress.notebook.fits { fit.pair() == pair })
    or (any fit in progress.fits { fit.pair() == pair })
    or (progress.fresh_starts == 0 and any fit in progress.finds { fit.pair() == pair })
}

pub fn Progress.note_game(edit self, game: Game) {
  @fits = game.packing.fits
  @fewest = game.target.nest_count()
  @notebook = game.notebook
}

// Keeps the lower of two tabs' targets.
pub fn Progress.note_fewest(edit self, fewest: Int) {
  if fewest == never_played or never_played < @fewest < fewest { return }
  @fewest = fewest
}

pub fn Progress.note_sent(edit self, nest_count: Int) {
  // Sending a batch again never loses a better score.
  claim @best_sent is some(best) and best <= nest_count and best <= (old @best_sent else nest_count)

  // The best is a score that was really sent.
  claim @best_sent == nest_count or @best_sent == old @best_sent
  claim identical(self, Progress { ..old self, best_sent: @best_sent })

  @best_sent = min(nest_count, @best_sent else nest_count)
}

pub data Ledger {
  // The batch that was last opened in any tab.
  current: BatchNumber = 1,
  batches: Map<Int, Progress> = Map(),
  // The keys of the journal's lines that this holds, with when it took each in.
  taken_in: Map<Text, Moment> = Map(),
  // The highest serial of any line that it has taken in.
  serial: Int = 0,
}

pub Ledger is Json {
  taken_in as "entries"
  serial as "turn"
}

pub fn Ledger.note_line(edit self, key: Str, serial: Int, now: Moment) {
  @taken_in[key] = now
  @serial = max(@serial, serial)
}

pub fn Ledger.progress(self, number: BatchNumber) -> Progress {
  claim if @batches.get(number) is some(saved) { result == saved }

  // A batch that was never played gets nothing of another's.
  claim if not @batches.has(number) {
    result == Progress {
      fits: [],
      finds: [],
      fewest: never_played,
      best_sent: none,
      notebook: Notebook {},
      fresh_starts: 0,
    }
  }

  @batches.get(number) else Progress {}
}

// The batches that have been sent, from this number on.
pub fn Ledger.sent_from(self, first: BatchNumber) -> List<BatchNumber> {
  claim every number in 1..=last_batch {
    result.has(number) == (number >= first and @batches.get(number)?.best_sent is not none)
  }

  claim every later in 0..result.size {
    every earlier in 0..later { result[earlier] < result[later] }
  }

  var sent = List<BatchNumber>()
  for number in first..=last_batch {
    if @batches.get(number) is some(saved) and saved.best_sent is not none { sent.push(number) }
  }

  sent
}

pub fn Ledger.resume(self, batch: Batch) -> Game {
  spec saved = @progress(batch.number)
  spec dolls = batch.dolls.value

  claim identical(result.packing.dolls, batch.dolls)

  // Nests that keep the rules come back exactly as they were saved.
  claim if is_legal(saved.fits, dolls) { result.packing.fits == saved.fits }
  claim every fit in result.packing.fits { saved.fits.has(fit) }

  // The target counts all that the search finds, and all that the player has found.
  claim every fit in find_fits(dolls) { result.target.known.has(fit) }
  claim every fit in saved.finds {
    if fit.is_real(dolls) { result.target.known.has(fit) }
  }

  // The true marks come back, the finds are Fits until the batch is started afresh, and nothing
  // else is marked but the packed pairs.
  claim every fit in saved.notebook.fits {
    if fit.is_real(dolls) { result.notebook.has_fit(fit.pair()) }
  }

  claim every fit in saved.finds {
    if fit.is_real(dolls) and saved.fresh_starts == 0 { result.notebook.has_fit(fit.pair()) }
  }

  claim every pair in saved.notebook.dead_ends {
    if 0 <= pair.outer < pair.inner < dolls.size {
      result.notebook.dead_ends.has(pair) or result.target.knows(pair.inner, pair.outer)
    }
  }

  claim every fit in result.notebook.fits {
    saved.fits.has(fit)
      or saved.notebook.fits.has(fit)
      or (saved.finds.has(fit) and saved.fresh_starts == 0)
  }

  claim every pair in result.notebook.dead_ends { saved.notebook.dead_ends.has(pair) }

  @progress(batch.number).game(batch, find_fits(batch.dolls.value))
}

// The search is slow, so the caller passes what it found.
fn Progress.game(self, batch: Batch, searched: [Fit]) -> Game {
  var game = Game(batch.dolls, searched + @finds)
  game.repack(@fits)

  // A nest that broke the rules has been dropped, and marks nothing.
  game.recall(Progress { ..self, fits: game.packing.fits }.marks())
  game
}

// Empties every doll of a batch, and wipes its marks.
pub fn Ledger.start_afresh(edit self, batch: Batch) {
  spec before = (old self).progress(batch.number)

  // It's loaded with every doll alone and every entry Untried, and other tabs can tell why.
  claim if @resume(batch) returns game { game.packing.fits.is_empty() }
  claim if @resume(batch) returns game {
    every pair: Pair { game.mark(pair) == :untried }
  }

  claim @progress(batch.number).fresh_starts == before.fresh_starts + 1

  // It loses no best score or star, and no pair that the target counted.
  claim @progress(batch.number).best_sent == before.best_sent
  claim @progress(batch.number).fewest == before.fewest
  claim if @resume(batch) returns game {
    every fit in (old self).resume(batch).target.known { game.target.known.has(fit) }
  }

  // No other batch changes.
  claim every number: Int {
    number == batch.number or @batches.get(number) == (old @batches).get(number)
  }

  claim @current == old @current

  // The target also counts a pair that was only saved as packed or marked, so that becomes a find.
  progress = @progress(batch.number)
  searched = find_fits(batch.dolls.value)
  finds = progress.game(batch, searched).target.known.filter(fit => not searched.has(fit))
  @batches[batch.number] = Progress {
    ..progress,
    fits: [],
    finds,
    notebook: Notebook {},
    fresh_starts: progress.fresh_starts + 1,
  }
}
