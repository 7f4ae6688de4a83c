// The batch that's being packed, and every change that's made to it.
import extra/undo { History }
import ./batch { Batch, BatchNumber }
import ./game { Game }
import ./hand
import ./hint { Hint, hint_for }
import ./ledger { Progress }
import ./notebook { Mark }
import ./packing { Fit, Pair }
import ./saves

pub var batch = Batch(saves.ledger.current)
var play = saves.ledger.resume(@batch)
var history = History<List<Fit>>.new()

// The fits that the target has from the player, and not from the search.
var finds = saves.ledger.progress(@batch.number).finds

// Another tab's fresh start needn't change the nests or the finds, so it's told by this.
var fresh_starts = saves.ledger.progress(@batch.number).fresh_starts

pub live packing = @play.packing
pub live target = @play.target
pub live is_at_target = @play.spare_nests() == 0
pub live can_undo = @history.can_undo()

pub fn next_hint() -> Hint? { hint_for(@play) }

pub fn mark(pair: Pair) -> Mark { @play.mark(pair) }

// How many of the notebook's entries aren't Untried.
pub fn mark_count() -> Int { @play.marked_pairs().size }

pub fn nests_allowed() -> Int { @play.notebook_target().nest_count() }

pub fn progress(number: BatchNumber) -> Progress { saves.ledger.progress(number) }

pub fn sent_from(first: BatchNumber) -> List<BatchNumber> { saves.ledger.sent_from(first) }

pub fn open(number: BatchNumber) {
  saves.save_opening(number)
  if number == @batch.number { return }
  @batch = Batch(number)
  resume()
}

fn load() {
  @play = saves.ledger.resume(@batch)
  @finds = progress(@batch.number).finds
  @fresh_starts = progress(@batch.number).fresh_starts
}

fn resume() {
  load()
  @history.clear()
  hand.let_go()
}

fn announce_fresh_start() { hand.say("Batch {@batch.number} has been started afresh.") }

// A new find or mark leaves Undo and the bench alone. A lost find can't, since either may rely on
// it.
pub fn follow_other_tab() {
  theirs = progress(@batch.number)
  if theirs.fresh_starts != @fresh_starts {
    is_fresh = theirs.fresh_starts > @fresh_starts
    resume()
    if is_fresh { announce_fresh_start() }
  } else if theirs.fits != @packing.fits or not @finds.all(find => theirs.finds.has(find)) {
    resume()
  } else if theirs.finds != @finds {
    load()
  } else {
    @play.recall(theirs.marks())
  }
}

// A tab that was frozen may have missed another's saves. So every change begins with this, or it
// would be made to old nests, and saved over the other's finds and scores.
pub fn catch_up() { saves.catch_up() }

// Catches up, and returns true if that started the batch afresh. Whatever was on the bench must
// then be dropped, or it could bring back a mark that was wiped.
pub fn missed_fresh_start() -> Bool {
  seen = copy @fresh_starts
  catch_up()
  @fresh_starts != seen
}

// Marks a pair Fits, saves it as a find if it's new, and returns true if that lowered the target.
pub fn count_fit(fit: Fit) -> Bool {
  catch_up()
  fewest = @target.nest_count()
  is_find = not @target.knows(fit.inner, fit.outer)
  if not @play.mark_fit(fit) { return false }
  if is_find { @finds.push(fit) }
  save(progress_now())
  @target.nest_count() < fewest
}

// Marks a pair No way found, unless it's known to fit.
pub fn rule_out(pair: Pair) {
  catch_up()
  if @play.mark_dead_end(pair) { save(progress_now()) }
}

// Returns false if she doesn't fit, if it would undo a fit that the player hasn't been shown, or if
// the batch has been started afresh meanwhile.
pub fn put(fit: Fit) -> Bool {
  shown = @packing.in_the_way(fit)
  if missed_fresh_start() { return false }

  // The bench has counted it, but the saved finds may have been lost since.
  _ = count_fit(fit)
  before = copy @packing.fits
  if @packing.in_the_way(fit) != shown or not @play.move_in(fit) { return false }
  @history.record(before)
  finish_change()
  true
}

pub fn take_out(doll: Int) {
  catch_up()
  if not @packing.fits.any(fit => fit.inner == doll) { return }
  @history.record(@packing.fits)
  @play.take_out(doll)
  finish_change()
}

pub fn repack(take fits: List<Fit>) {
  catch_up()
  if fits == @packing.fits { return }
  @history.record(@packing.fits)
  @play.repack(fits)
  finish_change()
}

pub fn step_back() {
  catch_up()
  var fits = copy @packing.fits
  if not @history.undo(edit fits) { return }
  @play.repack(fits)
  finish_change()
}

fn finish_change() {
  // Whatever the player was holding may now be inside another doll.
  hand.let_go()
  save(progress_now())
}

// Returns false if the number of marks is no longer the one that the player agreed to lose.
pub fn start_afresh(agreed_count: Int) -> Bool {
  catch_up()
  if mark_count() != agreed_count { return false }
  wiped = copy @batch
  saves.save_batch(wiped.number, it => it.start_afresh(wiped))
  resume()
  announce_fresh_start()
  true
}

// Returns the game as it was sent.
pub fn send_off() -> Game {
  catch_up()
  var updated = progress_now()
  updated.note_sent(@packing.nest_count())
  save(updated)
  @play
}

fn progress_now() -> Progress {
  Progress {
    ..progress(@batch.number),
    fits: @packing.fits,
    finds: @finds,
    fewest: @target.nest_count(),
    notebook: @play.notebook,
  }
}

fn save(take updated: Progress) {
  number = @batch.number
  saves.save_batch(number, it => it.batches[number] = copy updated)
}
