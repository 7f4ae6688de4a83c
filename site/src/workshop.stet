// The batch that's open in this tab. Every change to it is made here, and saved at once.
import ./batch { Batch, BatchNumber }
import ./game { Game }
import ./hand
import ./hint { Hint, hint_for }
import ./ledger { Progress }
import ./moves { Move, Outcome, Play }
import ./notebook { Mark }
import ./packing { Pair }
import ./saves

part other_tabs

live keeper = saves.keeper(on.outside_change: follow_other_tab(), on.lost_opening: open(value))

pub var batch = Batch(@keeper.ledger.current)
var play = Play { game: @keeper.ledger.resume(@batch) }

// The batch's save as this tab last read or wrote it. It's only for telling what another changed.
var last_seen = progress(@batch.number)

pub live packing = @play.game.packing
pub live target = @play.game.target
pub live is_at_target = @play.game.spare_nests() == 0
pub live can_undo = @play.history.can_undo()
pub live is_save_lost = @keeper.is_lost

task catch_up_on_opening { catch_up() }

pub fn current_game() -> Game { @play.game }

pub fn next_hint() -> Hint? { hint_for(@play.game) }

pub fn mark(pair: Pair) -> Mark { @play.game.mark(pair) }

// How many of the notebook's entries aren't Untried.
pub fn mark_count() -> Int { @play.game.marked_pairs().size }

pub fn nests_allowed() -> Int { @play.game.notebook_target().nest_count() }

pub fn progress(number: BatchNumber) -> Progress { @keeper.ledger.progress(number) }

pub fn sent_from(first: BatchNumber) -> List<BatchNumber> { @keeper.ledger.sent_from(first) }

pub fn open(number: BatchNumber) {
  @keeper.save_opening(number)
  if number == @batch.number { return }
  @batch = Batch(number)
  start_from_save()
}

pub fn make(wanted: Move) -> ignorable Outcome {
  move = catch_up_before(wanted) else return :unchanged
  number = @batch.number
  var updated = progress(number)
  outcome = @play.make(move, edit updated)
  if outcome == :unchanged { return outcome }

  // Whatever the player was holding may now be inside another doll.
  if outcome == :repacked { hand.let_go() }
  @keeper.save_batch(number, it => it.batches[number] = copy updated)
  @last_seen = updated
  outcome
}

// Returns false if the number of marks is no longer the one that the player agreed to lose.
pub fn start_afresh(agreed_count: Int) -> Bool {
  catch_up()
  if mark_count() != agreed_count { return false }
  wiped = copy @batch
  @keeper.save_batch(wiped.number, it => it.start_afresh(wiped))
  start_from_save()
  announce_fresh_start()
  true
}

fn announce_fresh_start() { hand.say("Batch {@batch.number} has been started afresh.") }

fn load_game() {
  @play.game = @keeper.ledger.resume(@batch)
  @last_seen = progress(@batch.number)
}

fn start_from_save() {
  load_game()
  @play.history.clear()
  hand.let_go()
}
