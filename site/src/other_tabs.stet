// What another tab's save does to this tab's nests, Undo and bench.
part of workshop

// A save that only adds marks, finds or a score leaves the nests, Undo and the bench alone. Any
// other brings its own nests, and clears Undo and the bench, since they may rely on what has gone.
fn follow_other_tab() {
  theirs = progress(@batch.number)
  is_fresh_start = theirs.fresh_starts > @last_seen.fresh_starts
  if not only_adds(theirs) {
    start_from_save()
    if is_fresh_start { announce_fresh_start() }
  } else if theirs.finds != @last_seen.finds {
    load_game()
  } else {
    // Loading would do, but it repeats the search, which is slow.
    @play.game.recall(theirs.marks())
  }
}

// A fresh start needn't change the nests or the finds, so it's told by its count.
fn only_adds(theirs: Progress) -> Bool {
  theirs.fits == @packing.fits
    and theirs.fresh_starts == @last_seen.fresh_starts
    and @last_seen.finds.all(find => theirs.finds.has(find))
}

// A tab that was frozen may have missed another's saves. Without this, a change would be made to
// old nests, and saved over the other's finds and scores.
pub fn catch_up() { @keeper.catch_up() }

// Catches up, and returns what's left of a move. One on the bench was chosen before the player
// could see what that brought.
fn catch_up_before(move: Move) -> Move? {
  (visit, shown, fresh_starts) = (copy hand.on_visit, copy @packing, @last_seen.fresh_starts)
  catch_up()
  tried = move.tried() else return move

  // It could bring back a mark that was wiped.
  if @last_seen.fresh_starts != fresh_starts { return none }

  // Closing her up would now move a doll whom the bench didn't name, so she only gets her mark.
  if @packing.in_the_way(tried) != shown.in_the_way(tried) {
    return if move is :put(_) { Move.mark_fit(tried) } else { move }
  }

  // She's still being turned, so she stays even though the other tab's save cleared the bench.
  if move is not :put(_) and visit is some(it) { hand.hold(:fitting(it)) }
  move
}
