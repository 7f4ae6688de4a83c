// The moves that a player can make in a batch, and which of them Undo takes back.
import extra/undo { History }
import ./game { Game }
import ./ledger { Progress }
import ./packing { Fit }

// The first three are made on the bench, and hold the fit that's being tried there.
pub type Move =
  | mark_fit(Fit)
  | mark_dead_end(Fit)
  | put(Fit)
  | take_out(doll: Int)
  | repack(List<Fit>)
  | undo
  | send_off

pub fn Move.tried(self) -> Fit? {
  match self {
    :mark_fit(fit) | :mark_dead_end(fit) | :put(fit) => fit
    else => none
  }
}

// A move that's `noted` has something to save, but left the nests and the target alone.
pub type Outcome = unchanged | noted | lowered_target | repacked

// `history` has the nests as they were before each step that can be undone.
pub data Play { game: Game, history: History<List<Fit>> = History.new() }

// It also brings the batch's saved progress up to date.
pub fn Play.make(edit self, move: Move, edit progress: Progress) -> Outcome {
  outcome: Outcome = match move {
    :mark_fit(fit) => @mark_fit(fit, edit progress)
    :mark_dead_end(fit) => if @game.mark_dead_end(fit.pair()) { :noted } else { :unchanged }
    :put(fit) => {
      // The bench has marked it, but the saved finds may have been lost since.
      _ = @mark_fit(fit, edit progress)
      @take_step(it => _ = it.move_in(fit))
    }
    :take_out(doll) => @take_step(it => it.take_out(doll))
    :repack(fits) => @take_step(it => it.repack(fits))
    :undo => @step_back()
    :send_off => {
      progress.note_sent(@game.packing.nest_count())
      :noted
    }
  }

  progress.note_game(@game)
  outcome
}

// A pair that nobody knew is a find too.
fn Play.mark_fit(edit self, fit: Fit, edit progress: Progress) -> Outcome {
  fewest = @game.target.nest_count()
  is_find = not @game.target.knows(fit.inner, fit.outer)
  if not @game.mark_fit(fit) { return :unchanged }
  if is_find { progress.finds.push(fit) }
  if @game.target.nest_count() < fewest { :lowered_target } else { :noted }
}

// It's one step for Undo, unless no doll moved.
fn Play.take_step(edit self, rearrange: fn(edit Game)) -> Outcome {
  before = copy @game.packing.fits
  rearrange(edit @game)
  if @game.packing.fits == before { return :unchanged }
  @history.record(before)
  :repacked
}

fn Play.step_back(edit self) -> Outcome {
  var fits = copy @game.packing.fits
  if not @history.undo(edit fits) { return :unchanged }
  @game.repack(fits)
  :repacked
}
