// What one save did to a batch. It can be made again on progress that its tab never saw, and then
// keeps what other tabs have done there.
import json { Json }
import ./ledger { Count, Progress }
import ./notebook { Notebook }
import ./packing { Fit, Pair }

// `marks` and `finds` are only the new ones, and `wiped` has the marks that a fresh start took.
pub data Change {
  nests_before: List<Fit>,
  nests_after: List<Fit>,
  marks: Notebook,
  wiped: Notebook,
  finds: List<Fit>,
  fewest: Int,
  best_sent: Int?,
  fresh_starts: Count,
}

pub Change is Json

pub fn Change.between(before: Progress, after: Progress) -> Change {
  is_repacked = after.fits != before.fits
  Change {
    nests_before: if is_repacked { before.fits } else { [] },
    nests_after: if is_repacked { after.fits } else { [] },
    marks: all_marks(after).without(all_marks(before)),
    wiped: if after.fresh_starts > before.fresh_starts { all_marks(before) } else { Notebook {} },
    finds: after.finds.filter(fit => not before.finds.has(fit)),
    fewest: after.fewest,
    best_sent: after.best_sent,
    fresh_starts: after.fresh_starts,
  }
}

pub fn Change.made_on(self, saved: Progress) -> Progress {
  kept = all_marks(saved).without(@wiped)
  added = @marks.without(kept)
  notebook = Notebook { fits: kept.fits + added.fits, dead_ends: kept.dead_ends + added.dead_ends }
  var merged = Progress {
    fits: @nests_from(saved.fits, notebook),
    finds: saved.finds + @finds.filter(fit => not saved.finds.has(fit)),
    // It's 0 in a batch that has never been played.
    fewest: if @fewest == 0 or 0 < saved.fewest < @fewest { saved.fewest } else { @fewest },
    best_sent: saved.best_sent,
    notebook,
    fresh_starts: max(saved.fresh_starts, @fresh_starts),
  }

  if @best_sent is some(best) { merged.note_sent(best) }
  merged
}

// Packing a pair marks it, so no nest may outlast its mark.
fn Change.nests_from(self, saved: [Fit], marks: Notebook) -> List<Fit> {
  ours = @nests_after.filter(fit => marks.has_fit(fit.pair()))

  // A tab takes nests in another order for other nests, and clears its Undo.
  if saved == @nests_before { return ours }
  put_in = ours.filter(fit => not @nests_before.has(fit))
  theirs = saved.filter(fit => {
    marks.has_fit(fit.pair())
      and (@nests_after.has(fit) or not @nests_before.has(fit))
      and not put_in.any(made => made.rivals(fit))
  })

  theirs + put_in
}

// An old save's notebook may not list its finds or its packed pairs.
fn all_marks(progress: Progress) -> Notebook {
  claim every pair: Pair { result.has_fit(pair) == reads_fits(progress, pair) }
  claim result.dead_ends == progress.notebook.dead_ends

  listed = progress.notebook
  implied = (progress.marks().fits + progress.fits).filter(fit => not listed.has_fit(fit.pair()))
  Notebook { ..listed, fits: listed.fits + implied }
}

// What loading marks Fits, if the placements are real.
spec fn reads_fits(progress: Progress, pair: Pair) -> Bool {
  (any fit in progress.notebook.fits { fit.pair() == pair })
    or (any fit in progress.fits { fit.pair() == pair })
    or (progress.fresh_starts == 0 and any fit in progress.finds { fit.pair() == pair })
}
