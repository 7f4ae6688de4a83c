// What one save did to a batch. It can be made again on progress that its tab never saw, and then
// keeps what other tabs have done there.
import json { Json }
import ./ledger { Count, Progress, reads_fits }
import ./notebook { Notebook }
import ./packing { Fit, Pair }

// `marks` and `finds` are only the new ones, and `wiped` has the marks that a fresh start took.
pub data Change {
  nests_before: List<Fit>,
  nests_after: List<Fit>,
  marks: Notebook,
  wiped: Notebook,
  finds: List<Fit>,
  fewest: Int,
  best_sent: Int?,
  fresh_starts: Count,
}

pub Change is Json

pub fn Change.between(before: Progress, after: Progress) -> Change {
  is_repacked = after.fits != before.fits
  Change {
    nests_before: if is_repacked { before.fits } else { [] },
    nests_after: if is_repacked { after.fits } else { [] },
    marks: after.marks().without(before.marks()),
    wiped: if after.fresh_starts > before.fresh_starts { before.marks() } else { Notebook {} },
    finds: after.finds.filter(fit => not before.finds.has(fit)),
    fewest: after.fewest,
    best_sent: after.best_sent,
    fresh_starts: after.fresh_starts,
  }
}

pub fn Change.made_on(self, saved: Progress) -> Progress {
  kept = saved.marks().without(@wiped)
  added = @marks.without(kept)
  notebook = Notebook { fits: kept.fits + added.fits, dead_ends: kept.dead_ends + added.dead_ends }
  var merged = Progress {
    fits: @nests_from(saved.fits, notebook),
    finds: saved.finds + @finds.filter(fit => not saved.finds.has(fit)),
    fewest: saved.fewest,
    best_sent: saved.best_sent,
    notebook,
    fresh_starts: max(saved.fresh_starts, @fresh_starts),
  }

  merged.note_fewest(@fewest)
  if @best_sent is some(best) { merged.note_sent(best) }
  merged
}

// Packing a pair marks it, so no nest may outlast its mark.
fn Change.nests_from(self, saved: [Fit], marks: Notebook) -> List<Fit> {
  ours = @nests_after.filter(fit => marks.has_fit(fit.pair()))

  // If nobody else has moved a doll, this is the very list that the change's own tab has. The same
  // nests in another order would look like another tab's move there, and clear its Undo.
  if saved == @nests_before { return ours }
  put_in = ours.filter(fit => not @nests_before.has(fit))
  theirs = saved.filter(fit => {
    marks.has_fit(fit.pair())
      and (@nests_after.has(fit) or not @nests_before.has(fit))
      and not put_in.any(made => made.rivals(fit))
  })

  theirs + put_in
}

// One tab turned `before` into `ours`, and hadn't heard that the save had become `theirs`.
pub proof fn neither_tab_loses(before: Progress, ours: Progress, theirs: Progress) {
  spec merged = Change.between(before, ours).made_on(theirs)
  spec is_wiping = ours.fresh_starts > before.fresh_starts

  // The better score stays, and so do both tabs' finds and fresh starts.
  claim if theirs.best_sent is some(sent) { merged.best_sent is some(best) and best <= sent }
  claim if ours.best_sent is some(sent) { merged.best_sent is some(best) and best <= sent }
  claim merged.best_sent == ours.best_sent or merged.best_sent == theirs.best_sent
  claim every fit in theirs.finds { merged.finds.has(fit) }
  claim every fit in ours.finds { before.finds.has(fit) or merged.finds.has(fit) }
  claim merged.fresh_starts >= theirs.fresh_starts and merged.fresh_starts >= ours.fresh_starts

  // It has our new marks, and all of theirs but those that we saw and wiped. It has no others, so
  // none that they wiped comes back.
  claim every pair: Pair {
    merged.notebook.has_fit(pair)
      == if reads_fits(before, pair) {
        reads_fits(theirs, pair) and not is_wiping
      } else {
        reads_fits(theirs, pair) or reads_fits(ours, pair)
      }
  }

  claim every pair: Pair {
    merged.notebook.dead_ends.has(pair)
      == if before.notebook.dead_ends.has(pair) {
        theirs.notebook.dead_ends.has(pair) and not is_wiping
      } else {
        theirs.notebook.dead_ends.has(pair) or ours.notebook.dead_ends.has(pair)
      }
  }

  // A nest that we made stays unless its mark was wiped. So does one of theirs, unless we took it
  // apart, or wanted the same doll or hollow.
  claim every fit in ours.fits {
    before.fits.has(fit) or not merged.notebook.has_fit(fit.pair()) or merged.fits.has(fit)
  }

  claim every fit in theirs.fits {
    merged.fits.has(fit)
      or not merged.notebook.has_fit(fit.pair())
      or (before.fits.has(fit) and not ours.fits.has(fit))
      or any made in ours.fits { made.rivals(fit) and not before.fits.has(made) }
  }

  // No doll whom either tab took out goes back in, and none is packed without her mark.
  claim every fit in merged.fits {
    if before.fits.has(fit) {
      theirs.fits.has(fit) and ours.fits.has(fit)
    } else {
      theirs.fits.has(fit) or ours.fits.has(fit)
    }
  }

  claim every fit in merged.fits { merged.notebook.has_fit(fit.pair()) }
}
