// Starting a batch afresh.
import ./batch { Batch }
import ./doll { Pose }
import ./ledger { Ledger, Progress }
import ./notebook { Notebook }
import ./packing { Fit, Pair }

// The search finds 21 pairs in batch 7, and misses this one.
const yana_in_sonya = Fit { inner: 6, outer: 1, pose: Pose { x: -4, y: -140, angle: 358 } }

test "however a find was saved, a fresh start wipes its mark and keeps it in the target" {
  set_time_limit(120s)
  batch = Batch(7)
  saved = each(
    Progress { finds: [yana_in_sonya] },
    Progress { fits: [yana_in_sonya] },
    Progress {
      notebook: Notebook { fits: [yana_in_sonya], dead_ends: [Pair { inner: 1, outer: 0 }] },
    },
  )

  var ledger = Ledger {}
  ledger.batches[7] = Progress { ..saved, fewest: 3, best_sent: 4 }
  expect ledger.resume(batch).mark(yana_in_sonya.pair()) == :fits
  ledger.start_afresh(batch)
  expect ledger.progress(7)
    == Progress { finds: [yana_in_sonya], fewest: 3, best_sent: 4, fresh_starts: 1 }

  game = ledger.resume(batch)
  expect game.notebook == Notebook {} and game.packing.nest_count() == 9
  expect game.target.known.size == 22
}
