import ./doll { Pose }
import ./samples { rosa_in_olga, yana_in_sonya }
import ./stored { ledger_of }

// In batch 2, Katya (3) fits in Hana (0), and Juno (2) in Hana and Ines (1). Nothing else fits.
test "a save's marks are believed only where they're true" {
  batch = Batch(2)
  known = Ledger {}.resume(batch).target.known
  expect known.map(fit => (fit.inner, fit.outer)) == [(2, 0), (3, 0), (2, 1)]

  var pairs = List<Pair>()
  for inner in -1..=4 {
    for outer in -1..=4 { pairs.push(Pair { inner, outer }) }
  }

  far_off = pairs.map(pair => Fit { inner: pair.inner, outer: pair.outer, pose: Pose { x: 9000 } })
  notebook = Notebook { fits: far_off + [known[2], known[2]], dead_ends: pairs + pairs }
  game = ledger_of(2, Progress { fits: [known[0]], notebook }).resume(batch)
  marked = pairs.filter(pair => game.mark(pair) != :untried)
  expect marked.map(pair => (pair.inner, pair.outer, game.mark(pair)))
    == [(1, 0, :no_way), (2, 0, :fits), (2, 1, :fits), (3, 1, :no_way), (3, 2, :no_way)]
  expect game.notebook.fits.size == 2 and game.notebook_target().nest_count() == 3
}

test "a saved Fits that the search misses is counted by the target, even if it isn't a saved find" {
  set_time_limit(120s)
  notebook = Notebook { fits: [rosa_in_olga], dead_ends: [rosa_in_olga.pair()] }
  game = ledger_of(817, Progress { notebook }).resume(Batch(817))
  expect game.mark(rosa_in_olga.pair()) == :fits and game.target.nest_count() == 3
}

test "however a find was saved, a fresh start wipes its mark and keeps it in the target" {
  set_time_limit(120s)
  batch = Batch(7)
  saved = each(
    Progress { finds: [yana_in_sonya] },
    Progress { fits: [yana_in_sonya] },
    Progress {
      notebook: Notebook { fits: [yana_in_sonya], dead_ends: [Pair { inner: 1, outer: 0 }] },
    },
  )

  var ledger = ledger_of(7, Progress { ..saved, fewest: 3, best_sent: 4 })
  expect ledger.resume(batch).mark(yana_in_sonya.pair()) == :fits
  ledger.start_afresh(batch)
  expect ledger.progress(7)
    == Progress { finds: [yana_in_sonya], fewest: 3, best_sent: 4, fresh_starts: 1 }

  game = ledger.resume(batch)
  expect game.notebook == Notebook {} and game.packing.nest_count() == 9
  expect game.target.known.size == 22
}

test "a saved nest that's dropped for wanting another's hollow marks nothing" {
  batch = Batch(2)
  [juno_in_hana, katya_in_hana, ..] = Ledger {}.resume(batch).target.known else panic("they fit")
  game = ledger_of(2, Progress { fits: [juno_in_hana, katya_in_hana] }).resume(batch)
  expect game.packing.fits == [juno_in_hana] and game.notebook.fits == [juno_in_hana]
}
