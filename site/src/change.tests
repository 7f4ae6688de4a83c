import json
import test_tabs { css, open_blank_tab }
import ./batch { Batch }
import ./doll { Pose }
import ./ledger { Ledger }
import ./samples { upright }

fn merged(before: Progress, ours: Progress, theirs: Progress) -> Progress {
  Change.between(before, ours).made_on(theirs)
}

test "whichever tab writes last, the better score and the lower target stay" {
  (ours, theirs) = (Progress { fewest: 3, best_sent: 5 }, Progress { fewest: 4, best_sent: 4 })
  expect merged(Progress {}, ours, theirs) == Progress { fewest: 3, best_sent: 4 }
  expect merged(Progress {}, theirs, ours) == Progress { fewest: 3, best_sent: 4 }
  expect merged(Progress {}, ours, Progress {}) == ours
}

test "listing the marks of a save from before the notebook doesn't bring them back" {
  before = Progress { fits: [upright(2, 0)], finds: [upright(2, 1)] }
  listed = Notebook { fits: before.fits + before.finds }
  sent = Progress { ..before, notebook: listed, best_sent: 2 }
  fresh = Progress { finds: before.finds, fresh_starts: 1 }
  expect merged(before, sent, fresh) == Progress { ..fresh, best_sent: 2 }
  expect merged(before, fresh, sent) == Progress { ..fresh, best_sent: 2 }
}

// The search finds 21 pairs in batch 7, and misses this one.
fn finding_yana_in_sonya(x: Int) -> Progress {
  Progress { finds: [Fit { inner: 6, outer: 1, pose: Pose { x, y: -140, angle: 358 } }] }
}

test "a pair that two tabs find in different poses counts once" with test_tabs {
  set_time_limit(120s)
  var ledger = Ledger { current: 7 }
  ledger.batches[7] = merged(Progress {}, finding_yana_in_sonya(-4), finding_yana_in_sonya(-5))
  expect ledger.resume(Batch(7)).target.known.size == 23
  tab = open_blank_tab()
  tab.store(:local, "odd-dolls", json.encode(ledger))
  tab.visit("/")
  tab.click("Show fewest")
  expect tab.has_text(css("dialog p"), "the 22 pairs")
}
