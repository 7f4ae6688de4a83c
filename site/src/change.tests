import json
import test_tabs { css }
import ./batch { Batch }
import ./doll { Pose }
import ./samples { upright, yana_in_sonya }
import ./stored { ledger_of, open_on_save }

fn merged(before: Progress, ours: Progress, theirs: Progress) -> Progress {
  Change.between(before, ours).made_on(theirs)
}

test "whichever tab writes last, the better score and the lower target stay" {
  (ours, theirs) = (Progress { fewest: 3, best_sent: 5 }, Progress { fewest: 4, best_sent: 4 })
  expect merged(Progress {}, ours, theirs) == Progress { fewest: 3, best_sent: 4 }
  expect merged(Progress {}, theirs, ours) == Progress { fewest: 3, best_sent: 4 }
  expect merged(Progress {}, ours, Progress {}) == ours
}

test "listing the marks of a save from before the notebook doesn't bring them back" {
  before = Progress { fits: [upright(2, 0)], finds: [upright(2, 1)] }
  listed = Notebook { fits: before.fits + before.finds }
  sent = Progress { ..before, notebook: listed, best_sent: 2 }
  fresh = Progress { finds: before.finds, fresh_starts: 1 }
  expect merged(before, sent, fresh) == Progress { ..fresh, best_sent: 2 }
  expect merged(before, fresh, sent) == Progress { ..fresh, best_sent: 2 }
}

fn finding_yana_in_sonya(x: Int) -> Progress {
  Progress { finds: [Fit { ..yana_in_sonya, pose: Pose { ..yana_in_sonya.pose, x } }] }
}

test "a pair that two tabs find in different poses counts once" with test_tabs {
  set_time_limit(120s)
  ledger = ledger_of(7, merged(Progress {}, finding_yana_in_sonya(-4), finding_yana_in_sonya(-5)))
  expect ledger.resume(Batch(7)).target.known.size == 23
  tab = open_on_save(json.encode(ledger))
  tab.click("Show fewest")
  expect tab.has_text(css("dialog p"), "the 22 pairs")
}
