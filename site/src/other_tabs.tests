// What each kind of save by another tab does to this one's nests, Undo and bench.
import test_tabs { BrowserTab, css }
import ./ledger { Progress }
import ./packing { Pair }
import ./player { advice, open_on_batch, pack_by_hint, score, try_entry }
import ./samples { upright, yana_in_sonya }
import ./stored { ledger_of, saved_ledger, store_ledger }

with test_tabs

type Elsewhere = score | mark | find | lost_find | nests | fresh_start | lost_fresh_start

// It has a find, a fresh start, a nest to undo, and Tilda stuck in Rosa on the bench.
fn open_in_mid_game() -> BrowserTab {
  tab = open_on_batch(7)
  tab.click("Turn sound off")
  store_ledger(tab, ledger_of(7, Progress { finds: [yana_in_sonya], fresh_starts: 1 }))
  pack_by_hint(tab, "Yana", "Sonya")
  try_entry(tab, "Tilda", "Rosa")
  tab
}

fn save_elsewhere(tab: BrowserTab, what: Elsewhere, is_heard: Bool) {
  var progress = saved_ledger(tab).progress(7)
  match what {
    :score => progress.note_sent(8)
    :mark => progress.notebook.dead_ends.push(Pair { inner: 1, outer: 0 })
    :find => progress.finds.push(upright(8, 0))
    :lost_find => progress.finds.clear()
    :nests => progress.fits.clear()
    :fresh_start => progress.fresh_starts += 1
    :lost_fresh_start => progress.fresh_starts -= 1
  }

  store_ledger(tab, ledger_of(7, progress), is_heard: is_heard)
}

test "a save that only adds something leaves Undo and the bench alone, and any other clears both" {
  set_time_limit(180s)
  what = each(Elsewhere.all)
  tab = open_in_mid_game()
  save_elsewhere(tab, what, true)
  is_added = what is :score | :mark | :find
  expect tab.is_enabled("Undo") == is_added and tab.count(css("#bench")) == Int(is_added)
  expect score(tab)[0] == if what == :nests { "9" } else { "8" }
  expect (advice(tab) == "Batch 7 has been started afresh.") == (what == :fresh_start)
}

test "in a tab that slept, a mark is made and leaves her on the bench, unless it missed a fresh start" {
  set_time_limit(180s)
  what = each(Elsewhere.all)
  tab = open_in_mid_game()
  save_elsewhere(tab, what, false)
  tab.click("Hint")
  is_dropped = what is :fresh_start | :lost_fresh_start
  expect tab.count(css("#bench")) == Int(not is_dropped)
  expect saved_ledger(tab).progress(7).notebook.dead_ends.has(Pair { inner: 2, outer: 0 })
    == not is_dropped
  expect tab.is_enabled("Undo") == (what is :score | :mark | :find)
}

test "in a tab that slept, trying to close up a doll who's stuck just catches up" {
  set_time_limit(180s)
  what = each(Elsewhere.mark, Elsewhere.nests)
  tab = open_in_mid_game()
  save_elsewhere(tab, what, false)
  before = saved_ledger(tab)
  tab.press_in(css("#bench"), "enter")
  expect tab.count(css("#bench")) == Int(what == :mark) and saved_ledger(tab) == before
}
