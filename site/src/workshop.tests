import test_tabs { css, open_tab }
import ./ledger { Ledger }
import ./player { advice, listed_nests, open_batch, pack, pick, score, try_in, turn_until_clear }
import ./samples { cleo_in_bruna, upright }
import ./stored { ledger_of, saved_ledger, store_ledger, store_text }

with test_tabs

test "a doll who's taken out keeps her contents, and each step can be undone" {
  tab = open_tab("/")
  expect tab.is_disabled("Undo") and tab.is_disabled("Unpack all")
  pack(tab, "Cleo", "Bruna")
  pack(tab, "Bruna", "Agata")
  tab.click("Take out Bruna")
  expect listed_nests(tab) == ["Agata", "Bruna Cleo"] and score(tab) == ["2", "1"]
  tab.click("Unpack all")
  expect listed_nests(tab) == ["Agata", "Bruna", "Cleo"]
  tab.click("Undo")
  expect listed_nests(tab) == ["Agata", "Bruna Cleo"]
  tab.press("ctrl+z")
  expect listed_nests(tab) == ["Agata Bruna Cleo"] and score(tab) == ["1", "1"]
}

test "a full doll takes nobody else until she's emptied" {
  tab = open_tab("/")
  pack(tab, "Cleo", "Agata")
  try_in(tab, "Bruna", "Agata")
  expect advice(tab) == "The only free hollow there is Cleo's, and Bruna is larger than she is."
  pick(tab, "Agata")
  tab.click("Or take Cleo out of her")
  pack(tab, "Bruna", "Agata")
  expect listed_nests(tab) == ["Agata Bruna", "Cleo"]
}

test "undoing clears the bench, since its hollow may be full again" {
  tab = open_tab("/")
  pack(tab, "Bruna", "Agata")
  tab.click("Take out Bruna")
  try_in(tab, "Cleo", "Agata")
  tab.click("Undo")
  expect tab.count(css("#bench")) == 0 and listed_nests(tab) == ["Agata Bruna", "Cleo"]
}

test "each batch keeps its nests, through a change of batch and a reload" {
  tab = open_tab("/")
  pack(tab, "Cleo", "Agata")
  pick(tab, "Bruna")
  open_batch(tab, 2)
  expect tab.is_disabled("Undo") and tab.count(css(".nest[aria-pressed=true]")) == 0
  tab.reload()
  expect listed_nests(tab) == ["Hana", "Ines", "Juno", "Katya"]
  open_batch(tab, 1)
  expect listed_nests(tab) == ["Agata Cleo", "Bruna"]
}

test "two tabs that want the same hollow can't both fill it" {
  (first, second) = (open_tab("/"), open_tab("/"))
  try_in(second, "Cleo", "Agata")
  pack(first, "Bruna", "Agata")
  expect second.count(css("#bench")) == 0 and listed_nests(second) == ["Agata Bruna", "Cleo"]
}

test "a tab that slept while the nests changed makes its next move on the new ones" {
  set_time_limit(120s)
  tab = open_tab("/")
  pack(tab, "Cleo", "Bruna")
  try_in(tab, "Bruna", "Agata")
  expect turn_until_clear(tab)

  elsewhere = ledger_of(1, Progress { fits: [upright(2, 0)], fewest: 1, best_sent: 1 })
  store_ledger(tab, elsewhere, is_heard: false)

  // Agata's hollow has been filled meanwhile, and there's nothing left to undo.
  button = each("Close her up", "Undo", "Take out Cleo", "Unpack all")
  tab.click(button)
  is_kept = button == "Close her up" or button == "Undo"
  expect listed_nests(tab).size == if is_kept { 2 } else { 3 }

  kept = saved_ledger(tab).progress(1)
  expect kept.fits.size == Int(is_kept) and kept.fits.all(fit => fit == upright(2, 0))
  expect kept.best_sent == 1
}

test "in a tab that slept, a doll who comes clear stays on the bench unless her place is taken" {
  set_time_limit(120s)
  (packed, stays) = each((upright(2, 0), false), (cleo_in_bruna, true))
  tab = open_tab("/")
  try_in(tab, "Bruna", "Agata")
  store_ledger(tab, ledger_of(1, Progress { fits: [packed] }), is_heard: false)
  for _ in 0..24 {
    if score(tab)[0] == "3" { tab.click("Turn right") }
  }

  expect score(tab)[0] == "2" and tab.count(css("#bench.clear")) == Int(stays)
  expect tab.count(css("#bench")) == Int(stays)
}

test "taking out a doll who's already out leaves nothing to undo" {
  tab = open_tab("/")
  pack(tab, "Cleo", "Bruna")
  store_ledger(tab, Ledger {}, is_heard: false)
  tab.click("Take out Cleo")
  expect listed_nests(tab) == ["Agata", "Bruna", "Cleo"] and tab.is_disabled("Undo")
}

test "in a tab that slept, a move can be undone just when it changed the newest nests" {
  set_time_limit(120s)
  tab = open_tab("/")
  pack(tab, "Cleo", "Bruna")
  try_in(tab, "Bruna", "Agata")
  expect turn_until_clear(tab)

  var elsewhere = Ledger {}, newest: List<Text> = ["Agata", "Bruna", "Cleo"]
  if each(true, false) {
    elsewhere.batches[1] = Progress { fits: [upright(2, 0)] }
    newest = ["Agata Cleo", "Bruna"]
  }

  store_ledger(tab, elsewhere, is_heard: false)
  tab.click(each("Close her up", "Undo", "Take out Cleo", "Unpack all"))
  expect tab.is_disabled("Undo") == (listed_nests(tab) == newest)
  tab.press("ctrl+z")
  expect listed_nests(tab) == newest
}

test "a pair is saved as Fits as soon as she clears, and stays so when she's unpacked" {
  tab = open_tab("/")
  try_in(tab, "Cleo", "Agata")
  tab.click("Put back")
  expect tab.is_disabled("Undo")
  tab.reload()
  pack(tab, "Bruna", "Agata")
  tab.click("Undo")
  kept = saved_ledger(tab).progress(1)
  expect kept.notebook.fits.map(fit => (fit.inner, fit.outer)) == [(2, 0), (1, 0)]
  expect kept.fits.is_empty() and kept.finds.is_empty()
}

test "saved fits that break the rules are dropped" {
  tab = open_tab("/")
  fits = [(1, 0), (0, 2), (9, 0), (2, 0), (2, 1)].map(((inner, outer)) => upright(inner, outer))
  store_ledger(tab, ledger_of(1, Progress { fits, finds: fits }))
  tab.reload()
  expect listed_nests(tab) == ["Agata Cleo", "Bruna"] and score(tab) == ["2", "1"]

  store_text(tab, `{"current": 0}`)
  tab.reload()
  expect score(tab) == ["3", "1"]
}

// This is as the first version saved it, so it mustn't be brought up to date. It also shows that
// the page's JavaScript casts dolls that these tight poses still fit.
const saved_batch_10 = concat([
  `{"current":10,"batches":[[10,{"fits":[`,
  `{"inner":4,"outer":0,"pose":{"x":0,"y":66,"angle":172}},`,
  `{"inner":5,"outer":1,"pose":{"x":0,"y":0,"angle":0}},`,
  `{"inner":6,"outer":3,"pose":{"x":-4,"y":198,"angle":354}},`,
  `{"inner":7,"outer":2,"pose":{"x":0,"y":256,"angle":16}},`,
  `{"inner":8,"outer":7,"pose":{"x":10,"y":150,"angle":5}},`,
  `{"inner":9,"outer":5,"pose":{"x":-64,"y":64,"angle":300}},`,
  `{"inner":10,"outer":6,"pose":{"x":0,"y":64,"angle":350}},`,
  `{"inner":11,"outer":4,"pose":{"x":8,"y":-90,"angle":1}}`,
  `],"finds":[],"fewest":4,"best_sent":4}]]}`,
]).utf8_lossy()

test "nests that were saved in a cast batch are still there" {
  set_time_limit(120s)
  tab = open_tab("/")
  store_text(tab, saved_batch_10)
  tab.reload()
  expect listed_nests(tab)
    == ["Nadia Rosa Zoya", "Olga Sonya Wanda", "Petra Ulla Vera", "Queenie Tilda Yana"]
  expect score(tab) == ["4", "4"]
}
