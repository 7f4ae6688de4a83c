import json
import test_tabs { css, open_tab }
import ./player { advice, listed_nests, open_batch, pack, pick, score, try_in }
import ./samples { upright }

with test_tabs

test "a doll who's taken out keeps her contents, and each step can be undone" {
  tab = open_tab("/")
  expect tab.is_disabled("Undo") and tab.is_disabled("Unpack all")
  pack(tab, "Cleo", "Bruna")
  pack(tab, "Bruna", "Agata")
  tab.click("Take out Bruna")
  expect listed_nests(tab) == ["Agata", "Bruna Cleo"] and score(tab) == ["2", "1"]
  tab.click("Unpack all")
  expect listed_nests(tab) == ["Agata", "Bruna", "Cleo"]
  tab.click("Undo")
  expect listed_nests(tab) == ["Agata", "Bruna Cleo"]
  tab.press("ctrl+z")
  expect listed_nests(tab) == ["Agata Bruna Cleo"] and score(tab) == ["1", "1"]
}

test "a full doll takes nobody else until she's emptied" {
  tab = open_tab("/")
  pack(tab, "Cleo", "Agata")
  try_in(tab, "Bruna", "Agata")
  expect advice(tab) == "The only free hollow there is Cleo's, and Bruna is larger than she is."
  pick(tab, "Agata")
  tab.click("Or take Cleo out of her")
  pack(tab, "Bruna", "Agata")
  expect listed_nests(tab) == ["Agata Bruna", "Cleo"]
}

test "undoing clears the bench, since its hollow may be full again" {
  tab = open_tab("/")
  pack(tab, "Bruna", "Agata")
  tab.click("Take out Bruna")
  try_in(tab, "Cleo", "Agata")
  tab.click("Undo")
  expect tab.count(css("#bench")) == 0 and listed_nests(tab) == ["Agata Bruna", "Cleo"]
}

test "each batch keeps its nests, through a change of batch and a reload" {
  tab = open_tab("/")
  pack(tab, "Cleo", "Agata")
  pick(tab, "Bruna")
  open_batch(tab, 2)
  expect tab.is_disabled("Undo") and tab.count(css(".nest[aria-pressed=true]")) == 0
  tab.reload()
  expect listed_nests(tab) == ["Hana", "Ines", "Juno", "Katya"]
  open_batch(tab, 1)
  expect listed_nests(tab) == ["Agata Cleo", "Bruna"]
}

test "two tabs that want the same hollow can't both fill it" {
  (first, second) = (open_tab("/"), open_tab("/"))
  try_in(second, "Cleo", "Agata")
  pack(first, "Bruna", "Agata")
  expect second.count(css("#bench")) == 0 and listed_nests(second) == ["Agata Bruna", "Cleo"]
}

test "saved fits that break the rules are dropped" {
  tab = open_tab("/")
  fits = [(1, 0), (0, 2), (9, 0), (2, 0), (2, 1)].map(((inner, outer)) => upright(inner, outer))
  var forged = Ledger {}
  forged.batches[1] = Progress { fits, finds: fits }
  tab.store(:local, "odd-dolls", json.encode(forged))
  tab.reload()
  expect listed_nests(tab) == ["Agata Cleo", "Bruna"] and score(tab) == ["2", "1"]

  tab.store(:local, "odd-dolls", `{"current": 0}`)
  tab.reload()
  expect score(tab) == ["3", "1"]
}
