import test_tabs { css, open_tab }
import ./player { advice, listed_nests, pack, pick, score, try_in }

with test_tabs

test "a doll who's taken out keeps her contents, and each step can be undone" {
  tab = open_tab("/")
  expect tab.is_disabled("Undo") and tab.is_disabled("Unpack all")
  pack(tab, "Cleo", "Bruna")
  pack(tab, "Bruna", "Agata")
  tab.click("Take out Bruna")
  expect listed_nests(tab) == ["Agata", "Bruna Cleo"] and score(tab) == ["2", "1"]
  tab.click("Unpack all")
  expect listed_nests(tab) == ["Agata", "Bruna", "Cleo"]
  tab.click("Undo")
  expect listed_nests(tab) == ["Agata", "Bruna Cleo"]
  tab.press("ctrl+z")
  expect listed_nests(tab) == ["Agata Bruna Cleo"] and score(tab) == ["1", "1"]
}

test "a full doll takes nobody else until she's emptied" {
  tab = open_tab("/")
  pack(tab, "Cleo", "Agata")
  try_in(tab, "Bruna", "Agata")
  expect advice(tab) == "The only free hollow there is Cleo's, and Bruna is larger than she is."
  pick(tab, "Agata")
  tab.click("Or take Cleo out of her")
  pack(tab, "Bruna", "Agata")
  expect listed_nests(tab) == ["Agata Bruna", "Cleo"]
}

test "undoing clears the bench, since its hollow may be full again" {
  tab = open_tab("/")
  pack(tab, "Bruna", "Agata")
  tab.click("Take out Bruna")
  try_in(tab, "Cleo", "Agata")
  tab.click("Undo")
  expect tab.count(css("#bench")) == 0 and listed_nests(tab) == ["Agata Bruna", "Cleo"]
}
