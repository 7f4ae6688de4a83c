import test_tabs { css, open_tab }
import ./player { listed_nests, open_on_batch, pack, pack_the_fewest, score }

with test_tabs

test "looking at the fewest leaves the player's nests alone" {
  tab = open_tab("/")
  pack(tab, "Cleo", "Agata")
  tab.click("Show fewest")
  expect tab.texts(css("dialog h2")) == ["The fewest found: 1 nest"]
  expect tab.has_text(css("dialog p"), "the 3 pairs")
  expect tab.texts(css(".crate li")) == ["Agata › Bruna › Cleo"]
  expect tab.texts(css(".placements b")) == ["Bruna in Agata", "Cleo in Bruna"]
  tab.click("Back to the shelves")
  expect listed_nests(tab) == ["Agata Cleo", "Bruna"]
}

test "the fewest can be taken over, and undone in one step however often it's taken" {
  tab = open_tab("/")
  for _ in 0..2 { pack_the_fewest(tab) }
  expect score(tab) == ["1", "1"]
  tab.click("Undo")
  expect score(tab) == ["3", "1"]
}

// The search happens to miss this pair, which only just fits.
test "a pair that the player finds is still counted after it's unpacked and the page is reloaded" {
  set_time_limit(180s)
  tab = open_on_batch(7)
  tab.click("Show fewest")
  expect tab.has_text(css("dialog p"), "the 21 pairs")
  tab.click("Back to the shelves")
  pack(tab, "Yana", "Sonya")
  tab.click("Unpack all")
  tab.reload()
  tab.click("Show fewest")
  expect tab.has_text(css("dialog p"), "the 22 pairs")
}
