import test_tabs { css, open_tab }
import ./player { advice, angle, open_on_batch, pack, pick, score, try_in, turn_until_clear }

with test_tabs

test "a doll can't be closed in until she's turned clear of the wall" {
  tab = open_tab("/")
  try_in(tab, "Bruna", "Agata")
  expect tab.is_disabled("Close her up") and tab.count(css(".scrape")) == 1
  tab.press("enter")
  expect score(tab) == ["3", "1"]

  expect turn_until_clear(tab) and tab.count(css(".scrape")) == 0
  expect advice(tab) == "Bruna clears Agata's wall all the way round!"
  pose = tab.attribute(css(".guest"), "transform")
  tab.click("Close her up")
  expect score(tab) == ["2", "1"]
  expect tab.attribute(css("#nest-0 .held"), "transform") == pose
}

test "a nest can be built from the inside out, or from the outside in" {
  set_time_limit(120s)
  tab = open_tab("/")
  if each(true, false) {
    pack(tab, "Cleo", "Bruna")
    pack(tab, "Bruna", "Agata")
  } else {
    pack(tab, "Bruna", "Agata")
    pack(tab, "Cleo", "Agata")
  }

  expect tab.attribute(css("#shelves .nest"), "aria-label") == "Agata holding Bruna holding Cleo"
  expect score(tab) == ["1", "1"] and advice(tab) == "That matches the fewest nests found!"
}

test "a larger doll is refused, and choosing a doll twice puts her down" {
  tab = open_tab("/")
  try_in(tab, "Agata", "Cleo")
  expect advice(tab) == "Agata is larger than Cleo, so she can't go inside."
  pick(tab, "Cleo")
  expect tab.count(css(".nest[aria-pressed=true]")) == 1
  pick(tab, "Cleo")
  expect tab.count(css(".nest[aria-pressed=true]")) == 0 and score(tab) == ["3", "1"]
}

test "the keyboard turns her, slides her and puts her back" {
  tab = open_tab("/")
  tab.press_in(css("#nest-2"), "enter")
  tab.press_in(css("#nest-0"), "space")
  for key in ["left", "left", "up", "d", "s", "s"] { tab.press(key) }
  expect angle(tab) == "351"
  expect tab.attribute(css(".guest"), "transform") == "translate(20 40) rotate(351)"
  tab.press("escape")
  expect tab.count(css("#bench")) == 0 and score(tab) == ["3", "1"]
}

test "sliding her into the wall spoils a fit" {
  set_time_limit(120s)
  tab = open_tab("/")
  try_in(tab, "Cleo", "Agata")
  expect not tab.is_disabled("Close her up")
  for _ in 0..10 { tab.press("s") }
  expect tab.is_disabled("Close her up")
  for _ in 0..10 { tab.press("w") }
  tab.press("enter")
  expect score(tab) == ["2", "1"]
}

test "hints say who to take out, who to try, and then how she goes in" {
  tab = open_tab("/")
  pack(tab, "Cleo", "Agata")
  tab.click("Hint")
  expect advice(tab) == "Somebody is stranded. Take Cleo out of Agata."
  tab.click("Take out Cleo")
  tab.click("Hint")
  expect advice(tab) == "Try Bruna in Agata."
  expect tab.count(css(".hinted")) == 2 and tab.count(css("#nest-2.hinted")) == 0
  try_in(tab, "Bruna", "Agata")
  tab.click("Hint")
  tab.click("Close her up")
  expect score(tab) == ["2", "1"]
}

test "a hint on the bench owns up when no way is known" {
  tab = open_on_batch(2)
  try_in(tab, "Katya", "Ines")
  tab.click("Hint")
  expect advice(tab) == "Nobody has found a way to fit Katya in Ines."
  tab.click("Turn left")
  expect advice(tab).starts_with("Katya is stuck") and angle(tab) == "345"
}

test "a hint that slides her into a fit doesn't say that there's none" {
  set_time_limit(120s)
  tab = open_on_batch(817)
  try_in(tab, "Rosa", "Olga")
  tab.press("d")
  expect tab.is_disabled("Close her up")
  tab.click("Hint")
  expect not tab.is_disabled("Close her up")
  expect advice(tab) == "Rosa clears Olga's wall all the way round!"
}

// The search knows the first pair, and misses the second. The third doesn't fit.
test "after a hint on the bench, the advice says that she fits just when she can be closed up" {
  set_time_limit(180s)
  (inner, outer) = each(("Agata", "Rosa"), ("Yana", "Sonya"), ("Tilda", "Rosa"))
  tab = open_on_batch(7)
  try_in(tab, inner, outer)
  expect turn_until_clear(tab) == (inner != "Tilda")
  for key in ["w", "a", "s", "d", "left", "right"] {
    tab.press(key)
    tab.click("Hint")
    if tab.is_disabled("Close her up") {
      expect advice(tab) == "Nobody has found a way to fit {inner} in {outer}."
    } else {
      expect advice(tab) == "{inner} clears {outer}'s wall all the way round!"
    }
  }
}
