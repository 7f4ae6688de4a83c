import test_tabs { css, open_tab }
import ./player { open_batch, score }

with test_tabs

test "a batch is opened by its card" {
  tab = open_tab("/")
  tab.click("Batches")
  tab.click(css(".order:nth-child(4)"))
  expect tab.texts(css("aside h2")) == ["Head over heels"] and score(tab) == ["6", "3"]
}

test "a number that isn't a batch's can't be opened" {
  tab = open_tab("/")
  tab.click("Batches")
  for text in ["", "0", "10000", "two"] {
    tab.type("Batch number", text)
    expect tab.is_disabled("Open")
  }
}

test "a freshly cast batch comes with a packing that meets its target" {
  set_time_limit(120s)
  tab = open_tab("/")
  open_batch(tab, 9)
  expect tab.texts(css(".eyebrow")) == ["Batch 9 · 9 dolls"] and score(tab) == ["9", "3"]
  tab.click("Show fewest")
  expect tab.count(css(".crate li")) == 3 and tab.count(css(".crate .doll")) == 9
  tab.click("Pack them this way")
  expect score(tab) == ["3", "3"]
}
