// What happens to a fit that the search missed. In batch 817 Rosa goes upright into Olga, which
// brings the fewest found from 4 nests down to 3.
import test_tabs { BrowserTab, css, open_tab }
import ./player { advice, open_batch, pack, score }

with test_tabs

fn open_batch_817() -> BrowserTab {
  tab = open_tab("/")
  open_batch(tab, 817)
  tab
}

test "a find lowers the target for good, and the page says so and shows the new placements" {
  set_time_limit(180s)
  tab = open_batch_817()
  expect score(tab) == ["9", "4"]
  pack(tab, "Rosa", "Olga")
  expect advice(tab) == "Nobody knew that Rosa fits in Olga! You've lowered the fewest found."
  expect score(tab) == ["8", "3"]

  // It's only news once.
  tab.click("Undo")
  expect score(tab) == ["9", "3"]
  pack(tab, "Rosa", "Olga")
  expect advice(tab) == "Rosa is snug inside Olga. Who's next?"

  tab.click("Unpack all")
  tab.reload()
  expect score(tab) == ["9", "3"]
  tab.click("Show fewest")
  expect tab.count(css(".crate li")) == 3
  expect tab.texts(css(".placements li")).has("Rosa in Olga, upright")
  tab.click("Pack them this way")
  expect score(tab) == ["3", "3"]
}
