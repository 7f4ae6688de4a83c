import test_tabs { BrowserTab, css, open_tab, wait }
import ./player { open_batch }

with test_tabs

// How far the heading is below the top of the dialog, which is negative if it has scrolled away.
fn heading_inset(tab: BrowserTab) -> F64 {
  wait(1s)
  tab.bounding_box(css("dialog h2")).y - tab.bounding_box(css("dialog")).y
}

test "on a phone, Show fewest opens with its heading in sight" {
  set_time_limit(180s)
  tab = open_tab("/")
  tab.resize(390, 800)
  open_batch(tab, 9998)
  tab.click("Show fewest")
  expect tab.texts(css("dialog h2")) == ["The fewest found: 4 nests"]
  expect heading_inset(tab) >= 0.0
}
