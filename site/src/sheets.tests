import test_tabs { BrowserTab, css, open_tab, wait }
import ./player { open_on_batch, phone }

with test_tabs

// How far the heading is below the top of the dialog, which is negative if it has scrolled away.
fn heading_inset(tab: BrowserTab) -> F64 {
  wait(1s)
  tab.bounding_box(css("dialog h2")).y - tab.bounding_box(css("dialog")).y
}

test "on a phone, Show fewest opens with its heading in sight" {
  set_time_limit(180s)
  tab = open_on_batch(9998, window: phone)
  tab.click("Show fewest")
  expect tab.texts(css("dialog h2")) == ["The fewest found: 4 nests"]
  expect heading_inset(tab) >= 0.0
}

test "every dialog opens at its top, even in a window that's too short for it" {
  set_time_limit(300s)
  tab = open_on_batch(8, window: each((390, 500), (800, 390), (320, 240)))
  for button in [
    "How to play", "Batches", "Notebook", "Show fewest", "Send off 12 nests", "Show me how",
  ] {
    tab.click(button)

    // Scrolling up moves nothing if it's at the top already.
    inset = heading_inset(tab)
    tab.scroll_by(css("dialog"), 0.0, -5000.0)
    expect inset >= 0.0 and heading_inset(tab) == inset
    if button != "Send off 12 nests" { tab.press("escape") }
  }
}

test "Enter still presses a tall dialog's main button" {
  set_time_limit(120s)
  tab = open_tab("/")
  tab.resize(320, 240)
  tab.click("Send off 3 nests")
  wait(1s)
  expect tab.is_focused("Keep packing")
}
