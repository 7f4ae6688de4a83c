// How a pair gets its mark on the bench, and what the mark then does.
import test_tabs { css, open_tab }
import ./player { drag_over, listed_nests, try_in, turn_until_clear }

with test_tabs

test "a pair that's marked Fits comes to the bench clear, and goes straight in at any angle" {
  set_time_limit(180s)
  tab = open_tab("/")
  try_in(tab, "Bruna", "Agata")
  expect tab.is_disabled("Close her up") and turn_until_clear(tab)
  tab.click("Put back")
  tab.reload()
  try_in(tab, "Bruna", "Agata")
  expect not tab.is_disabled("Close her up")
  tab.click("Put back")
  for presses in [0, 5, 18, 36] {
    drag_over(tab, 1, 0)
    for _ in 0..presses { tab.press("right") }
    tab.pointer_up()
    expect listed_nests(tab) == ["Agata Bruna", "Cleo"] and tab.count(css("#bench")) == 0
    tab.click("Undo")
  }
}
