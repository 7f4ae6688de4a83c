// A pair that the page knows to fit can be fitted by turning alone.
import test_tabs { css, open_tab }
import ./player { open_batch, score, try_in, turn_until_clear }

test "a whole turn stops at the tight fits that the target needs" with test_tabs {
  set_time_limit(300s)
  (number, inner, outer, button) = each(
    (100, "Cleo", "Ulla", "Turn right"),
    (100, "Bruna", "Ulla", "Turn right"),
    (100, "Bruna", "Ulla", "Turn left"),
    (129, "Edda", "Agata", "Turn right"),
    (148, "Mila", "Ines", "Turn left"),
  )
  tab = open_tab("/")
  open_batch(tab, number)
  apart = tab.count(css(".nests li"))
  try_in(tab, inner, outer)
  expect turn_until_clear(tab, button: button)
  tab.click("Close her up")
  expect score(tab)[0] == "{apart - 1}"
}
