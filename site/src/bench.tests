import test_tabs { css, open_tab, wait }
import ./player { angle, dial, pack, score, try_in }

with test_tabs

test "the ring turns her by as much as it's dragged, and so does the wheel" {
  tab = open_tab("/")
  try_in(tab, "Bruna", "Agata")
  wait(1s)
  tab.point_at(dial, 114.0, 0.0)
  tab.pointer_down()
  expect angle(tab) == "0"
  tab.point_at(dial, 0.0, -114.0)
  tab.pointer_up()
  tab.point_at(dial, 0.0, 114.0)
  expect angle(tab) == "270" and not tab.is_disabled("Close her up")
  tab.scroll_by(dial, 0.0, 100.0)
  expect angle(tab) == "275"
}

test "dragging her into the wall shows red, and she slides back when she's let go" {
  tab = open_tab("/")
  try_in(tab, "Cleo", "Agata")
  wait(1s)
  tab.point_at(dial, 0.0, 20.0)
  tab.pointer_down()
  tab.point_at(dial, 80.0, 20.0)
  expect angle(tab) == "0" and tab.count(css(".scrape")) == 1
  tab.press("enter")
  expect score(tab) == ["3", "1"]
  tab.pointer_up()
  expect tab.count(css(".scrape")) == 0
}

test "a second finger is ignored, and an interrupted touch lets go of the ring" {
  tab = open_tab("/")
  try_in(tab, "Cleo", "Agata")
  wait(1s)
  tab.finger_down(dial, 0.0, -114.0)
  tab.finger_down(dial, -114.0, 0.0, finger: 2)
  tab.finger_move(dial, 0.0, 114.0, finger: 2)
  expect angle(tab) == "0"
  tab.finger_move(dial, 114.0, 0.0)
  tab.cancel_touch()
  expect angle(tab) == "90"
  tab.finger_down(dial, 0.0, -114.0)
  tab.finger_move(dial, 114.0, 0.0)
  expect angle(tab) == "180"
}

test "the bench shows the hollow that's really being tried, and the shelf counts a nest's contents" {
  tab = open_tab("/")
  pack(tab, "Bruna", "Agata")
  expect tab.texts(css("#shelves .label")) == ["Agata +1", "Cleo"]
  try_in(tab, "Cleo", "Agata")
  expect tab.attribute(css("#bench .open"), "data-name") == "Bruna"
  expect tab.attribute(css("#bench .guest .doll"), "data-name") == "Cleo"
}
