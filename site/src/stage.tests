import test_tabs { BrowserTab, css, open_tab }
import ./player {
  advice, angle, drag_over, hover_over, listed_nests, middle_of, open_on_batch, pack, pick, score,
  whole_page,
}

with test_tabs

test "a doll opens as another is dragged over her, and one who doesn't drop in goes to the bench" {
  tab = open_tab("/")
  drag_over(tab, 1, 0)
  expect tab.attribute(css("#shelves .open"), "data-name") == "Agata"
  tab.pointer_up()
  expect angle(tab) == "0" and score(tab) == ["3", "1"] and tab.is_focused(css("#bench"))
}

test "a doll who's turned to fit on the way goes straight in" {
  tab = open_tab("/")
  drag_over(tab, 1, 0)
  for _ in 0..18 { tab.press("left") }
  tab.pointer_up()
  expect tab.count(css("#bench")) == 0 and score(tab) == ["2", "1"]
}

test "the wheel turns a doll who's being carried" {
  tab = open_tab("/")
  drag_over(tab, 1, 0)
  for _ in 0..3 { tab.scroll_by(css("#nest-0"), 0.0, 100.0) }
  tab.pointer_up()
  expect angle(tab) == "15" and tab.is_disabled("Close her up") and score(tab) == ["3", "1"]
}

test "a doll who's dropped on nothing goes home, and can then be tapped" {
  tab = open_tab("/")
  drag_over(tab, 2, 0)
  tab.point_at(whole_page, 5.0, 5.0)
  tab.pointer_up()
  expect score(tab) == ["3", "1"] and tab.count(css(".carried, .nest[aria-pressed=true]")) == 0
  pick(tab, "Cleo")
  expect advice(tab) == "Now choose a larger doll for Cleo to go in."
}

test "Escape ends a drag for good" {
  tab = open_tab("/")
  drag_over(tab, 2, 1)
  expect tab.count(css(".carried")) == 1
  tab.press("escape")
  hover_over(tab, 0)
  tab.pointer_up()
  expect score(tab) == ["3", "1"] and tab.count(css(".carried, #bench")) == 0
}

test "a touch that's interrupted drops nobody in, but one that's lifted does" {
  tab = open_tab("/")
  is_interrupted = each(true, false)
  (from, to) = (middle_of(tab, 2), middle_of(tab, 0))
  tab.finger_down(whole_page, from.0, from.1)
  tab.finger_move(whole_page, to.0, to.1)
  if is_interrupted { tab.cancel_touch() } else { tab.finger_up() }
  expect score(tab)[0] == if is_interrupted { "3" } else { "2" }
  expect tab.count(css(".carried")) == 0
}

test "turning the screen during a drag doesn't swap the doll who's carried" {
  set_time_limit(120s)
  tab = open_on_batch(8)
  drag_over(tab, 11, 0)
  expect advice(tab) == "Drop Katya on a larger doll."
  tab.resize(800, 1280)
  hover_over(tab, 0)
  expect advice(tab) == "Drop Katya on a larger doll."
}

test "whoever is picked up stays under the pointer as the shelves are rearranged" {
  set_time_limit(180s)
  doll = each(1, 4, 7, 11)
  tab = open_on_batch(8)
  name = tab.name_of(css("#nest-{doll}"))
  drag_over(tab, doll, 0)
  for (width, height) in [(800, 1280), (390, 800), (800, 390), (1600, 600)] {
    tab.resize(width, height)
    hover_over(tab, 0)
    expect advice(tab) == "Drop {name} on a larger doll."
    expect tab.attribute(css("#shelves .open"), "data-name") == "Zoya"

    // She was picked up by her middle.
    (x, y) = middle_of(tab, 0)
    box = tab.bounding_box(css(".carried"))
    expect x.is_near(box.x + box.width / 2.0, 3.0) and y.is_near(box.y + box.height / 2.0, 3.0)
  }
}

test "a doll who's packed away between the press and the drag isn't picked up" {
  set_time_limit(120s)
  tab = open_tab("/")
  pack(tab, "Cleo", "Bruna")
  tab.click("Take out Cleo")
  hover_over(tab, 2)
  tab.pointer_down()
  tab.press("ctrl+z")
  hover_over(tab, 0)
  expect tab.count(css(".carried")) == 0 and score(tab) == ["2", "1"]
}

const empty_wall = (20.0, 120.0)

fn touch(tab: BrowserTab, spot: (F64, F64), finger: Int) {
  tab.finger_down(whole_page, spot.0, spot.1, finger: finger)
}

fn slide_to(tab: BrowserTab, spot: (F64, F64), finger: Int) {
  tab.finger_move(whole_page, spot.0, spot.1, finger: finger)
}

test "a second finger on the wall doesn't cancel a drag that hasn't started" {
  tab = open_tab("/")
  touch(tab, middle_of(tab, 2), 1)
  touch(tab, empty_wall, 2)
  slide_to(tab, middle_of(tab, 0), 1)
  tab.finger_up()
  expect score(tab) == ["2", "1"]
}

type Meddling = rest | tap | drag_and_lift

test "the finger that's on a doll first keeps her, whatever another does and whenever" {
  set_time_limit(300s)
  meddling = each(Meddling.all)
  is_moving = each(false, true)
  tab = open_tab("/")
  (agata, bruna, cleo) = (middle_of(tab, 0), middle_of(tab, 1), middle_of(tab, 2))
  for spot in [empty_wall, bruna, (cleo.0, cleo.1 + 30.0)] {
    touch(tab, cleo, 1)
    if is_moving { slide_to(tab, (cleo.0, cleo.1 - 40.0), 1) }
    touch(tab, spot, 2)
    if meddling == :drag_and_lift { slide_to(tab, agata, 2) }
    if meddling != :rest { tab.finger_up(finger: 2) }
    expect score(tab) == ["3", "1"] and tab.count(css("#bench, .nest[aria-pressed=true]")) == 0

    slide_to(tab, agata, 1)
    tab.finger_up()
    if meddling == :rest { tab.finger_up(finger: 2) }
    expect listed_nests(tab) == ["Agata Cleo", "Bruna"]
    tab.click("Undo")
  }
}

test "a finger that rests on the wall first doesn't stop another from taking a doll" {
  tab = open_tab("/")
  touch(tab, empty_wall, 1)
  touch(tab, middle_of(tab, 2), 2)
  slide_to(tab, middle_of(tab, 0), 2)
  tab.finger_up(finger: 2)
  expect score(tab) == ["2", "1"]
}

test "the mouse can't choose a doll while a finger is on one" {
  tab = open_tab("/")
  touch(tab, middle_of(tab, 2), 1)
  pick(tab, "Bruna")
  expect tab.count(css(".nest[aria-pressed=true]")) == 0
  slide_to(tab, middle_of(tab, 0), 1)
  tab.finger_up()
  expect listed_nests(tab) == ["Agata Cleo", "Bruna"]
}

test "a pointer that's lifted away from the shelves after its doll has gone holds nothing up" {
  set_time_limit(120s)
  tab = open_tab("/")
  pack(tab, "Cleo", "Bruna")
  tab.click("Take out Cleo")
  if each(true, false) {
    touch(tab, middle_of(tab, 2), 1)
    tab.press("ctrl+z")
    slide_to(tab, (1100.0, 400.0), 1)
    tab.finger_up()
  } else {
    hover_over(tab, 2)
    tab.pointer_down()
    tab.press("ctrl+z")
    tab.point_at(whole_page, 1100.0, 400.0)
    tab.pointer_up()
  }

  touch(tab, middle_of(tab, 1), 2)
  slide_to(tab, middle_of(tab, 0), 2)
  expect advice(tab) == "Drop Bruna on a larger doll."
}
