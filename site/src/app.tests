import test_tabs { css, open_tab, wait }
import ./player { advice, batch_shown, is_in_sight, open_on_batch, score, try_in }

with test_tabs

test "a batch begins with each doll on her own" {
  tab = open_tab("/")
  expect tab.texts(css(".score dd")) == ["3", "1"]
  expect tab.texts(css(".nests b")) == ["Agata", "Bruna", "Cleo"]
  expect tab.texts(css(".nests small"))
    == ["an empty dumpling", "an empty pear", "an empty teardrop"]
  expect tab.count(css("#shelves .doll")) == 3
}

test "the first batch can be packed just as README.md shows" {
  tab = open_tab("/")
  expect batch_shown(tab) == 1 and score(tab) == ["3", "1"]
  try_in(tab, "Bruna", "Agata")
  for _ in 0..5 {
    expect tab.is_disabled("Close her up")
    tab.click("Turn right")
  }

  expect advice(tab) == "Bruna clears Agata's wall all the way round!"
  tab.click("Close her up")
  try_in(tab, "Cleo", "Agata")
  for button in ["Close her up", "Send them off"] { tab.click(button) }
  expect tab.texts(css("dialog h2")) == ["3 dolls sent in 1 nest"]
  tab.click("Next batch")
  expect batch_shown(tab) == 2
}

test "the help lists the keys, and the choice of sound is remembered" {
  tab = open_tab("/")
  tab.click("How to play")
  expect tab.has_text(css("dialog"), "Turn her left")
  expect tab.has_text(css("dialog"), "Look in the notebook.")
  expect tab.has_text(css("dialog"), "Press Start afresh")
  tab.press("escape")
  tab.click("Turn sound off")
  tab.reload()
  expect tab.is_visible("Turn sound on")
}

test "on a phone, a new batch is all in view" {
  set_time_limit(120s)
  tab = open_on_batch(4, window: (360, 700))
  wait(1s)
  expect not tab.overflows_horizontally(css("html"))
  expect tab.bounding_box(css("main")).y == 0.0
  send = tab.bounding_box("Send off 6 nests")
  expect send.y + send.height <= 700.0
}

test "pressing things at random leaves the score, the slip and the shelves in agreement" {
  set_time_limit(180s)
  tab = open_tab("/")
  tab.run_random_steps(60)
  tab.reload()
  expect score(tab)[0] == "{tab.count(css(".nests li"))}"
  expect tab.count(css("#shelves .nest")) == tab.count(css(".nests li"))
}

test "two tabs share the choice of sound" {
  (first, second) = (open_tab("/"), open_tab("/"))
  first.click("Turn sound off")
  expect first.is_visible("Turn sound on")
  second.click("Turn sound on")
  expect first.is_visible("Turn sound off")
}

test "on a phone that was scrolled down to the slip, a reload shows the shelves" {
  set_time_limit(120s)
  window = (390, 500)
  tab = open_on_batch(2, window: window)
  tab.scroll_by(css("aside"), 0.0, 300.0)
  wait(1s)
  expect not is_in_sight(tab, css("h1"), window)
  tab.reload()
  wait(1s)
  expect is_in_sight(tab, css("main"), window)
}
