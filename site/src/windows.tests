// The words and the bench, in small windows.
import test_tabs { BoundingBox, BrowserTab, css, wait }
import ./player {
  WindowSize, advice, lies_within, open_on_batch, pack, pack_the_fewest, pick, score, try_entry,
  try_in, turn_until_clear,
}

with test_tabs

// The knob stands out this far beyond the felt, at whatever angle it is.
fn ring_of(tab: BrowserTab) -> BoundingBox {
  felt = tab.bounding_box(css("#bench .felt"))
  rim = felt.width * 13.0 / 228.0
  size = felt.width + 2.0 * rim
  BoundingBox { x: felt.x - rim, y: felt.y - rim, width: size, height: size }
}

fn expect_in_sight(tab: BrowserTab, window: WindowSize) {
  wait(1s)
  words = tab.bounding_box(css("#advice"))

  // That's one line, or at most five that are wide enough for several words.
  expect words.height < 30.0 or (words.height <= 96.0 and words.width >= 120.0)
  expect not tab.overflows_horizontally(css("#advice"))

  is_on_bench = tab.count(css("#bench")) == 1
  dolls = if is_on_bench { ring_of(tab) } else { tab.bounding_box(css("#shelves")) }
  expect dolls.height >= 200.0
  buttons = css("main footer button")
  boxes = if tab.count(buttons) > 0 { tab.bounding_boxes(buttons) } else { [] }
  expect boxes.all(box => box.width >= 44.0 and box.height >= 44.0)
  if is_on_bench { expect boxes.size == 4 }

  parts = [words, dolls, tab.bounding_box(css(".score"))] + boxes
  for i, box in parts {
    expect lies_within(box, window)
    expect not parts[..i].any(other => other.overlaps(box))
  }
}

test "in a small window, the bench says in plain sight who will come out" {
  set_time_limit(120s)
  window = each((360, 512), (375, 500), (412, 430), (320, 454), (568, 320), (932, 430))
  tab = open_on_batch(2, window: window)
  pack(tab, "Juno", "Hana")
  try_entry(tab, "Katya", "Hana")
  for _ in 0..2 {
    expect tab.texts(css("#advice small")) == ["Juno will come out if you close Katya up."]
    expect_in_sight(tab, window)
    tab.click("Turn right")
  }
}

test "so it does when it has news too" {
  set_time_limit(180s)
  window = each((320, 454), (568, 320))
  tab = open_on_batch(817, window: window)
  pack(tab, "Ulla", "Olga")
  try_entry(tab, "Rosa", "Olga")
  expect advice(tab)
    == "Nobody knew that Rosa fits in Olga! You've lowered the fewest found. "
      + "Ulla will come out if you close Rosa up."
  expect score(tab) == ["8", "3"]
  expect_in_sight(tab, window)
}

// These are the smallest, and those on each side of every size where the layout changes.
const windows: List<WindowSize> = [
  (320, 430), (320, 520), (320, 521), (567, 430), (568, 320), (568, 520), (568, 521), (860, 320),
  (860, 521), (861, 320), (861, 520), (861, 521), (1920, 320), (1280, 800),
]

type Words = opening | chosen | refusal | hint | target | stuck | no_way | news

// Queenie has the longest name.
fn bring_up(tab: BrowserTab, words: Words) {
  match words {
    :opening => {}
    :chosen => pick(tab, "Olga")
    :refusal => try_in(tab, "Queenie", "Olga")
    :hint => tab.click("Hint")
    :target => {
      pack_the_fewest(tab)
      tab.scroll_by(css(".tools"), 0.0, -5000.0)
    }
    :stuck => try_entry(tab, "Queenie", "Olga")
    :no_way => {
      try_entry(tab, "Queenie", "Olga")
      tab.click("Hint")
    }
    :news => try_entry(tab, "Rosa", "Olga")
  }
}

test "every kind of advice is in sight, with the dolls and the buttons, in every kind of window" {
  set_time_limit(180s)
  tab = open_on_batch(817, window: windows[0])
  pack(tab, "Ulla", "Olga")
  bring_up(tab, each(Words.all))
  for window in windows {
    tab.resize(window.0, window.1)
    expect_in_sight(tab, window)
  }
}

test "a doll who's tried on a page that's scrolled down brings the whole bench into sight" {
  set_time_limit(120s)
  window = each((320, 430), (568, 320))
  tab = open_on_batch(2, window: window)
  tab.scroll_by(css("#shelves"), 0.0, 110.0)
  wait(1s)
  expect tab.bounding_box(css("main")).y < -100.0
  try_in(tab, "Juno", "Hana")
  expect_in_sight(tab, window)
}

test "the buttons don't move when she clears, so a tap that's meant to turn her can't close her up" {
  set_time_limit(120s)
  tab = open_on_batch(2, window: each((320, 430), (568, 320), (1280, 800)))
  try_entry(tab, "Juno", "Ines")
  wait(1s)
  before = tab.bounding_boxes(css("main footer button"))
  expect tab.is_disabled("Close her up") and turn_until_clear(tab)
  wait(1s)
  expect tab.bounding_boxes(css("main footer button")) == before
}
