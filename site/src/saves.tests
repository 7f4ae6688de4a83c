// A tab reads its own copy of the storage, which falls behind while it's busy. So here each tab is
// in a browser of its own, and hears of the other's writes only when the test says so.
import test_tabs { BrowserTab, TabStorageArea, css, open_blank_tab, open_tab }
import ./player { listed_nests, open_batch, read_notebook, start_afresh, try_entry }

with test_tabs

type Texts = Map<(TabStorageArea, Text), Text>

fn texts_of(tab: BrowserTab) -> Texts {
  var texts = Texts()
  for area in [TabStorageArea.local, TabStorageArea.unsent] {
    for key in tab.stored_keys(area) {
      texts[(area, key)] = tab.stored(area, key) else panic("the key was listed")
    }
  }

  texts
}

// Has a tab hear the writes that turned `before` into `after`.
fn hear(tab: BrowserTab, before: Texts, after: Texts) {
  for (area, key), _ in before {
    if not after.has((area, key)) { tab.store(area, key, none) }
  }

  for (area, key), text in after {
    if before.get((area, key)) != text { tab.store(area, key, text) }
  }
}

fn open_on(texts: Texts, browser: Str) -> BrowserTab {
  tab = open_blank_tab(browser: browser)
  hear(tab, Texts(), texts)
  tab.visit("/")
  tab
}

fn ask_the_way(tab: BrowserTab, inner: Str, outer: Str) {
  try_entry(tab, inner, outer)
  for button in ["Hint", "Put back", "Close"] { tab.click(button) }
}

fn pack(tab: BrowserTab, inner: Str, outer: Str) {
  try_entry(tab, inner, outer)
  for button in ["Hint", "Close her up"] { tab.click(button) }
}

// Batch 2 has a nest and a dead end. A sound, or a press on the shelves, would move the test to
// Chromium, where it's much slower.
fn open_on_a_nest() -> BrowserTab {
  tab = open_tab("/")
  tab.click("Turn sound off")
  open_batch(tab, 2)
  pack(tab, "Juno", "Ines")
  ask_the_way(tab, "Ines", "Hana")
  tab
}

type Move = send | pack | take_out | mark_fit | mark_dead_end | start_afresh | open

fn make(tab: BrowserTab, move: Move) {
  match move {
    :send => for button in ["Send off 3 nests", "Keep packing"] { tab.click(button) }
    :pack => pack(tab, "Katya", "Hana")
    :take_out => tab.click("Take out Juno")
    :mark_fit => ask_the_way(tab, "Juno", "Hana")
    :mark_dead_end => ask_the_way(tab, "Katya", "Juno")
    :start_afresh => start_afresh(tab)
    :open => open_batch(tab, 3)
  }
}

// Each of the moves shows, and nothing else has changed.
fn expect_made(tab: BrowserTab, moves: [Move]) {
  if not tab.is_visible("Batch 2 · 4 dolls") { open_batch(tab, 2) }
  is_wiped = moves.has(:start_afresh)
  is_juno_in = not is_wiped and not moves.has(:take_out)
  expect listed_nests(tab).filter(nest => nest.has(' '))
    == those_that_hold([(moves.has(:pack), "Hana Katya"), (is_juno_in, "Ines Juno")])

  expect read_notebook(tab).marked.map(mark => mark.replace(", packed now", ""))
    == those_that_hold([
      (not is_wiped, "Ines in Hana: No way found"),
      (moves.has(:mark_fit), "Juno in Hana: Fits"),
      (not is_wiped, "Juno in Ines: Fits"),
      (moves.has(:pack), "Katya in Hana: Fits"),
      (moves.has(:mark_dead_end), "Katya in Juno: No way found"),
    ])

  tab.click("Batches")
  expect tab.texts(css(".order:nth-child(2) small"))
    == [if moves.has(:send) { "4 dolls, sent in 3" } else { "4 dolls" }]
  tab.click("Close")
}

fn those_that_hold(choices: [(Bool, Str)]) -> List<Text> {
  choices.filter(choice => choice.0).map(choice => Text(choice.1))
}

test "whatever two tabs save before either hears of the other, both changes are kept" {
  set_time_limit(300s)
  moves = [each(Move.all), each(Move.all)]
  tab = open_on_a_nest()
  before = texts_of(tab)
  busy = open_on(before, "busy")
  make(tab, moves[0])
  make(busy, moves[1])
  hear(tab, before, texts_of(busy))

  later = open_on(texts_of(tab), "later")
  expect later.is_visible("Batch 3 · 6 dolls") == moves.has(:open)
  for either in [tab, later] { expect_made(either, moves) }
}
