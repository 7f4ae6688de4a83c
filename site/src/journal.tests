// A tab reads its own copy of the storage, which falls behind while it's busy. So here each tab is
// in a browser of its own, and hears of the other's writes only when the test says so.
import json
import test_tabs { BrowserTab, TabStorageArea, css, open_blank_tab, open_tab, role, wait }
import ./player {
  Reading, batch_shown, listed_nests, mark_by_hint, open_batch, open_on_batch, pack, pack_by_hint,
  read_notebook, score, start_afresh, try_entry,
}
import ./stored { journal_prefix, open_on_save, save_key, saved_ledger, saved_text, store_text }

with test_tabs

type Texts = Map<(TabStorageArea, Text), Text>

fn texts_of(tab: BrowserTab) -> Texts {
  var texts = Texts()
  for area in [TabStorageArea.local, TabStorageArea.unsent] {
    for key in tab.stored_keys(area) {
      texts[(area, key)] = tab.stored(area, key) else panic("the key was listed")
    }
  }

  texts
}

// Has a tab hear the writes that turned `before` into `after`.
fn hear(tab: BrowserTab, before: Texts, after: Texts) {
  for (area, key), _ in before {
    if not after.has((area, key)) { tab.store(area, key, none) }
  }

  for (area, key), text in after {
    if before.get((area, key)) != text { tab.store(area, key, text) }
  }
}

fn open_with_storage(texts: Texts, browser: Str) -> BrowserTab {
  tab = open_blank_tab(browser: browser)
  for (area, key), text in texts {
    if area == :local { tab.store(area, key, text) }
  }

  // A test can write in :unsent only while the page is open.
  tab.visit("/")
  for (area, key), text in texts {
    if area == :unsent { tab.store(area, key, text, is_heard: false) }
  }

  tab
}

// Batch 2 has a nest and a dead end. A sound, or a press on the shelves, would move the test to
// Chromium, where it's much slower.
fn open_on_a_nest() -> BrowserTab {
  tab = open_tab("/")
  tab.click("Turn sound off")
  open_batch(tab, 2)
  pack_by_hint(tab, "Juno", "Ines")
  mark_by_hint(tab, "Ines", "Hana")
  tab
}

type Move = send | pack | take_out | mark_fit | mark_dead_end | start_afresh | open

fn make(tab: BrowserTab, move: Move) {
  match move {
    :send => for button in ["Send off 3 nests", "Keep packing"] { tab.click(button) }
    :pack => pack_by_hint(tab, "Katya", "Hana")
    :take_out => tab.click("Take out Juno")
    :mark_fit => mark_by_hint(tab, "Juno", "Hana")
    :mark_dead_end => mark_by_hint(tab, "Katya", "Juno")
    :start_afresh => start_afresh(tab)
    :open => open_batch(tab, 3)
  }
}

// Each of the moves shows, and nothing else has changed.
fn expect_made(tab: BrowserTab, moves: [Move]) {
  if not tab.is_visible("Batch 2 · 4 dolls") { open_batch(tab, 2) }
  is_wiped = moves.has(:start_afresh)
  is_juno_in = not is_wiped and not moves.has(:take_out)
  expect listed_nests(tab).filter(nest => nest.has(' '))
    == those_that_hold([(moves.has(:pack), "Hana Katya"), (is_juno_in, "Ines Juno")])

  expect read_notebook(tab).marked.map(mark => mark.replace(", packed now", ""))
    == those_that_hold([
      (not is_wiped, "Ines in Hana: No way found"),
      (moves.has(:mark_fit), "Juno in Hana: Fits"),
      (not is_wiped, "Juno in Ines: Fits"),
      (moves.has(:pack), "Katya in Hana: Fits"),
      (moves.has(:mark_dead_end), "Katya in Juno: No way found"),
    ])

  tab.click("Batches")
  expect tab.texts(css(".order:nth-child(2) small"))
    == [if moves.has(:send) { "4 dolls, sent in 3" } else { "4 dolls" }]
  tab.click("Close")
}

fn those_that_hold(choices: [(Bool, Str)]) -> List<Text> {
  choices.filter(choice => choice.0).map(choice => Text(choice.1))
}

test "whatever two tabs save before either hears of the other, both changes are kept" {
  set_time_limit(300s)
  moves = [each(Move.all), each(Move.all)]
  tab = open_on_a_nest()
  before = texts_of(tab)
  busy = open_with_storage(before, "busy")
  make(tab, moves[0])
  make(busy, moves[1])
  hear(tab, before, texts_of(busy))

  later = open_with_storage(texts_of(tab), "later")
  expect later.is_visible("Batch 3 · 6 dolls") == moves.has(:open)
  for either in [tab, later] { expect_made(either, moves) }
}

// Another tab takes these steps, and has heard of nothing that this one does `meanwhile`.
fn in_a_busy_tab(tab: BrowserTab, steps: fn(BrowserTab), meanwhile: fn()) {
  before = texts_of(tab)
  busy = open_with_storage(before, "busy")
  meanwhile()
  steps(busy)
  hear(tab, before, texts_of(busy))
}

test "a tab that's written over keeps its nests in order, and so its Undo and its bench" {
  set_time_limit(120s)
  tab = open_on_a_nest()
  in_a_busy_tab(
    tab,
    busy => open_batch(busy, 3),
    () => {
      pack_by_hint(tab, "Katya", "Hana")
      for button in ["Take out Juno", "Undo"] { tab.click(button) }
      try_entry(tab, "Ines", "Hana")
    },
  )

  expect tab.count(css("#bench")) == 1 and score(tab) == ["2", "2"]
  tab.click("Undo")
  expect listed_nests(tab) == ["Hana", "Ines Juno", "Katya"]
}

test "a busy tab never brings out a doll whom it couldn't name, and keeps its mark" {
  set_time_limit(120s)
  tab = open_on_a_nest()
  in_a_busy_tab(
    tab,
    busy => pack_by_hint(busy, "Juno", "Hana"),
    () => pack_by_hint(tab, "Katya", "Hana"),
  )
  expect listed_nests(tab) == ["Hana Katya", "Ines", "Juno"]
  expect read_notebook(tab).marked.has("Juno in Hana: Fits")
}

test "a busy tab that packs a pair brings back no wiped mark" {
  set_time_limit(120s)
  tab = open_on_a_nest()
  tab.click("Take out Juno")
  in_a_busy_tab(tab, busy => pack_by_hint(busy, "Juno", "Ines"), () => start_afresh(tab))
  expect score(tab) == ["4", "2"] and read_notebook(tab) == Reading { untried: 6, allows: 4 }
}

test "the journal holds only the last hour's saves" {
  set_time_limit(120s)
  tab = open_on_a_nest()
  var counts = List<Int>()
  for _ in 0..3 {
    wait(40m)
    for button in ["Take out Juno", "Undo"] { tab.click(button) }
    counts.push(texts_of(tab).count((place, _) => place.1.starts_with(journal_prefix)))
    expect saved_ledger(tab).taken_in.size == counts.last()
  }

  expect counts == [6, 4, 4]
}

test "a damaged save isn't pieced together from the journal" {
  set_time_limit(120s)
  tab = open_on_a_nest()
  store_text(tab, "dolls", is_heard: each(true, false))
  tab.reload()
  open_batch(tab, 3)
  tab.reload()
  open_batch(tab, 2)
  expect read_notebook(tab) == Reading { untried: 6, allows: 4 }
}

// The disk has only the `written` texts. The area :unsent is put back a moment after the page
// opens.
fn open_after_a_kill(tab: BrowserTab, written: Texts) -> BrowserTab {
  var restored = copy written
  for place, text in texts_of(tab) {
    if place.0 == :unsent { restored[place] = text }
  }

  wait(2s)
  reopened = open_with_storage(written, "reopened")
  hear(reopened, written, restored)
  wait(1s)
  reopened
}

test "whatever was saved comes back after a kill, however little of it was on the disk" {
  set_time_limit(300s)
  move = each(Move.all)
  tab = open_on_a_nest()
  var written = texts_of(tab)
  if each(true, false) { written.retain((place, _) => place.1 == "odd-dolls-muted") }
  make(tab, move)
  reopened = open_after_a_kill(tab, written)
  expect reopened.texts(css(".eyebrow")) == tab.texts(css(".eyebrow"))
  expect_made(reopened, [move])
}

test "what's saved in place of a damaged save comes back too, and ends the notice" {
  set_time_limit(120s)
  var written = Texts()
  written[(:local, save_key)] = "dolls"
  tab = open_with_storage(written, "tab")
  expect tab.count(css(".notice")) == 1
  tab.click("Send off 3 nests")
  reopened = open_after_a_kill(tab, written)
  reopened.click("Batches")
  expect reopened.texts(css(".order:nth-child(1) small")) == ["3 dolls, sent in 3"]
  expect reopened.count(css(".notice")) == 0
}

test "a text in the journal that can't be read changes nothing, and goes at the next save" {
  set_time_limit(120s)
  tab = open_on_batch(2)
  pack(tab, "Juno", "Hana")
  tab.store(:unsent, "odd-dolls/broken", "dolls")
  wait(1s)
  expect tab.is_enabled("Undo")
  for _ in 0..2 {
    expect listed_nests(tab) == ["Hana Juno", "Ines", "Katya"] and tab.count(role(:alert)) == 0
    tab.reload()
  }

  expect tab.stored(:unsent, "odd-dolls/broken") == "dolls"
  tab.click("Take out Juno")
  expect tab.stored(:unsent, "odd-dolls/broken") is none
}

// These are as the first version with a journal saved them, so they mustn't be brought up to date.
const save_with_a_journal =
  `{"current":2,"batches":[],"entries":{"odd-dolls/a":"2027-01-08T09:00:00Z"},"turn":1}`

const juno_put_in_hana = concat([
  `{"turn":2,"saved_at":"2027-01-08T09:00:05Z","deed":{"changed":[2,{"nests_before":[],`,
  `"nests_after":[{"inner":2,"outer":0,"pose":{"x":0,"y":0,"angle":0}}],`,
  `"marks":{"fits":[{"inner":2,"outer":0,"pose":{"x":0,"y":0,"angle":0}}],"dead_ends":[]},`,
  `"wiped":{"fits":[],"dead_ends":[]},"finds":[],"fewest":2,"best_sent":3,"fresh_starts":0}]}}`,
]).utf8_lossy()

test "a save that's only in the journal is taken in, and isn't made a second time" {
  set_time_limit(120s)
  tab = open_on_save(save_with_a_journal)
  expect batch_shown(tab) == 2 and score(tab)[0] == "4"
  tab.store(:unsent, "odd-dolls/b", juno_put_in_hana)
  wait(1s)
  expect listed_nests(tab) == ["Hana Juno", "Ines", "Katya"]
  expect read_notebook(tab)
    == Reading { untried: 5, marked: ["Juno in Hana: Fits, packed now"], allows: 3 }

  tab.click("Take out Juno")
  tab.reload()
  expect score(tab)[0] == "4"
  tab.click("Batches")
  expect tab.texts(css(".order:nth-child(2) small")) == ["4 dolls, sent in 3"]
}

const batch_3_opened = `{"turn":3,"saved_at":"1970-01-01T00:00:00Z","deed":{"opened":3}}`

test "a save that comes before its time waits a moment for the one before it, but not for ever" {
  set_time_limit(120s)
  tab = open_on_save(save_with_a_journal)
  tab.store(:unsent, "odd-dolls/c", batch_3_opened)
  wait(150ms)
  expect batch_shown(tab) == 2
  if each(true, false) { tab.store(:unsent, "odd-dolls/b", juno_put_in_hana) } else { wait(100ms) }
  expect batch_shown(tab) == 3
}

test "the save and the journal are written under the names that older pages read" {
  set_time_limit(120s)
  tab = open_on_save(save_with_a_journal)
  open_batch(tab, 3)
  [key] = tab.stored_keys(:unsent) else panic("one save was made")
  (save, line) = (json.parse(saved_text(tab)), json.parse(tab.stored(:unsent, key) else ""))
  expect save.at("turn").int() == 2 and line.at("turn").int() == 2
  expect save.at("entries").at(key).text() == line.at("saved_at").text()
  expect line.at("deed").at("opened").int() == 3
}
