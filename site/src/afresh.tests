// Starting a batch afresh.
import test_tabs { BrowserTab, css, open_tab, wait }
import ./batch { Batch }
import ./ledger { Progress }
import ./notebook { Notebook }
import ./packing { Pair }
import ./player {
  Reading, advice, angle, drag_over, is_in_sight, listed_nests, open_batch, open_on_batch, pack,
  pack_the_fewest, phone, pick, read_notebook, read_open_notebook, score, start_afresh, try_entry,
  try_in,
}
import ./samples { yana_in_sonya }
import ./stored { ledger_of, saved_ledger, saved_text, store_ledger, store_text }

with test_tabs

const question = css("dialog.confirm")

fn give_up_on_ines(tab: BrowserTab) {
  try_in(tab, "Ines", "Hana")
  tab.click("Hint")
  tab.click("Put back")
}

fn expect_asked(tab: BrowserTab, batch: Int, marks: Str) {
  expect tab.texts(css("dialog.confirm :is(h2, p)")) == [
    "Start batch {batch} afresh?",
    "{marks} will go, and every doll will stand alone. Your best score stays. This can't be undone.",
  ]
}

test "Start afresh is disabled just while every entry is Untried" {
  set_time_limit(120s)
  tab = open_on_batch(2)
  tab.click("Notebook")
  expect tab.is_disabled("Start afresh")
  tab.click("Close")
  give_up_on_ines(tab)
  tab.click("Notebook")
  tab.click("Start afresh")
  expect_asked(tab, 2, "1 mark")
  tab.click("Yes, start afresh")
  expect tab.count(css("dialog")) == 0 and advice(tab) == "Batch 2 has been started afresh."
  tab.click("Notebook")
  expect read_open_notebook(tab) == Reading { untried: 6, allows: 4 }
  expect tab.is_disabled("Start afresh")
}

test "declining, or Escape, returns to the notebook with nothing changed" {
  set_time_limit(120s)
  tab = open_on_batch(2)
  give_up_on_ines(tab)
  pack(tab, "Juno", "Hana")
  before = saved_text(tab)
  tab.click("Notebook")
  for is_escape in [false, true] {
    tab.click("Start afresh")
    expect_asked(tab, 2, "2 marks")
    if is_escape { tab.press("escape") } else { tab.click("Keep my marks") }
    expect tab.count(question) == 0 and tab.is_focused("Start afresh")
    expect read_open_notebook(tab).marked
      == ["Ines in Hana: No way found", "Juno in Hana: Fits, packed now"]
  }

  tab.click("Close")
  expect listed_nests(tab) == ["Hana Juno", "Ines", "Katya"] and saved_text(tab) == before
  tab.click("Undo")
  expect listed_nests(tab) == ["Hana", "Ines", "Juno", "Katya"]
}

test "the question counts the entries that show a mark, whatever was saved" {
  set_time_limit(120s)
  tab = open_on_batch(7)

  // One pair has both marks, one is known to fit, one is listed twice, and one has no entry.
  dead_ends =
    [(6, 1), (8, 0), (1, 0), (1, 0), (0, 1)].map(((inner, outer)) => Pair { inner, outer })
  ledger = ledger_of(7, Progress { finds: [yana_in_sonya], notebook: Notebook { dead_ends } })
  store_ledger(tab, ledger)
  tab.click("Notebook")
  expect read_open_notebook(tab).marked == ["Sonya in Rosa: No way found", "Yana in Sonya: Fits"]
  tab.click("Start afresh")
  expect_asked(tab, 7, "2 marks")
}

test "a fresh start empties the dolls, the notebook and Undo, and keeps the best score" {
  set_time_limit(120s)
  tab = open_on_batch(2)
  pack(tab, "Juno", "Ines")
  pack(tab, "Katya", "Hana")
  tab.click("Send off 2 nests")
  tab.click("Back to the shelves")
  start_afresh(tab)
  for _ in 0..2 {
    expect score(tab) == ["4", "2"] and tab.is_disabled("Undo")
    expect read_notebook(tab) == Reading { untried: 6, allows: 4 }
    tab.click("Batches")
    expect tab.texts(css(".order:nth-child(2) small")) == ["4 dolls, sent in 2 ★"]
    tab.reload()
  }
}

test "after a fresh start a pair has to be tried as it was the first time, and is marked as usual" {
  set_time_limit(120s)
  tab = open_on_batch(2)
  pack(tab, "Juno", "Ines")
  start_afresh(tab)
  pick(tab, "Juno")
  expect tab.count(css(".tag")) == 0
  pick(tab, "Ines")
  expect angle(tab) == "0"
  for _ in 0..6 {
    expect tab.is_disabled("Close her up")
    tab.click("Turn right")
  }

  expect tab.is_enabled("Close her up")
  tab.click("Put back")
  tab.reload()
  expect read_notebook(tab) == Reading { untried: 5, marked: ["Juno in Ines: Fits"], allows: 3 }
  pick(tab, "Juno")
  expect tab.count(css(".tag")) == 1
}

test "a fresh start changes no other batch" {
  set_time_limit(120s)
  tab = open_tab("/")
  pack(tab, "Cleo", "Agata")
  open_batch(tab, 3)
  pack_the_fewest(tab)
  start_afresh(tab)
  expect score(tab)[0] == "6" and read_notebook(tab) == Reading { untried: 15, allows: 6 }
  open_batch(tab, 1)
  expect listed_nests(tab) == ["Agata Cleo", "Bruna"]
  expect read_notebook(tab).marked == ["Cleo in Agata: Fits, packed now"]
}

// This is as the last version without a notebook saved it, so it mustn't be brought up to date.
const sent_with_a_find = concat([
  `{"current":817,"batches":[[817,{"fits":[],`,
  `"finds":[{"inner":5,"outer":2,"pose":{"x":26,"y":-30,"angle":0}}],"fewest":3,"best_sent":3}]]}`,
]).utf8_lossy()

test "a find that lowered the target still counts, but is Untried until she clears again" {
  set_time_limit(180s)
  tab = open_tab("/")
  store_text(tab, sent_with_a_find)
  tab.reload()
  expect read_notebook(tab).marked == ["Rosa in Olga: Fits"]
  start_afresh(tab)
  tab.click("Send off 9 nests")
  tab.reload()
  expect score(tab) == ["9", "3"] and read_notebook(tab) == Reading { untried: 36, allows: 9 }
  tab.click("Batches")
  expect tab.texts(css(".others small")) == ["sent in 3 ★"]
  tab.click("Close")

  try_in(tab, "Rosa", "Olga")
  expect advice(tab) == "Rosa clears Olga's wall all the way round!"
  tab.reload()
  expect read_notebook(tab).marked == ["Rosa in Olga: Fits"]
}

test "while the storage is full, a fresh start still holds in its own tab" {
  set_time_limit(120s)
  tab = open_on_batch(2)
  pack(tab, "Juno", "Hana")
  tab.set_storage_full(true)
  start_afresh(tab)
  give_up_on_ines(tab)
  expect read_notebook(tab)
    == Reading { untried: 5, marked: ["Ines in Hana: No way found"], allows: 4 }
}

test "on a phone, the keyboard alone starts afresh, and the whole question is in sight" {
  set_time_limit(180s)
  tab = open_on_batch(8, window: phone)
  pack_the_fewest(tab)
  for key in ["tab", "enter", "tab", "tab"] { tab.press(key) }
  expect tab.is_focused("Start afresh") and is_in_sight(tab, "Start afresh", phone)

  // Escape closes only the question, and so does a second Enter.
  for key in ["enter", "escape", "enter", "enter", "space"] { tab.press(key) }
  wait(1s)
  expect_asked(tab, 8, "8 marks")
  for part in [question, css("dialog.confirm h2"), css("dialog.confirm p"), "Yes, start afresh"] {
    expect is_in_sight(tab, part, phone)
  }

  for key in ["tab", "enter"] { tab.press(key) }
  wait(1s)
  expect score(tab)[0] == "12" and tab.is_focused("Notebook")
  expect is_in_sight(tab, css("#advice"), phone)
  expect read_notebook(tab) == Reading { untried: 66, allows: 12 }
}

test "on a phone that was scrolled down to the slip, a fresh start brings the shelves into sight" {
  set_time_limit(180s)
  window = (390, 500)
  tab = open_on_batch(8, window: window)
  pack_the_fewest(tab)
  tab.scroll_by(css("aside"), 0.0, 300.0)
  wait(1s)
  expect not is_in_sight(tab, css("h1"), window)
  start_afresh(tab)
  wait(1s)
  expect is_in_sight(tab, css("main"), window)
}

test "another tab on the batch starts afresh too, with its bench and Undo cleared" {
  set_time_limit(180s)
  (first, second) = (open_on_batch(2), open_on_batch(2))

  // Its nests don't change, and the second time round its batch has been started afresh before.
  for _ in 0..2 {
    pack(second, "Juno", "Hana")
    second.click("Unpack all")
    try_in(second, "Ines", "Hana")
    start_afresh(first)
    expect second.count(css("#bench")) == 0 and second.is_disabled("Undo")
    expect advice(second) == "Batch 2 has been started afresh."
    expect read_notebook(second) == Reading { untried: 6, allows: 4 }
    pack(second, "Katya", "Hana")
    for tab in [first, second] {
      expect read_notebook(tab).marked == ["Katya in Hana: Fits, packed now"]
    }

    second.click("Undo")
  }
}

test "a tab on another batch keeps its bench and Undo, and brings back no mark when it saves" {
  set_time_limit(180s)
  (first, second) = (open_on_batch(2), open_on_batch(1))
  pack(first, "Juno", "Hana")
  pack(second, "Cleo", "Bruna")
  try_in(second, "Bruna", "Agata")
  start_afresh(first)
  expect second.count(css("#bench")) == 1
  second.click("Undo")
  open_batch(second, 2)
  for tab in [first, second] {
    expect read_notebook(tab) == Reading { untried: 6, allows: 4 }
  }
}

fn sleep_through_a_fresh_start(tab: BrowserTab) {
  var elsewhere = saved_ledger(tab)
  elsewhere.start_afresh(Batch(2))
  store_ledger(tab, elsewhere, is_heard: false)
}

type StaleMove = tap | drop | entry | close_up | turn | hint | undo | send | reopen

test "a tab that slept through a fresh start brings back no mark, whatever it does next" {
  set_time_limit(300s)
  move = each(StaleMove.all)
  tab = open_on_batch(2)
  give_up_on_ines(tab)
  pack(tab, "Juno", "Ines")
  tab.click("Unpack all")
  match move {
    :close_up => try_in(tab, "Juno", "Ines")
    :turn | :hint => try_in(tab, "Ines", "Hana")
    :reopen => open_batch(tab, 1)
    else => {}
  }

  sleep_through_a_fresh_start(tab)
  match move {
    :tap => try_in(tab, "Juno", "Ines")
    :drop => {
      drag_over(tab, 2, 1)
      tab.pointer_up()
    }
    :entry => try_entry(tab, "Juno", "Ines")
    :close_up => tab.click("Close her up")
    :turn => for _ in 0..24 { tab.click("Turn right") }
    :hint => tab.click("Hint")
    :undo => tab.click("Undo")
    :send => for button in ["Send off 4 nests", "Keep packing"] { tab.click(button) }
    :reopen => open_batch(tab, 2)
  }

  expect tab.count(css("#bench")) == 0 and tab.is_disabled("Undo")
  expect read_notebook(tab) == Reading { untried: 6, allows: 4 }
  pack(tab, "Katya", "Hana")
  tab.reload()
  expect read_notebook(tab).marked == ["Katya in Hana: Fits, packed now"]
}

test "the question follows another tab's marks, and goes when they do" {
  set_time_limit(180s)
  (asker, other) = (open_on_batch(2), open_on_batch(2))
  give_up_on_ines(asker)
  for button in ["Notebook", "Start afresh"] { asker.click(button) }
  pack(other, "Juno", "Hana")
  expect_asked(asker, 2, "2 marks")
  start_afresh(other)
  expect asker.count(question) == 0 and asker.is_disabled("Start afresh")
  give_up_on_ines(other)
  expect asker.count(question) == 0 and asker.is_enabled("Start afresh")
}

test "a tab that slept wipes no more marks than it asked about, and loses no score" {
  set_time_limit(180s)
  is_asking = each(false, true)
  tab = open_on_batch(2)
  give_up_on_ines(tab)
  tab.click("Notebook")
  if is_asking { tab.click("Start afresh") }

  var elsewhere = saved_ledger(tab)
  edit progress = elsewhere.batches.get_or_insert(2, Progress {})
  progress.notebook.dead_ends.push(Pair { inner: 3, outer: 1 })
  progress.note_sent(3)
  elsewhere.batches[7] = Progress { finds: [yana_in_sonya], best_sent: 5 }
  store_ledger(tab, elsewhere, is_heard: false)
  tab.click(if is_asking { "Yes, start afresh" } else { "Start afresh" })
  expect_asked(tab, 2, "2 marks")
  expect saved_ledger(tab) == elsewhere

  tab.click("Yes, start afresh")
  kept = saved_ledger(tab)
  expect kept.progress(2) == Progress { fewest: 2, best_sent: 3, fresh_starts: 1 }
  expect kept.progress(7) == elsewhere.progress(7)
}
