// What happens to a fit that the search missed. In batch 817 Rosa goes upright into Olga, which
// brings the fewest found from 4 nests down to 3.
import json
import test_tabs { BrowserTab, css, wait }
import ./ledger { Ledger, Progress }
import ./packing { Fit }
import ./player {
  advice, dial, drag_over, drag_ring, listed_nests, open_batch, open_on_batch, pack, score, try_in,
  turn_until_clear,
}
import ./samples { rosa_in_olga, upright, yana_in_sonya }
import ./stored { ledger_of, saved_ledger, store_ledger, store_text }

with test_tabs

const news_of_rosa = "Nobody knew that Rosa fits in Olga! You've lowered the fewest found."

test "a find lowers the target for good, and the page says so and shows the new placements" {
  set_time_limit(180s)
  tab = open_on_batch(817)
  expect score(tab) == ["9", "4"]
  try_in(tab, "Rosa", "Olga")
  expect advice(tab) == news_of_rosa

  // It's only news once.
  tab.click("Close her up")
  expect advice(tab) == "Rosa is snug inside Olga. Who's next?" and score(tab) == ["8", "3"]
  tab.click("Undo")
  expect score(tab) == ["9", "3"]
  pack(tab, "Rosa", "Olga")
  expect advice(tab) == "Rosa is snug inside Olga. Who's next?"

  tab.click("Unpack all")
  tab.reload()
  expect score(tab) == ["9", "3"]
  tab.click("Show fewest")
  expect tab.count(css(".crate li")) == 3
  expect tab.texts(css(".placements li")).has("Rosa in Olga, upright")
  tab.click("Pack them this way")
  expect score(tab) == ["3", "3"]
}

test "a fit is found as soon as the bench shows her clear" {
  set_time_limit(180s)
  tab = open_on_batch(817)
  try_in(tab, "Rosa", "Olga")
  expect not tab.is_disabled("Close her up") and score(tab) == ["9", "3"]
  expect advice(tab) == news_of_rosa
  tab.click("Put back")
  expect tab.is_disabled("Undo")
  tab.reload()
  expect score(tab) == ["9", "3"]
  tab.click("Show fewest")
  expect tab.count(css(".crate li")) == 3
  expect tab.texts(css(".placements b")).has("Rosa in Olga")
}

test "a find neither adds to Undo nor clears it, and is only news once" {
  set_time_limit(180s)
  tab = open_on_batch(817)
  pack(tab, "Ulla", "Mila")
  try_in(tab, "Rosa", "Olga")
  tab.click("Put back")
  expect score(tab) == ["8", "3"]
  tab.click("Undo")
  expect score(tab) == ["9", "3"] and tab.is_disabled("Undo")
  try_in(tab, "Rosa", "Olga")
  expect advice(tab) == "Rosa clears Olga's wall all the way round!"
}

fn saved_817(tab: BrowserTab) -> Progress { saved_ledger(tab).progress(817) }

// Rosa fits within two degrees of upright, so at ten she lands on the bench stuck.
fn drop_rosa_askew(tab: BrowserTab) {
  drag_over(tab, 5, 2)
  for _ in 0..2 { tab.press("right") }
  tab.pointer_up()
  wait(1s)
  expect tab.is_disabled("Close her up") and score(tab)[1] == "4"
}

type Way = button | held_key | wheel | ring | ring_let_go_near | ring_dragged_past

test "however she comes clear, the find is counted, saved and announced, and nothing else moves" {
  set_time_limit(300s)
  way = each(Way.all)
  tab = open_on_batch(817)
  drop_rosa_askew(tab)
  match way {
    :button => tab.click("Turn left")
    :held_key => {
      tab.key_down("left")
      for _ in 0..2 { tab.key_repeat("left") }
      tab.key_up("left")
    }
    :wheel => for _ in 0..3 { tab.scroll_by(dial, 0.0, -100.0) }
    :ring => drag_ring(tab, [-9.0, -10.0])
    :ring_let_go_near => drag_ring(tab, [-5.0])
    :ring_dragged_past => drag_ring(tab, [-10.0, -40.0])
  }

  if way is :ring | :ring_let_go_near | :ring_dragged_past { tab.pointer_up() }

  // The news has to outlast the rest of the gesture, or nobody could read it.
  expect score(tab) == ["9", "3"] and advice(tab) == news_of_rosa and tab.is_disabled("Undo")
  saved = saved_817(tab)
  expect saved.finds.map(fit => (fit.inner, fit.outer)) == [(5, 2)]
  expect saved.fits.is_empty() and saved.fewest == 3

  // Her new fit is one that a turn stops at, and it isn't news a second time.
  tab.press("d")
  expect advice(tab) != news_of_rosa
  for _ in 0..2 { tab.click("Turn left") }
  expect turn_until_clear(tab)
  expect advice(tab) == "Rosa clears Olga's wall all the way round!"
  expect saved_817(tab) == saved
}

test "a find that drops straight in is announced too" {
  set_time_limit(180s)
  tab = open_on_batch(817)
  drag_over(tab, 5, 2)
  tab.pointer_up()
  expect score(tab) == ["8", "3"] and advice(tab) == news_of_rosa
  expect saved_817(tab).finds.size == 1
}

test "a find that doesn't lower the target is counted without any news" {
  set_time_limit(180s)
  tab = open_on_batch(7)
  try_in(tab, "Yana", "Sonya")
  expect turn_until_clear(tab)
  expect advice(tab) == "Yana clears Sonya's wall all the way round!"
  tab.reload()
  tab.click("Show fewest")
  expect tab.has_text(css("dialog p"), "the 22 pairs")
}

// Another tab has put Rosa in Olga, sent the batch off in 4 nests, and unpacked it again.
fn saved_elsewhere() -> Ledger {
  ledger_of(817, Progress { finds: [rosa_in_olga], fewest: 3, best_sent: 4 })
}

test "another tab's find counts here, even if its nests are the same as these" {
  set_time_limit(180s)
  tab = open_on_batch(817)
  store_ledger(tab, saved_elsewhere())
  expect score(tab) == ["9", "3"]
}

test "a tab that slept through another's find and score doesn't erase them" {
  set_time_limit(180s)
  tab = open_on_batch(817)
  store_ledger(tab, saved_elsewhere(), is_heard: false)
  if each(true, false) {
    pack(tab, "Ulla", "Mila")
    expect listed_nests(tab)[0] == "Mila Ulla" and score(tab) == ["8", "3"]
    expect not advice(tab).starts_with("Nobody knew")
  } else {
    tab.click("Send off 9 nests")
    expect tab.texts(css("dialog p")) == ["They could have gone in 3 nests, which is 6 fewer."]
  }

  kept = saved_817(tab)
  expect kept.finds == [rosa_in_olga] and kept.fewest == 3 and kept.best_sent == 4
}

test "a find that's made again after the browser's storage was cleared is kept" {
  set_time_limit(180s)
  tab = open_on_batch(817)
  pack(tab, "Rosa", "Olga")
  tab.click("Undo")
  store_text(tab, none, is_heard: false)
  pack(tab, "Rosa", "Olga")
  tab.click("Undo")
  open_batch(tab, 1)
  open_batch(tab, 817)
  expect score(tab) == ["9", "3"]
}

test "so is one that's only shown on the bench again" {
  set_time_limit(180s)
  tab = open_on_batch(817)
  try_in(tab, "Rosa", "Olga")
  tab.click("Put back")
  store_text(tab, none, is_heard: false)
  try_in(tab, "Rosa", "Olga")
  expect not tab.is_disabled("Close her up") and saved_817(tab).finds == [rosa_in_olga]
}

test "two tabs that find the same pair save it once, and keep their benches and Undo" {
  set_time_limit(180s)
  tab = open_on_batch(817)
  pack(tab, "Ulla", "Mila")
  drop_rosa_askew(tab)

  elsewhere = ledger_of(817, Progress { ..saved_817(tab), finds: [rosa_in_olga], fewest: 3 })
  store_ledger(tab, elsewhere, is_heard: each(true, false))
  tab.click("Turn left")
  expect advice(tab) == "Rosa clears Olga's wall all the way round!" and score(tab) == ["8", "3"]
  expect saved_817(tab).finds == [rosa_in_olga]
  tab.click("Undo")
  expect score(tab) == ["9", "3"]
}

test "a find counts while the storage is full" {
  set_time_limit(180s)
  tab = open_on_batch(817)
  tab.set_storage_full(true)
  try_in(tab, "Rosa", "Olga")
  expect score(tab) == ["9", "3"] and advice(tab) == news_of_rosa
  tab.click("Put back")
  pack(tab, "Ulla", "Mila")
  expect score(tab) == ["8", "3"]
}

// A saved text, with the nests and the known pairs that it stands for in batch 7. The search finds
// 21 pairs there, and misses Yana in Sonya.
data Save { text: Text?, nests: Int = 9, pairs: Int = 21 }

fn saves_of_batch_7() -> List<Save> {
  [
    Save { text: none },
    Save { text: batch_7_with([upright(8, 0)], []), nests: 8 },
    Save { text: batch_7_with([], [yana_in_sonya]), pairs: 22 },
    Save { text: batch_7_with([upright(8, 0)], [yana_in_sonya]), nests: 8, pairs: 22 },
  ]
}

fn batch_7_with(fits: [Fit], finds: [Fit]) -> Text {
  json.encode(ledger_of(7, Progress { fits, finds, fewest: 3 }))
}

test "whatever is saved elsewhere, a tab has just the nests and the finds that are saved" {
  set_time_limit(300s)
  tab = open_on_batch(7)
  earlier = each(saves_of_batch_7())
  for later in saves_of_batch_7() {
    store_text(tab, earlier.text)
    store_text(tab, later.text)
    expect score(tab) == ["{later.nests}", "3"]
    tab.click("Show fewest")
    expect tab.has_text(css("dialog p"), "the {later.pairs} pairs")
    tab.click("Back to the shelves")
  }
}
