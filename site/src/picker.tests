import random
import test_tabs { BrowserTab, css, open_tab, wait }
import ./ledger { Ledger, Progress }
import ./player {
  batch_shown, is_in_sight, listed_nests, open_batch, open_on_batch, pack, pack_the_fewest, score,
  try_in,
}
import ./stored { store_ledger }

with test_tabs

test "a batch is opened by its card" {
  tab = open_tab("/")
  tab.click("Batches")
  expect tab.attribute(css(".order:nth-child(4) .portrait .doll"), "data-name") == "Vera"
  tab.click(css(".order:nth-child(4)"))
  expect tab.texts(css("aside h2")) == ["Head over heels"] and score(tab) == ["6", "3"]
}

test "a number that isn't a batch's can't be opened" {
  tab = open_tab("/")
  tab.click("Batches")
  for text in ["", "0", "10000", "two"] {
    tab.type("Batch number", text)
    expect tab.is_disabled("Open")
  }
}

test "a freshly cast batch comes with a packing that meets its target" {
  set_time_limit(120s)
  tab = open_on_batch(9)
  expect tab.texts(css(".eyebrow")) == ["Batch 9 · 9 dolls"] and score(tab) == ["9", "3"]
  tab.click("Show fewest")
  expect tab.count(css(".crate li")) == 3 and tab.count(css(".crate .doll")) == 9
  tab.click("Pack them this way")
  expect score(tab) == ["3", "3"]
}

// What the open order book lists after the chosen batches.
fn others_listed(tab: BrowserTab) -> List<Text> { tab.texts(css(".order"))[8..] }

fn send_the_fewest(tab: BrowserTab) {
  pack_the_fewest(tab)
  tab.click("Send them off")
  tab.click("Back to the shelves")
}

test "cast batches that were sent are listed in order, and pressing one opens it" {
  set_time_limit(180s)
  tab = open_on_batch(10)
  tab.click("Send off 12 nests")
  tab.click("Keep packing")
  open_batch(tab, 9)
  send_the_fewest(tab)
  open_batch(tab, 11)
  tab.reload()
  tab.click("Batches")
  expect others_listed(tab) == ["Batch 9 sent in 3 ★", "Batch 10 sent in 12"]
  tab.click(css(".order", showing: "Batch 9"))
  expect tab.texts(css(".eyebrow")) == ["Batch 9 · 9 dolls"] and score(tab) == ["3", "3"]
}

test "a star is lost when a find lowers the target" {
  set_time_limit(180s)
  tab = open_on_batch(817)
  send_the_fewest(tab)
  tab.click("Batches")
  expect others_listed(tab) == ["Batch 817 sent in 4 ★"]
  tab.click("Close")
  tab.click("Unpack all")
  try_in(tab, "Rosa", "Olga")
  tab.click("Put back")
  tab.click("Batches")
  expect others_listed(tab) == ["Batch 817 sent in 4"]
}

// The saves are in no order, and some are of batches that weren't sent or don't exist.
test "every score that's saved is shown once, in order, with a star just for the fewest" {
  set_time_limit(180s)
  count = each(0, 1, 20, 600)
  var rng = random.new(count), ledger = Ledger {}
  edges: List<Int> = if count > 1 { [10_000, 9999, 9, 8, 1, 0, -3] } else { [] }
  for number in edges + List.filled_by(count, _ => rng.between(1, last_batch)) {
    is_sent = edges.has(number) or rng.chance(0.8)
    best_sent: Int? = if is_sent { rng.between(3, 5) } else { none }
    ledger.batches[number] = Progress { fewest: rng.between(3, 4), best_sent }
  }

  var expected = List<Text>()
  for number in 1..=9999 {
    saved = ledger.batches.get(number) else continue
    best = saved.best_sent else continue
    expected.push("{number}: {best}{if best > saved.fewest { "" } else { " ★" }}")
  }

  tab = open_tab("/")
  store_ledger(tab, ledger)
  tab.click("Batches")
  shown = tab.texts(css(".order")).filter_map(card => {
    number = try card.replace(".", "").words().list().first_where(word => word.to_int() is not none)
    "{number}: {try card.cut_text("sent in ").1}"
  })

  expect shown == expected
}

fn send_all_elsewhere(tab: BrowserTab, last: Int) {
  var ledger = Ledger {}
  for number in 9..=last {
    ledger.batches[number] = Progress { fewest: 3, best_sent: 3 + number % 2 }
  }

  store_ledger(tab, ledger)
}

test "the field for a number stays in sight and before the list, with hundreds listed" {
  set_time_limit(180s)
  (width, height) = each((1280, 800), (390, 800), (800, 390))
  tab = open_tab("/")
  tab.resize(width, height)
  send_all_elsewhere(tab, 500)
  tab.click("Batches")
  for card in [".orders:not(.others) > :first-child", ".others > :last-child"] {
    tab.focus(css(card))
    wait(1s)
    (sheet, field) = (tab.bounding_box(css("dialog")), tab.bounding_box("Batch number"))
    expect sheet.y <= field.y and field.y + field.height <= sheet.y + sheet.height
    expect not tab.overflows_horizontally(css("dialog"))
  }

  tab.press_in(css(".orders:not(.others) > :last-child"), "tab")
  expect tab.is_focused("Batch number")
}

test "choosing the batch that a tab is on counts as opening it, and leaves its nests and Undo alone" {
  set_time_limit(120s)
  first = open_on_batch(2)
  pack(first, "Juno", "Hana")
  _ = open_on_batch(3)
  if each(true, false) {
    first.click("Batches")
    first.click(css(".order:nth-child(2)"))
  } else {
    open_batch(first, 2)
  }

  expect listed_nests(first) == ["Hana Juno", "Ines", "Katya"] and first.is_enabled("Undo")
  first.reload()
  expect first.texts(css(".eyebrow")) == ["Batch 2 · 4 dolls"] and score(first)[0] == "3"
}

type Way = card | number | next_batch

fn choose(tab: BrowserTab, way: Way, number: Int) {
  match way {
    :card => for target in ["Batches", css(".order:nth-child({number})")] { tab.click(target) }
    :number => open_batch(tab, number)
    :next_batch => {
      open_batch(tab, number - 1)
      for target in [css(".send"), "Next batch"] { tab.click(target) }
    }
  }
}

test "a reload shows the batch that was chosen last, in any way and whichever the tabs were on" {
  set_time_limit(120s)
  tabs = [open_tab("/"), open_tab("/")]
  for tab in tabs { open_batch(tab, each(2, 3)) }
  chosen = each(2, 3)
  choose(tabs[0], each(Way.all), chosen)
  for tab in tabs {
    tab.reload()
    expect tab.texts(css(".eyebrow"))[0].starts_with("Batch {chosen} ")
  }
}

test "with nothing typed, Open goes to the next batch that has no card, if there is one" {
  set_time_limit(180s)
  (from, to) = each((1, 9), (8, 9), (817, 818), (9999, 9999))
  tab = open_on_batch(from)
  for button in ["Batches", "Open"] { tab.click(button) }
  expect batch_shown(tab) == to and tab.count(css("dialog")) == 0
}

test "on a phone that was scrolled down to the slip, a batch opens in sight, however it's chosen" {
  set_time_limit(120s)
  window = (390, 500)
  tab = open_tab("/")
  tab.resize(window.0, window.1)
  tab.scroll_by(css("aside"), 0.0, 300.0)
  wait(1s)
  expect not is_in_sight(tab, css("h1"), window)
  choose(tab, each(Way.all), 2)
  wait(1s)
  expect batch_shown(tab) == 2 and is_in_sight(tab, css("main"), window)
}
