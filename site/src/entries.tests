// Trying a pair by pressing its entry in the notebook.
import test_tabs { BrowserTab, css, open_tab, wait }
import ./batch { Batch }
import ./ledger { Progress }
import ./player {
  Reading, advice, drag_over, is_in_sight, listed_nests, open_on_batch, pack, pack_the_fewest,
  phone, read_notebook, read_open_notebook, score, try_entry, try_in, turn_until_clear,
}
import ./samples { upright }
import ./stored { ledger_of, store_ledger }

with test_tabs

test "trying a pair changes no nest, and closing her up brings out the doll who was named" {
  set_time_limit(180s)
  tab = open_on_batch(2)
  pack(tab, "Juno", "Hana")
  expect read_notebook(tab).allows == 3
  try_entry(tab, "Juno", "Ines")
  expect turn_until_clear(tab) and advice(tab) == "Juno clears Ines's wall all the way round!"
  tab.click("Put back")
  expect read_open_notebook(tab).allows == 3 and listed_nests(tab) == ["Hana Juno", "Ines", "Katya"]

  warning = " Juno will come out if you close Katya up."
  tab.click("Katya in Hana: Untried")
  expect advice(tab).ends_with(warning)
  tab.click("Turn right")
  expect advice(tab) == "Katya clears Hana's wall all the way round!" + warning
  tab.click("Close her up")
  expect listed_nests(tab) == ["Hana Katya", "Ines", "Juno"] and read_notebook(tab).allows == 2

  drag_over(tab, 2, 1)
  tab.pointer_up()
  expect listed_nests(tab) == ["Hana Katya", "Ines Juno"] and score(tab) == ["2", "2"]
  for _ in 0..2 { tab.click("Undo") }
  expect listed_nests(tab) == ["Hana Juno", "Ines", "Katya"]
  expect read_notebook(tab).marked
    == ["Juno in Hana: Fits, packed now", "Juno in Ines: Fits", "Katya in Hana: Fits"]
}

fn move_in(tab: BrowserTab, inner: Str, outer: Str) {
  try_entry(tab, inner, outer)
  expect turn_until_clear(tab)
  tab.click("Close her up")
}

test "she moves with all that she holds, even within her own nest, in one step for Undo" {
  set_time_limit(180s)
  tab = open_on_batch(3)
  pack_the_fewest(tab)
  nests: List<Text> = ["Olga Queenie Tilda", "Petra Rosa Sonya"]
  expect listed_nests(tab) == nests
  packed = ["Queenie in Olga", "Rosa in Petra", "Sonya in Rosa", "Tilda in Queenie"].map(
    pair => "{pair}: Fits, packed now"
  )
  expect read_notebook(tab) == Reading { untried: 11, marked: packed, allows: 2 }
  tab.click("Notebook")
  expect packed.all(entry => tab.is_disabled(entry)) and tab.count(css(".entry:disabled")) == 4
  tab.click("Close")

  move_in(tab, "Rosa", "Olga")
  expect listed_nests(tab) == ["Olga Rosa Sonya", "Petra", "Queenie Tilda"]
  tab.click("Undo")
  expect listed_nests(tab) == nests
  move_in(tab, "Tilda", "Olga")
  expect listed_nests(tab) == ["Olga Tilda", "Petra Rosa Sonya", "Queenie"]
}

test "a pair with no way found can be tried again, and is Fits for good if she clears" {
  set_time_limit(180s)
  tab = open_on_batch(7)
  try_in(tab, "Yana", "Sonya")
  tab.click("Hint")
  tab.click("Put back")
  expect read_notebook(tab).marked == ["Yana in Sonya: No way found"]
  try_entry(tab, "Yana", "Sonya")
  expect turn_until_clear(tab)
  tab.click("Put back")
  tab.reload()
  expect read_notebook(tab) == Reading { untried: 35, marked: ["Yana in Sonya: Fits"], allows: 8 }
  tab.click("Show fewest")
  expect tab.has_text(css("dialog p"), "the 22 pairs")
  tab.click("Back to the shelves")
  try_in(tab, "Yana", "Sonya")
  expect not tab.is_disabled("Close her up")
}

test "only a pair from the notebook goes back to it, by the button or by Escape, even after a hint" {
  set_time_limit(120s)
  tab = open_tab("/")
  try_entry(tab, "Bruna", "Agata")
  tab.click("Hint")
  tab.press("escape")
  expect tab.is_focused("Bruna in Agata: Fits")
  tab.click("Close")
  try_in(tab, "Bruna", "Agata")
  tab.click("Put back")
  expect tab.count(css("dialog, #bench")) == 0
}

test "in a tab that slept, closing her up never brings out a doll who wasn't named" {
  set_time_limit(120s)
  tab = open_tab("/")
  try_entry(tab, "Bruna", "Agata")
  expect turn_until_clear(tab)
  store_ledger(tab, ledger_of(1, Progress { fits: [upright(2, 0)] }), is_heard: false)
  tab.click("Close her up")
  expect listed_nests(tab) == ["Agata Cleo", "Bruna"] and tab.count(css("#bench")) == 0
}

test "the arrow keys walk the chart, past the pairs that are packed" {
  set_time_limit(120s)
  tab = open_on_batch(2)
  pack(tab, "Juno", "Hana")
  tab.click("Notebook")
  tab.focus("Ines in Hana: Untried")
  for (key, entry) in [
    ("up", "Ines in Hana"), ("down", "Katya in Hana"), ("right", "Katya in Ines"),
    ("up", "Juno in Ines"), ("left", "Ines in Hana"), ("end", "Katya in Juno"),
  ] {
    tab.press(key)
    expect tab.is_focused("{entry}: Untried")
  }
}

test "on a phone, each of 66 entries names its dolls, can be pressed, and is come back to" {
  set_time_limit(300s)
  inner = each(1..12)
  batch = Batch(8)
  tab = open_on_batch(8, window: phone)
  wait(1s)
  tab.click("Notebook")
  expect is_in_sight(tab, css("dialog h2"), phone)
  expect not tab.overflows_horizontally(css("dialog"))
  expect tab.count(css(".entry")) == 66
  row = css("tbody tr:nth-child({inner}) th b")
  for outer in 0..inner {
    entry = "#entry-{inner}-{outer}"
    expect tab.texts(css("{entry} .host-name")) == ["in {batch.name(outer)}"]
    expect tab.attribute(css("{entry} .doll"), "data-name") == batch.name(outer)
    box = tab.bounding_box(css(entry))
    expect box.width >= 44.0 and box.height >= 44.0

    tab.click(css(entry))
    expect tab.attribute(css("#bench .open"), "data-name") == batch.name(outer)
    expect tab.attribute(css("#bench .guest .doll"), "data-name") == batch.name(inner)
    tab.click("Put back")
    expect tab.is_focused(css(entry)) and is_in_sight(tab, css(entry), phone)
    expect tab.texts(row) == [batch.name(inner)]
      and is_in_sight(tab, row, phone)
      and is_in_sight(tab, "Close", phone)
  }
}

test "with the keyboard alone, a pair is chosen in the notebook, put back and closed up" {
  set_time_limit(180s)
  tab = open_on_batch(8, window: phone)
  wait(1s)
  for _ in 0..40 {
    if not tab.is_focused("Notebook") { tab.press("tab") }
  }

  for key in ["enter", "tab", "tab"] { tab.press(key) }
  for _ in 0..10 { tab.press("down") }
  expect tab.is_focused("Katya in Zoya: Untried")
  for key in ["enter", "escape", "space"] { tab.press(key) }
  wait(1s)
  expect tab.is_focused(css("#bench")) and is_in_sight(tab, css("#bench"), phone)
  tab.press("enter")
  expect score(tab)[0] == "11" and listed_nests(tab)[0] == "Zoya Katya"
}

test "on a phone that was scrolled down to the slip, an entry brings the whole bench into sight" {
  set_time_limit(180s)
  tab = open_on_batch(8, window: phone)
  wait(1s)
  window = each(phone, (390, 500))
  tab.resize(window.0, window.1)
  tab.scroll_by(css("aside"), 0.0, 300.0)
  wait(1s)
  expect not is_in_sight(tab, css("h1"), window)
  try_entry(tab, "Agata", "Zoya")
  wait(1s)
  expect is_in_sight(tab, css("#bench"), window) and is_in_sight(tab, "Put back", window)
}

test "Hint is off while the nests match the fewest found, on the bench too" {
  set_time_limit(120s)
  tab = open_tab("/")
  pack_the_fewest(tab)
  expect tab.is_disabled("Hint")
  try_entry(tab, "Cleo", "Agata")
  expect tab.is_enabled("Close her up") and tab.is_disabled("Hint")
  expect tab.texts(css("#advice small")) == ["Bruna will come out if you close Cleo up."]
  tab.click("Close her up")
  expect listed_nests(tab) == ["Agata Cleo", "Bruna"] and score(tab) == ["2", "1"]
  expect tab.is_enabled("Hint")
}
