// How a pair gets its mark on the bench, and what the mark then does.
import test_tabs { BrowserTab, css, open_tab }
import ./ledger { Progress }
import ./player {
  Reading, advice, angle, dial, drag_over, drag_ring, listed_nests, open_on_batch, pack, pick,
  read_notebook, try_in, turn_until_clear,
}
import ./samples { yana_in_sonya }
import ./stored { ledger_of, store_ledger }

with test_tabs

test "a pair that's marked Fits comes to the bench clear, and goes straight in at any angle" {
  set_time_limit(180s)
  tab = open_tab("/")
  try_in(tab, "Bruna", "Agata")
  expect tab.is_disabled("Close her up") and turn_until_clear(tab)
  tab.click("Put back")
  tab.reload()
  try_in(tab, "Bruna", "Agata")
  expect not tab.is_disabled("Close her up")
  tab.click("Put back")
  for presses in [0, 5, 18, 36] {
    drag_over(tab, 1, 0)
    for _ in 0..presses { tab.press("right") }
    tab.pointer_up()
    expect listed_nests(tab) == ["Agata Bruna", "Cleo"] and tab.count(css("#bench")) == 0
    tab.click("Undo")
  }
}

fn click_times(tab: BrowserTab, button: Str, count: Int) {
  for _ in 0..count { tab.click(button) }
}

const turn_ines = "Ines is stuck where she's edged in red. Turn the ring."
const no_way_for_ines = "Ines is stuck. No way was found to fit her in Hana."

test "only a whole turn in one visit marks a pair No way found" {
  set_time_limit(180s)
  tab = open_on_batch(2)
  try_in(tab, "Ines", "Hana")
  for button in ["Turn right", "Turn left", "Turn right"] { click_times(tab, button, 12) }
  tab.click("Put back")
  expect read_notebook(tab) == Reading { untried: 6, allows: 4 }

  // The other half of the circle doesn't add to the last visit's.
  try_in(tab, "Ines", "Hana")
  click_times(tab, "Turn left", 12)
  tab.click("Put back")
  try_in(tab, "Ines", "Hana")
  click_times(tab, "Turn right", 23)
  expect advice(tab) == turn_ines
  tab.click("Turn right")
  expect advice(tab) == no_way_for_ines and tab.is_disabled("Undo")
  tab.reload()
  expect read_notebook(tab)
    == Reading { untried: 5, marked: ["Ines in Hana: No way found"], allows: 4 }
  pick(tab, "Ines")
  expect tags(tab) == ["No way found", "", "", ""]
  pick(tab, "Hana")
  expect advice(tab) == no_way_for_ines
}

// The mark that each doll's nest shows, in a batch of four.
fn tags(tab: BrowserTab) -> List<Text> {
  List.filled_by(4, doll => tab.texts(css("#nest-{doll} + .tag")).join(""))
}

test "while a doll is chosen or carried, each other nest shows her mark for its innermost doll" {
  set_time_limit(180s)
  tab = open_on_batch(2)
  for outer in ["Hana", "Ines"] {
    try_in(tab, "Katya", outer)
    tab.click("Hint")
    tab.click("Put back")
  }

  expect tags(tab) == ["", "", "", ""]
  drag_over(tab, 3, 2)
  expect tags(tab) == ["Fits", "No way found", "", ""]
  expect tab.attribute(css("#nest-0"), "aria-describedby")
    == tab.attribute(css(".tag.fits text"), "id")
  expect tab.attribute(css("#nest-2"), "aria-describedby") is none
  tab.press("escape")
  tab.pointer_up()

  // Hana's nest now stands for Juno, whom Katya hasn't tried.
  pack(tab, "Juno", "Hana")
  pick(tab, "Katya")
  expect tags(tab) == ["", "No way found", "", ""]
  pick(tab, "Hana")
  tab.click("Hint")
  tab.click("Put back")
  pick(tab, "Katya")
  expect tags(tab) == ["No way found", "No way found", "", ""]
}

// The bearings that a drag lands on, if each of its jumps is this many degrees.
fn jumps_of(degrees: F64, count: Size) -> List<F64> {
  List.filled_by(count, jump => F64(jump + 1) * degrees)
}

test "the buttons, the keys, the wheel and the ring add up to a whole turn, in both directions" {
  set_time_limit(180s)
  tab = open_on_batch(2)
  try_in(tab, "Ines", "Hana")
  click_times(tab, "Turn right", 2)
  drag_ring(tab, jumps_of(-80.0, 4))
  tab.pointer_up()
  tab.click("Turn left")
  for _ in 0..3 { tab.scroll_by(dial, 0.0, -100.0) }
  for key in ["left", "w", "down", "down", "down"] { tab.press(key) }
  expect angle(tab) == "32" and advice(tab) == turn_ines
  tab.press("down")
  expect advice(tab) == no_way_for_ines
}

test "a fast drag once round the ring settles a pair either way" {
  set_time_limit(180s)
  whole_turn = each(jumps_of(45.0, 8), jumps_of(-120.0, 3))
  tab = open_on_batch(4)
  try_in(tab, "Zoya", "Wanda")
  drag_ring(tab, whole_turn)
  tab.pointer_up()
  expect advice(tab) == "Zoya clears Wanda's wall all the way round!"

  // She's then free to be turned away again.
  drag_ring(tab, [90.0])
  tab.pointer_up()
  expect advice(tab) == "Zoya is stuck where she's edged in red. Turn the ring."
  tab.click("Put back")
  try_in(tab, "Wanda", "Vera")
  drag_ring(tab, whole_turn)
  tab.pointer_up()
  expect advice(tab) == "Wanda is stuck. No way was found to fit her in Vera."
  expect read_notebook(tab).marked == ["Wanda in Vera: No way found", "Zoya in Wanda: Fits"]
}

test "a hint on the bench marks the pair either way, and leaves Undo alone" {
  set_time_limit(180s)
  tab = open_on_batch(2)
  pack(tab, "Juno", "Hana")
  try_in(tab, "Katya", "Ines")
  tab.click("Hint")
  tab.click("Undo")
  try_in(tab, "Katya", "Hana")
  tab.click("Hint")
  expect tab.is_disabled("Undo")
  tab.reload()
  expect read_notebook(tab).marked
    == ["Juno in Hana: Fits", "Katya in Hana: Fits", "Katya in Ines: No way found"]
}

test "when a tab would say that there's no way, another tab's fit wins, even if this one slept" {
  set_time_limit(300s)
  (is_heard, is_hint) = (each(true, false), each(true, false))
  tab = open_on_batch(7)
  try_in(tab, "Yana", "Sonya")
  if not is_hint {
    drag_ring(tab, jumps_of(-50.0, 7))
    tab.pointer_up()
  }

  store_ledger(tab, ledger_of(7, Progress { finds: [yana_in_sonya] }), is_heard: is_heard)
  expect tab.is_disabled("Close her up")
  if is_hint {
    tab.click("Hint")
  } else {
    for _ in 0..2 { tab.press("left") }
  }

  expect advice(tab) == "Yana clears Sonya's wall all the way round!"
  tab.reload()
  expect read_notebook(tab).marked == ["Yana in Sonya: Fits"]
}

test "two tabs that mark pairs at once keep each other's marks, and their own benches and Undo" {
  set_time_limit(180s)
  (first, second) = (open_on_batch(2), open_on_batch(2))
  pack(first, "Juno", "Ines")
  try_in(first, "Ines", "Hana")
  try_in(second, "Katya", "Hana")
  click_times(first, "Turn right", 12)
  expect turn_until_clear(second)
  click_times(first, "Turn right", 12)
  expect advice(first) == no_way_for_ines and not second.is_disabled("Close her up")
  marked: List<Text> = [
    "Ines in Hana: No way found",
    "Juno in Ines: Fits, packed now",
    "Katya in Hana: Fits",
  ]
  for tab in [first, second] {
    expect read_notebook(tab) == Reading { untried: 3, marked, allows: 2 }
  }

  first.click("Undo")
  expect listed_nests(second).size == 4
}
