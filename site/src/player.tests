// Things that a player does and reads, for the page's tests.
import test_tabs { BrowserTab, css }

pub fn pick(tab: BrowserTab, name: Str) { tab.click(css("#shelves [aria-label^={name}]")) }

pub fn try_in(tab: BrowserTab, inner: Str, outer: Str) {
  pick(tab, inner)
  pick(tab, outer)
}

pub const whole_page = css(".page")

pub fn middle_of(tab: BrowserTab, doll: Int) -> (F64, F64) {
  box = tab.bounding_box(css("#nest-{doll}"))
  (box.x + box.width / 2.0, box.y + box.height / 2.0)
}

pub fn hover_over(tab: BrowserTab, doll: Int) {
  (x, y) = middle_of(tab, doll)
  tab.point_at(whole_page, x, y)
}

pub fn drag_over(tab: BrowserTab, inner: Int, outer: Int) {
  hover_over(tab, inner)
  tab.pointer_down()
  hover_over(tab, outer)
}

// Returns false if she went all the way round without fitting.
pub fn turn_until_clear(tab: BrowserTab, button: Str = "Turn right") -> Bool {
  for _ in 0..24 {
    if not tab.is_disabled("Close her up") { return true }
    tab.click(button)
  }

  not tab.is_disabled("Close her up")
}

pub fn pack(tab: BrowserTab, inner: Str, outer: Str) {
  try_in(tab, inner, outer)
  expect turn_until_clear(tab)
  tab.click("Close her up")
}

// The player's nests, and then the fewest found.
pub fn score(tab: BrowserTab) -> List<Text> { tab.texts(css(".score dd")) }

pub fn advice(tab: BrowserTab) -> Text { tab.texts(css("#advice")).join("") }

pub fn angle(tab: BrowserTab) -> Text? { tab.attribute(css("#bench"), "aria-valuenow") }

// Each row of the slip, as its names from the outside in.
pub fn listed_nests(tab: BrowserTab) -> List<Text> {
  List.filled_by(tab.count(css(".nests li")), row => {
    tab.texts(css(".nests li:nth-child({row + 1}) :is(b, button)")).join(" ")
  })
}

pub fn open_batch(tab: BrowserTab, number: Int) {
  tab.click("Batches")
  tab.type("Batch number", "{number}")
  tab.click("Open")
}

// What the notebook says. `marked` has the words of each entry that isn't Untried.
pub data Reading { untried: Int, marked: List<Text> = [], allows: Int }

pub fn read_open_notebook(tab: BrowserTab) -> Reading {
  var marked = List<Text>()
  for row in 1..=tab.count(css("tbody tr")) {
    for outer in 0..row {
      words = tab.name_of(css("#entry-{row}-{outer}"))
      if not words.ends_with(": Untried") { marked.push(words) }
    }
  }

  untried = tab.count(css(".entry.untried"))
  expect untried + marked.size == tab.count(css(".entry"))
  allows = tab.texts(css("#allowed b"))[0].cut(' ').0.to_int() else panic("not a number")
  Reading { untried, marked, allows }
}

pub fn read_notebook(tab: BrowserTab) -> Reading {
  tab.click("Notebook")
  reading = read_open_notebook(tab)
  tab.click("Close")
  reading
}

pub fn try_entry(tab: BrowserTab, inner: Str, outer: Str) {
  tab.click("Notebook")
  tab.click(css(".entry[aria-label^='{inner} in {outer}:']"))
}

pub fn start_afresh(tab: BrowserTab) {
  for button in ["Notebook", "Start afresh", "Yes, start afresh"] { tab.click(button) }
}
