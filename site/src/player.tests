// Things that a player does and reads, for the page's tests.
import test_tabs { BoundingBox, BrowserTab, css, open_tab, wait }
import ./vector { Vec }

// A window's width and height.
pub type WindowSize = (Int, Int)

pub const phone: WindowSize = (390, 800)

pub fn open_on_batch(number: Int, window: WindowSize? = none) -> BrowserTab {
  tab = open_tab("/")
  if window is some((width, height)) { tab.resize(width, height) }
  open_batch(tab, number)
  tab
}

pub fn lies_within(box: BoundingBox, window: WindowSize) -> Bool {
  (right, bottom) = (box.x + box.width, box.y + box.height)
  box.x >= 0.0 and box.y >= 0.0 and right <= F64(window.0) and bottom <= F64(window.1)
}

pub fn is_in_sight(tab: BrowserTab, target: Str, window: WindowSize) -> Bool {
  lies_within(tab.bounding_box(target), window)
}

pub fn pick(tab: BrowserTab, name: Str) { tab.click(css("#shelves [aria-label^={name}]")) }

pub fn try_in(tab: BrowserTab, inner: Str, outer: Str) {
  pick(tab, inner)
  pick(tab, outer)
}

pub const whole_page = css(".page")

pub fn middle_of(tab: BrowserTab, doll: Int) -> (F64, F64) {
  box = tab.bounding_box(css("#nest-{doll}"))
  (box.x + box.width / 2.0, box.y + box.height / 2.0)
}

pub fn hover_over(tab: BrowserTab, doll: Int) {
  (x, y) = middle_of(tab, doll)
  tab.point_at(whole_page, x, y)
}

pub fn drag_over(tab: BrowserTab, inner: Int, outer: Int) {
  hover_over(tab, inner)
  tab.pointer_down()
  hover_over(tab, outer)
}

pub const dial = css("#bench svg")

// Takes hold of the ring at its top, and drags it to each of these bearings without letting go.
pub fn drag_ring(tab: BrowserTab, bearings: [F64]) {
  // The bench grows into place as it arrives.
  wait(1s)
  tab.point_at(dial, 0.0, -114.0)
  tab.pointer_down()
  for degrees in bearings {
    spot = Vec.toward(degrees) * 114.0
    tab.point_at(dial, spot.x, spot.y)
  }
}

// Returns false if she went all the way round without fitting.
pub fn turn_until_clear(tab: BrowserTab, button: Str = "Turn right") -> Bool {
  for _ in 0..24 {
    if not tab.is_disabled("Close her up") { return true }
    tab.click(button)
  }

  not tab.is_disabled("Close her up")
}

pub fn pack(tab: BrowserTab, inner: Str, outer: Str) {
  try_in(tab, inner, outer)
  expect turn_until_clear(tab)
  tab.click("Close her up")
}

pub fn pack_the_fewest(tab: BrowserTab) {
  for button in ["Show fewest", "Pack them this way"] { tab.click(button) }
}

// The player's nests, and then the fewest found.
pub fn score(tab: BrowserTab) -> List<Text> { tab.texts(css(".score dd")) }

pub fn batch_shown(tab: BrowserTab) -> Int? {
  tab.texts(css(".eyebrow"))[0].words().list()[1].to_int()
}

pub fn advice(tab: BrowserTab) -> Text { tab.texts(css("#advice")).join("") }

pub fn angle(tab: BrowserTab) -> Text? { tab.attribute(css("#bench"), "aria-valuenow") }

// Each row of the slip, as its names from the outside in.
pub fn listed_nests(tab: BrowserTab) -> List<Text> {
  List.filled_by(tab.count(css(".nests li")), row => {
    tab.texts(css(".nests li:nth-child({row + 1}) :is(b, button)")).join(" ")
  })
}

pub fn open_batch(tab: BrowserTab, number: Int) {
  tab.click("Batches")
  tab.type("Batch number", "{number}")
  tab.click("Open")
}

// What the notebook says. `marked` has the words of each entry that isn't Untried.
pub data Reading { untried: Int, marked: List<Text> = [], allows: Int }

pub fn read_open_notebook(tab: BrowserTab) -> Reading {
  var marked = List<Text>()
  for row in 1..=tab.count(css("tbody tr")) {
    for outer in 0..row {
      words = tab.name_of(css("#entry-{row}-{outer}"))
      if not words.ends_with(": Untried") { marked.push(words) }
    }
  }

  untried = tab.count(css(".entry.untried"))
  expect untried + marked.size == tab.count(css(".entry"))
  allows = tab.texts(css("#allowed b"))[0].cut(' ').0.to_int() else panic("not a number")
  Reading { untried, marked, allows }
}

pub fn read_notebook(tab: BrowserTab) -> Reading {
  tab.click("Notebook")
  reading = read_open_notebook(tab)
  tab.click("Close")
  reading
}

pub fn try_entry(tab: BrowserTab, inner: Str, outer: Str) {
  tab.click("Notebook")
  tab.click(css(".entry[aria-label^='{inner} in {outer}:']"))
}

// Hint marks the pair either way.
pub fn mark_by_hint(tab: BrowserTab, inner: Str, outer: Str) {
  try_entry(tab, inner, outer)
  for button in ["Hint", "Put back", "Close"] { tab.click(button) }
}

pub fn pack_by_hint(tab: BrowserTab, inner: Str, outer: Str) {
  try_entry(tab, inner, outer)
  for button in ["Hint", "Close her up"] { tab.click(button) }
}

pub fn start_afresh(tab: BrowserTab) {
  for button in ["Notebook", "Start afresh", "Yes, start afresh"] { tab.click(button) }
}
