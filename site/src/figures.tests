import test_tabs { BrowserTab, css }
import ./geometry { Point, clears }
import ./player { angle, drag_over, open_batch, open_on_batch, pack }

with test_tabs

fn numbers_in(text: Str) -> List<Int> {
  var spaced = copy text
  for noise in ["translate", "rotate", "(", ")", "M", "L", "Z"] {
    spaced = spaced.replace(noise, " ")
  }

  spaced.words().list().map(word => word.to_int() else panic("not a number"))
}

fn corners_of(path: Str) -> List<Point> {
  numbers = numbers_in(path)
  List.filled_by(numbers.size / 2, i => Point { x: numbers[2 * i], y: numbers[2 * i + 1] })
}

fn drawn(tab: BrowserTab, selector: Str, attribute: Str) -> Text {
  tab.attribute(css(".crate {selector}"), attribute) else panic("it has no such attribute")
}

test "each of the target's placements is drawn clear of the wall, at the angle that it gives" {
  set_time_limit(120s)
  tab = open_on_batch(5)
  tab.click("Show fewest")
  placements = tab.texts(css(".placements li"))
  expect placements.size == 6
  for placement in placements {
    sentence = placement.replace(",", "").replace("°", "")
    [inner, "in", outer, "turned", degrees, way] = sentence.words().list() else panic("not a turn")
    [x, y, angle] =
      numbers_in(drawn(tab, "[data-name={outer}] + .held", "transform")) else panic("not a pose")
    expect degrees.to_int() == if way == "right" { angle } else { 360 - angle }

    // A wall's path is the outline and then the hollow.
    guest =
      drawn(tab, "[data-name={outer}] + .held > [data-name={inner}] > :is(.wall, .contour)", "d")
    host = drawn(tab, "[data-name={outer}] > .wall", "d")
    hollow = corners_of(host.cut('Z').1 else "")
    outline = corners_of(guest.cut('Z').0).map(corner => {
      (Vec.at(corner).turned(F64(angle)) + Vec { x: F64(x), y: F64(y) }).rounded()
    })

    expect outline.size == 96 and clears(outline, hollow)
    expect clears(hollow, corners_of(host.cut('Z').0))
  }
}

test "batch 8, packed as Show fewest has it, shows one face in each nest" {
  set_time_limit(120s)
  tab = open_on_batch(8)
  tab.click("Show fewest")
  expect tab.count(css(".crate .skin")) == 4
  tab.click("Pack them this way")
  expect tab.count(css("#shelves .skin")) == 4
}

// Whatever is drawn in an open doll's hollow lies behind the doll who's in it.
fn expect_plain_hollows(tab: BrowserTab, place: Str, count: Int) {
  expect tab.count(css("{place} .open")) == count
  expect tab.count(css("{place} .open > .hollow")) == count
  expect tab.count(css("{place} .open :not(.hollow, .wall, .beads)")) == 0
}

test "wherever one doll is drawn in another, there's only a plain hollow behind her" {
  set_time_limit(180s)
  tab = open_on_batch(3)
  tab.click("Show fewest")
  expect_plain_hollows(tab, ".crate", 4)
  tab.click("Pack them this way")
  expect_plain_hollows(tab, "#shelves", 4)
  tab.click("Send them off")
  expect_plain_hollows(tab, ".crate", 4)

  tab.press("escape")
  open_batch(tab, 1)
  pack(tab, "Cleo", "Bruna")
  drag_over(tab, 1, 0)
  expect_plain_hollows(tab, "#nest-0", 1)
  expect_plain_hollows(tab, ".carried", 1)
  tab.pointer_up()
  expect_plain_hollows(tab, "#bench", 2)
}
