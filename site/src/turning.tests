// A pair that the page knows to fit can be fitted by turning alone.
import test_tabs { css, open_tab }
import ./batch { Batch, BatchNumber }
import ./doll { Angle, Pose }
import ./fitting { Fitting }
import ./packing { Dolls, Fit }
import ./player { open_batch, score, try_in, turn_until_clear }
import ./search { find_fits }
import ./vector { Vec }

test "a whole turn stops at the tight fits that the target needs" with test_tabs {
  set_time_limit(300s)
  (number, inner, outer, button) = each(
    (100, "Cleo", "Ulla", "Turn right"),
    (100, "Bruna", "Ulla", "Turn right"),
    (100, "Bruna", "Ulla", "Turn left"),
    (129, "Edda", "Agata", "Turn right"),
    (148, "Mila", "Ines", "Turn left"),
  )
  tab = open_tab("/")
  open_batch(tab, number)
  apart = tab.count(css(".nests li"))
  try_in(tab, inner, outer)
  expect turn_until_clear(tab, button: button)
  tab.click("Close her up")
  expect score(tab)[0] == "{apart - 1}"
}

// She's on the bench at this angle, and has been slid to this spot.
fn slid(dolls: Dolls, known: Fit, angle: Int, spot: Vec) -> Fitting {
  var fitting = Fitting(dolls, Fit { ..known, pose: Pose(Vec {}, angle) })
  fitting.move_to(spot)
  fitting
}

fn whole_turn_clears(take fitting: Fitting, step: Int) -> Bool {
  for _ in 0..360.ceil_div(step.abs()) {
    fitting.turn_by(step)
    if fitting.is_clear() { return true }
  }

  false
}

fn expect_all_turn_in(number: BatchNumber, angle: Angle, spot: Vec, step: Int) {
  dolls = Batch(number).dolls
  for known in find_fits(dolls.value) {
    expect whole_turn_clears(slid(dolls, known, angle, spot), step)
    expect whole_turn_clears(slid(dolls, known, angle, spot), -step)
    for off in -4..=4 {
      var fitting = slid(dolls, known, known.pose.angle + off, spot)
      fitting.settle()
      expect fitting.is_clear()
    }
  }
}

test "in the tightest batches, each known pair clears by a whole turn or by letting go near it" {
  set_time_limit(300s)
  expect_all_turn_in(each(100, 129, 148), 0, each(Vec {}, Vec { x: 700.0, y: -900.0 }), 15)
}

// The wheel turns her by 1 to 5 degrees, the keys by 1 or 5, and the buttons by 15.
type Step = Int where 1 <= it <= 15

test "so does each in any batch, from anywhere" (
  number: BatchNumber,
  angle: Angle,
  x: i8,
  y: i8,
  step: Step,
) {
  set_time_limit(300s)
  expect_all_turn_in(number, angle, Vec { x: F64(x), y: F64(y) } * 10.0, step)
}
