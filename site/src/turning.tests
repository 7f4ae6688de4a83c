// A pair that the page knows to fit can be fitted by turning alone.
import random
import test_tabs { css }
import ./batch { Batch, BatchNumber, last_batch }
import ./doll { Angle, Pose }
import ./fitting { Fitting }
import ./packing { Dolls, Fit }
import ./player { angle, drag_ring, open_on_batch, score, try_in, turn_until_clear }
import ./search { find_fits }
import ./vector { Vec }

test "a whole turn stops at the tight fits that the target needs" with test_tabs {
  set_time_limit(300s)
  (number, inner, outer, button) = each(
    (100, "Cleo", "Ulla", "Turn right"),
    (100, "Bruna", "Ulla", "Turn right"),
    (100, "Bruna", "Ulla", "Turn left"),
    (129, "Edda", "Agata", "Turn right"),
    (148, "Mila", "Ines", "Turn left"),
  )
  tab = open_on_batch(number)
  apart = tab.count(css(".nests li"))
  try_in(tab, inner, outer)
  expect turn_until_clear(tab, button: button)
  tab.click("Close her up")
  expect score(tab)[0] == "{apart - 1}"
}

// She's on the bench at this angle, and has been slid to this spot.
fn slid(dolls: Dolls, known: Fit, angle: Int, spot: Vec) -> Fitting {
  var fitting = Fitting(dolls, Fit { ..known, pose: Pose(Vec {}, angle) }, known.pose)
  fitting.move_to(spot)
  fitting
}

fn whole_turn_clears(take fitting: Fitting, step: Int) -> Bool {
  for _ in 0..360.ceil_div(step.abs()) {
    fitting.turn_by(step)
    if fitting.is_clear() { return true }
  }

  false
}

fn expect_all_turn_in(number: BatchNumber, angle: Angle, spot: Vec, step: Int) {
  dolls = Batch(number).dolls
  for known in find_fits(dolls.value) {
    expect whole_turn_clears(slid(dolls, known, angle, spot), step)
    expect whole_turn_clears(slid(dolls, known, angle, spot), -step)
    for off in -4..=4 {
      var fitting = slid(dolls, known, known.pose.angle + off, spot)
      fitting.settle()
      expect fitting.is_clear()
    }
  }
}

test "in the tightest batches, each known pair clears by a whole turn or by letting go near it" {
  set_time_limit(300s)
  expect_all_turn_in(each(100, 129, 148), 0, each(Vec {}, Vec { x: 700.0, y: -900.0 }), 15)
}

// The wheel turns her by 1 to 5 degrees, the keys by 1 or 5, and the buttons by 15. Casting a batch
// takes a second, so only a few are drawn.
test "so does each in any batch, from anywhere" {
  set_time_limit(300s)
  step = each(1..=15)
  var rng = random.new(step)
  number = if step == 1 { last_batch } else { rng.between(1, last_batch) }
  spot = Vec.toward(F64(rng.below(360))) * F64(rng.below(1500))
  expect_all_turn_in(number, rng.below(360), spot, step)
}

test "a turn from a fit goes on past the known angle only if she ends up clear" {
  dolls = Batch(1).dolls
  known = find_fits(dolls.value).first_where(fit => fit.inner == 1) else panic("Bruna fits")
  var fitting = slid(dolls, known, known.pose.angle - 1, Vec {})
  fitting.settle()
  expect fitting.is_clear() and fitting.fit.pose.angle == known.pose.angle - 1
  (step, end) = each((2, known.pose.angle + 1), (90, known.pose.angle))
  fitting.turn_by(step)
  expect fitting.is_clear() and fitting.fit.pose.angle == end
}

test "letting go of the ring four degrees from a tight fit clears her" with test_tabs {
  set_time_limit(120s)
  known = find_fits(Batch(100).dolls.value).first_where(fit => fit.inner == 9 and fit.outer == 2)
    else panic("Cleo fits in Ulla")
  tab = open_on_batch(100)
  try_in(tab, "Cleo", "Ulla")
  drag_ring(tab, [F64(known.pose.angle + each(-4, 4))])
  expect tab.is_disabled("Close her up")
  tab.pointer_up()
  expect not tab.is_disabled("Close her up")
}
