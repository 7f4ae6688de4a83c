type Turn = Int where -179 <= it <= 179

test "a sweep is whole just when every angle has been passed" (start: Angle, turns: List<Turn>) {
  var sweep = Sweep(start), angle: Int = start, passed = Set.of([Int(start)])
  for turn in turns {
    for _ in 0..turn.abs() {
      angle = (angle + turn.clamp(-1, 1)).floor_mod(360)
      passed.add(angle)
    }

    sweep.go_to(angle)
    expect sweep.is_whole() == (passed.size == 360)
  }
}

test "the last degree makes it whole, and half a turn there and back doesn't" {
  var sweep = Sweep(0)
  for angle in [180, 0, 180, 0, 180, 358] { sweep.go_to(angle) }
  expect not sweep.is_whole()
  sweep.go_to(359)
  expect sweep.is_whole()
}
