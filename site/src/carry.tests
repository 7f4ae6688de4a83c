import ./samples { dumplings, upright }

test "a doll who's dropped on a nest is tried in its innermost, just as she looked" {
  dolls = dumplings(7)
  packing = Packing.of(dolls, [Fit { inner: 5, outer: 0, pose: Pose { y: 200, angle: 90 } }])
  shelves = Shelves(dolls.value, 1.5)
  pose = Pose(shelves.spots[0] + Vec { x: 50.0, y: 200.0 }, 10)
  expect Carry { doll: 6, pose, pointer: Vec {} }.landing(shelves, packing)
    == Fit { inner: 6, outer: 5, pose: Pose { y: -50, angle: 280 } }
  expect Carry { doll: 0, pose, pointer: Vec {} }.landing(shelves, packing) is none
}

test "the place that a packed doll left is empty" {
  dolls = dumplings(2)
  shelves = Shelves(dolls.value, 1.5)
  expect nest_at(shelves.spots[1], shelves, Packing(dolls)) == 1
  expect nest_at(shelves.spots[1], shelves, Packing.of(dolls, [upright(1, 0)])) is none
}
