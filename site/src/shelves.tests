import ./samples { dumplings }

test "every doll stands on a shelf, in the frame and clear of the others" {
  dolls = dumplings(each(1, 4, 7)).value
  shelves = Shelves(dolls, each(0.5, 1.0, 2.5))
  for i, doll in dolls {
    (low, high) = (shelves.spots[i] + doll.bounds().low, shelves.spots[i] + doll.bounds().high)
    expect low.x > 0.0 and low.y > 0.0 and high.x < shelves.size.x
    expect high.y + board_thickness < shelves.size.y
    expect shelves.boards.any(board => board.is_near(high.y, 0.01))
    for j in 0..i {
      apart = (low + high) / 2 - shelves.spots[j] - dolls[j].bounds().center()
      needed = (high - low + dolls[j].bounds().size()) / 2
      expect apart.x.abs() > needed.x or apart.y.abs() > needed.y
    }
  }
}

test "a tall window gets more shelves than a wide one" {
  dolls = dumplings(7).value
  expect Shelves(dolls, 4.0).boards.size == 1
  expect Shelves(dolls, 0.6).boards.size == 3
}
