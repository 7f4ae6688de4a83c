import ./geometry { clears }
import ./search { find_fits }
import ./target { Target }

test "a seed always casts the same molds" {
  expect cast_molds(1, 2, 2) == cast_molds(1, 2, 2)
  expect cast_molds(1, 2, 2) != cast_molds(2, 2, 2)
}

test "cast dolls are whole, and go back into as few nests as they were cast in" {
  dolls = cast_molds(each(0..4), 2, 3).map(Doll.new).sorted_by(doll => -doll.area())
  expect dolls.all(doll => clears(doll.hollow, doll.outline) and size_of(doll.mold) >= 500)
  expect dolls.size == 6 and Target(Frozen.of(dolls), find_fits(dolls)).nest_count() <= 2
}
