import ./packing { Packing }
import ./search { find_fits }
import ./target { Target }

test "the catalog's batches have the targets that they were picked for, and their traps" {
  number = each(1..=8)
  batch = Batch(number)
  fits = find_fits(batch.dolls.value)
  target = Target(batch.dolls, fits).nest_count()
  expect target == [1, 2, 2, 3, 2, 4, 3, 4][number - 1]

  // The obvious way is to give the largest hollow the largest doll that fits, and so on down.
  obvious = Packing.of(batch.dolls, fits.sorted_by(fit => (fit.outer, fit.inner)))
  expect (obvious.nest_count() > target) == (number > 1)
}

test "no two dolls in a batch share a name or a paint" {
  batch = Batch(each(1, 8, 10, last_batch))
  expect Set.of(List.filled_by(batch.size(), doll => batch.name(doll))).size == batch.size()
  expect Set.of(List.filled_by(batch.size(), doll => batch.paint(doll))).size == batch.size()
}
