import fnv
import ./geometry { clears }
import ./mold { Mold }
import ./packing { Packing }
import ./search { find_fits }
import ./target { Target }

test "the catalog's batches have the targets that they were picked for, and their traps" {
  number = each(1..=8)
  batch = Batch(number)
  fits = find_fits(batch.dolls.value)
  target = Target(batch.dolls, fits).nest_count()
  expect target == [1, 2, 2, 3, 2, 4, 3, 4][number - 1]

  // The obvious way is to give the largest hollow the largest doll that fits, and so on down.
  obvious = Packing.of(batch.dolls, fits.sorted_by(fit => (fit.outer, fit.inner)))
  expect (obvious.nest_count() > target) == (number > 1)
}

test "no two dolls in a batch share a name or a paint" {
  batch = Batch(each(1, 8, 10, last_batch))
  expect Set.of(List.filled_by(batch.size(), doll => batch.name(doll))).size == batch.size()
  expect Set.of(List.filled_by(batch.size(), doll => batch.paint(doll))).size == batch.size()
}

// Stands for each doll's number, her name and every corner of both her walls.
fn fingerprint(number: BatchNumber) -> u32 {
  batch = Batch(number)
  var text = ""
  for i, doll in batch.dolls.value {
    text.add(batch.name(i))
    for corner in doll.outline + doll.hollow { text.add(" {corner.x},{corner.y}") }
  }

  fnv.hash_32(text.bytes)
}

// A number always gives the same dolls, since players pass numbers on and their saved nests only
// name a doll by her place. If these change, the code is at fault, even if it's a better search.
const fingerprints: List<(BatchNumber, u32)> = [
  (1, 2819391797),
  (2, 964719858),
  (3, 3248185339),
  (4, 2350833437),
  (5, 2879363822),
  (6, 2651888224),
  (7, 752350026),
  (8, 3120911389),
  (9, 622905949),
  (10, 319034067),
  (11, 3663937639),
  (12, 179097005),
  (13, 80512891),
  (14, 68753222),
  (15, 3735504605),
  (16, 2375910008),
  (17, 2533826501),
  (18, 3153610693),
  (19, 2516508763),
  (20, 3279154298),
  (21, 4174986906),
  (22, 2304492893),
  (23, 3930221602),
  (24, 572475076),
  (100, 3990515884),
  (817, 4050384208),
  (1000, 2785326927),
  (5001, 1384879783),
  (9998, 107593608),
  (9999, 672273183),
]

test "a batch's number gives the dolls that it always has" {
  set_time_limit(120s)
  (number, expected) = each(fingerprints)
  expect fingerprint(number) == expected
}

test "the first cast batch has these molds" {
  expect Batch(9).dolls.value.map(doll => doll.mold) == [
    Mold { kind: :bean, height: 3156, width: 1483, bend: -72, lean: -12 },
    Mold { kind: :pear, height: 2384, width: 1955, bend: -37, lean: -13 },
    Mold { kind: :teardrop, height: 2524, width: 1564, bend: -50, lean: -7 },
    Mold { kind: :bean, height: 2937, width: 998, bend: 118, lean: 13 },
    Mold { kind: :peanut, height: 2279, width: 1071, bend: -40, lean: -9 },
    Mold { kind: :teardrop, height: 1748, width: 1294, bend: 23, lean: 9 },
    Mold { kind: :peanut, height: 1704, width: 835, bend: -39, lean: -13 },
    Mold { kind: :teardrop, height: 1440, width: 748, bend: -14, lean: -21 },
    Mold { kind: :pear, height: 1167, width: 759, bend: 43, lean: 10 },
  ]
}

test "the first batches' dolls are whole, and the search finds all the pairs that it used to" {
  set_time_limit(120s)
  number = each(1..=10)
  dolls = Batch(number).dolls.value
  expect dolls.all(doll => clears(doll.hollow, doll.outline))
  expect find_fits(dolls).size == [3, 3, 10, 6, 21, 11, 21, 35, 21, 40][number - 1]
}
