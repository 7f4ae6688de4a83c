// Target.new panics unless the matching comes with a bottleneck of its own size. These tests make
// the same check, on far more sets of pairs than could be tried with real dolls.
import random
import ./samples { upright }

fn all_pairs(doll_count: Int) -> List<Fit> {
  var pairs = List<Fit>()
  for outer in 0..doll_count {
    for inner in outer + 1..doll_count { pairs.push(upright(inner, outer)) }
  }

  pairs
}

fn is_shown_to_be_most(known: [Fit]) -> Bool {
  chosen = most_fits(known)
  bottleneck = bottleneck_of(known, chosen)
  Set.of(chosen.map(fit => fit.inner)).size == chosen.size
    and Set.of(chosen.map(fit => fit.outer)).size == chosen.size
    and bottleneck.size() == chosen.size
    and known.all(fit => bottleneck.catches(fit))
}

test "every set of pairs among six dolls gets a target" {
  set_time_limit(120s)
  pairs = all_pairs(6)
  for choice in 0..(1 << pairs.size) {
    var known = List<Fit>()
    for bit, pair in pairs {
      if ((choice >> bit) & 1) == 1 { known.push(pair) }
    }

    expect is_shown_to_be_most(known)
  }
}

test "the largest batch gets a target, however many pairs are found and in any order" (seed: u32) {
  var rng = random.new(seed), pairs = all_pairs(12)
  rng.shuffle(edit pairs)
  for count in 0..=pairs.size { expect is_shown_to_be_most(pairs[..count]) }
}
