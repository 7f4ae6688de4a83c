// Dolls and fits that the tests share.
import ./doll { Doll, Pose }
import ./mold { Mold }
import ./packing { Dolls, Fit }

// Each of these fits upright in the middle of every one before her.
pub fn dumplings(count: Int) -> Dolls {
  extra = max(count - 8, 0)
  Frozen.of(List.filled_by(count, i => {
    Doll(Mold {
      kind: :dumpling,
      height: 3000 + 300 * (extra - i),
      width: 2200 + 250 * (extra - i),
    })
  }))
}

pub fn upright(inner: Int, outer: Int) -> Fit { Fit { inner, outer, pose: Pose {} } }

// This is in batch 1.
pub const cleo_in_bruna = Fit { inner: 2, outer: 1, pose: Pose { y: 128, angle: 352 } }

// The search finds 21 pairs in batch 7, and misses this one.
pub const yana_in_sonya = Fit { inner: 6, outer: 1, pose: Pose { x: -4, y: -140, angle: 358 } }

// The search misses this one in batch 817, where it brings the fewest found from 4 nests down to 3.
pub const rosa_in_olga = Fit { inner: 5, outer: 2, pose: Pose { x: 26, y: -30 } }
