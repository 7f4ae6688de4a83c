// Dolls that the tests share.
import ./doll { Doll, Pose }
import ./mold { Mold }
import ./packing { Dolls, Fit }

// Each of these fits upright in the middle of every one before her.
pub fn dumplings(count: Int) -> Dolls {
  extra = max(count - 8, 0)
  Frozen.of(List.filled_by(count, i => {
    Doll(Mold {
      kind: :dumpling,
      height: 3000 + 300 * (extra - i),
      width: 2200 + 250 * (extra - i),
    })
  }))
}

pub fn upright(inner: Int, outer: Int) -> Fit { Fit { inner, outer, pose: Pose {} } }
