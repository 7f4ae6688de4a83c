// The fewest nests that can be made from the fits that are known. There's no way to have the
// number without the placements, since it's only ever read off a Packing.
import ./doll { Pose }
import ./matching { Bottleneck, bottleneck_of, most_fits }
import ./packing { Dolls, Fit, Packing, has_no_rivals }

part proofs/target

pub type Target {
  pub readonly known: List<Fit>,
  pub readonly packing: Packing,
  bottleneck: Bottleneck,
}
  // Every pair that's known comes with a pose that can be shown, and the target uses no others.
  claim every fit in @known { fit.is_real(@packing.dolls.value) }
  claim every fit in @packing.fits { @known.has(fit) }
  // These two show that nothing does better, as nothing_beats_the_target proves.
  claim every fit in @known { @bottleneck.catches(fit) }
  claim @bottleneck.size() == @packing.fits.size

pub fn Target.new(dolls: Dolls, known: [Fit]) -> Target {
  proved require every fit in known { fit.is_real(dolls.value) }
  claim result.known == known and identical(result.packing.dolls, dolls)

  packing = Packing.of(dolls, most_fits(known))
  bottleneck = bottleneck_of(known, packing.fits)
  if bottleneck.size() != packing.fits.size or not known.all(fit => bottleneck.catches(fit)) {
    panic("the target couldn't be shown to be the fewest nests")
  }

  Target { known, packing, bottleneck }
}

// Works the target out again, if the pair is new.
pub fn Target.learn(edit self, fit: Fit) {
  proved require fit.is_real(@packing.dolls.value)

  if not @knows(fit.inner, fit.outer) { self = Target(@packing.dolls, @known + [fit]) }
}

pub fn Target.nest_count(self) -> Int {
  // The number is that of the placements which can be shown.
  claim result == @packing.nest_count()

  @packing.nest_count()
}

pub fn Target.knows(self, inner: Int, outer: Int) -> Bool {
  claim result == any fit in @known { fit.inner == inner and fit.outer == outer }

  @known.any(fit => fit.inner == inner and fit.outer == outer)
}

// A pose in which a pair is known to fit.
pub fn Target.pose_for(self, inner: Int, outer: Int) -> Pose? {
  claim (result is not none) == @knows(inner, outer)
  claim if result is some(pose) { Fit { inner, outer, pose }.is_real(@packing.dolls.value) }

  @known.first_where(fit => fit.inner == inner and fit.outer == outer)?.pose
}

// However the known pairs are put together, and in whatever poses, they make no fewer nests.
pub proof fn nothing_beats_the_target(target: Target, other: Packing) {
  require identical(other.dolls, target.packing.dolls)
  require every fit in other.fits { target.knows(fit.inner, fit.outer) }
  claim other.nest_count() >= target.nest_count()

  fits_use_up_bottleneck(other.fits, target.bottleneck.dolls, target.bottleneck.hollows)
}
