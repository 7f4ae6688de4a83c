// Which doll is inside which. The player's nests and the target's are both a Packing, so both
// keep the rules that are claimed here.
import json { Json }
import ./doll { Doll, Pose }

part proofs/packing

// A batch's dolls, from the largest to the smallest. A doll's number is her place in this list.
pub type Dolls = Frozen<List<Doll>>

// One doll directly inside another.
pub data Fit { inner: Int, outer: Int, pose: Pose }
pub Fit is Json

// A doll and one that she may be tried in.
pub data Pair { inner: Int, outer: Int }
pub Pair is Json

pub fn Fit.pair(self) -> Pair { Pair { inner: @inner, outer: @outer } }

// A doll only goes in one with a lower number, so none can end up inside herself.
pub fn Fit.is_real(self, dolls: [Doll]) -> Bool {
  // The claims below all lean on this, so it may ask for no more and no less.
  spec is_pair = 0 <= @outer and @outer < @inner and @inner < dolls.size
  claim result == (is_pair and dolls[@inner].fits_in(dolls[@outer], @pose))

  0 <= @outer < @inner < dolls.size and dolls[@inner].fits_in(dolls[@outer], @pose)
}

// Whether two fits want the same doll or the same hollow.
pub fn Fit.rivals(self, other: Fit) -> Bool { @inner == other.inner or @outer == other.outer }

pub spec fn has_no_rivals(fits: [Fit]) -> Bool {
  every later in 0..fits.size {
    every earlier in 0..later {
      fits[earlier].inner != fits[later].inner and fits[earlier].outer != fits[later].outer
    }
  }
}

// Whether these fits can all be made together.
pub spec fn is_legal(fits: [Fit], dolls: [Doll]) -> Bool {
  has_no_rivals(fits) and every fit in fits { fit.is_real(dolls) }
}

pub type Packing { pub readonly dolls: Dolls, pub readonly fits: List<Fit> }
  // Every doll that's inside another clears its inner wall.
  claim every fit in @fits { fit.is_real(@dolls.value) }
  // No doll directly holds two others, or is directly held by two.
  claim has_no_rivals(@fits)

pub fn Packing.new(dolls: Dolls) -> Packing {
  claim identical(result.dolls, dolls) and result.fits.is_empty()

  Packing { dolls, fits: [] }
}

// Makes each of these fits that the rules allow, in order.
pub fn Packing.of(dolls: Dolls, fits: [Fit]) -> Packing {
  claim identical(result.dolls, dolls)
  claim every made in result.fits { fits.has(made) }

  var packing = Packing(dolls)
  for fit in fits { _ = packing.put(fit) }
  packing
}

// Returns false if she doesn't fit, is already inside a doll, or would share the hollow.
pub fn Packing.put(edit self, fit: Fit) -> Bool {
  spec is_free = every made in old @fits { made.inner != fit.inner and made.outer != fit.outer }
  claim result == (is_free and fit.is_real(@dolls.value))
  claim if result { @fits == old @fits + [fit] } else { @fits == old @fits }
  claim identical(@dolls, old @dolls)

  if @fits.any(made => made.rivals(fit)) or not fit.is_real(@dolls.value) { return false }
  @fits.push(fit)
  true
}

// She keeps whatever is inside her.
pub fn Packing.take_out(edit self, doll: Int) {
  claim @fits == (old @fits).filter(fit => fit.inner != doll)
  claim identical(@dolls, old @dolls)

  @fits.retain(fit => fit.inner != doll)
}

// The fits that have her somewhere already, or have somebody in that hollow.
pub fn Packing.in_the_way(self, fit: Fit) -> List<Fit> { @fits.filter(made => made.rivals(fit)) }

// The drawings follow this from a doll to the one she holds.
pub fn Packing.fit_inside(self, doll: Int) -> Fit? {
  claim every fit in @fits { (result == fit) == (fit.outer == doll) }
  claim if result is some(fit) { @fits.has(fit) }

  @fits.first_where(fit => fit.outer == doll)
}

// The doll in this one's nest who's still empty.
pub fn Packing.innermost(self, doll: Int) -> Int {
  claim every fit in @fits { fit.outer != result }
  claim if doll >= 0 {
    result >= doll and outermost(@fits, result) == outermost(@fits, doll)
  }

  fit = @fit_inside(doll) else return doll
  @innermost(fit.inner)
}

pub fn Packing.nest_count(self) -> Int { @dolls.value.size - @fits.size }

fn is_held(fits: [Fit], doll: Int) -> Bool { fits.any(fit => fit.inner == doll) }

fn outermost(fits: [Fit], doll: Int) -> Int {
  require doll >= 0, every fit in fits { 0 <= fit.outer < fit.inner }
  claim 0 <= result <= doll and not is_held(fits, result)
  decreases doll

  around = fits.first_where(fit => fit.inner == doll) else return doll
  outermost(fits, around.outer)
}

spec fn is_ascending(dolls: [Int]) -> Bool {
  every later in 0..dolls.size {
    every earlier in 0..later { dolls[earlier] < dolls[later] }
  }
}

spec fn holds(fits: [Fit], outer: Int, inner: Int) -> Bool {
  any fit in fits { fit.outer == outer and fit.inner == inner }
}

// Nobody holds the first doll, and each of the others is directly inside the one before her.
spec fn is_outside_in(nest: [Int], fits: [Fit]) -> Bool {
  nest.size > 0
    and (every fit in fits { fit.inner != nest[0] })
    and every depth in 1..nest.size { holds(fits, nest[depth - 1], nest[depth]) }
}

fn dolls_within(fits: [Fit], shell: Int, doll_count: Size) -> List<Int> {
  require every fit in fits { 0 <= fit.outer < fit.inner }
  proved require has_no_rivals(fits) and 0 <= shell < doll_count and not is_held(fits, shell)
  claim every doll in 0..doll_count { result.has(doll) == (outermost(fits, doll) == shell) }
  claim every doll in result { 0 <= doll < doll_count }
  claim is_ascending(result) and is_outside_in(result, fits)

  var found = List<Int>()
  for doll in 0..doll_count {
    if outermost(fits, doll) == shell { found.push(doll) }
  }

  prove found.has(shell)
  prove found[0] == shell
  prove every depth in 1..found.size { holds(fits, found[depth - 1], found[depth]) } by {
    holds_the_next(fits, found, depth)
  }

  found
}

// Each nest's dolls, from the outside in. A doll on her own is a nest too.
pub fn Packing.nests(self) -> List<List<Int>> {
  claim every doll in 0..@dolls.value.size { result.count(nest => nest.has(doll)) == 1 }
  claim every fit in @fits {
    every nest in result { nest.has(fit.inner) == nest.has(fit.outer) }
  }

  claim every nest in result { is_ascending(nest) and is_outside_in(nest, @fits) }
  claim every nest in result {
    every doll in nest { 0 <= doll < @dolls.value.size }
  }

  claim result.size == @nest_count()

  doll_count = @dolls.value.size
  var nests = List<List<Int>>()
  for shell in 0..doll_count {
    invariant every doll in 0..doll_count {
      nests.count(nest => nest.has(doll)) == Int(outermost(@fits, doll) < shell)
    }

    invariant nests.size == shell - @fits.count(fit => fit.inner < shell)

    if not is_held(@fits, shell) { nests.push(dolls_within(@fits, shell, doll_count)) }
  }

  nests
}
