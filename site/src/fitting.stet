// One doll being tried in another. The wall helps as a real one would, by pushing her inward, so
// the player has to find the angle but needn't find the exact spot.
import ./depth_map { DepthMap }
import ./doll { Doll, Pose }
import ./geometry { Edge, edge_of, is_inside }
import ./packing { Dolls, Fit }
import ./search { slide }
import ./vector { Vec }

// The degrees that she may rock by when she's let go, nearest first.
const rocking = [0, 1, -1, 2, -2, 3, -3, 4, -4]

// `known` is a pose in which she's known to fit, if there is one.
pub type Fitting { pub readonly fit: Fit, pub known: Pose?, dolls: Dolls, room: Frozen<DepthMap> }

pub fn Fitting.new(dolls: Dolls, fit: Fit, known: Pose?) -> Fitting {
  room = Frozen.of(DepthMap(dolls.value[fit.outer].hollow))
  var fitting = Fitting { fit, known, dolls, room }
  fitting.turn_to(fit.pose.angle)
  fitting
}

fn Fitting.inner(self) -> read Doll { @dolls.value[@fit.inner] }
fn Fitting.outer(self) -> read Doll { @dolls.value[@fit.outer] }

pub fn Fitting.is_clear(self) -> Bool { @fit.is_real(@dolls.value) }

// The radius of a circle that either doll can turn in.
pub fn Fitting.reach(self) -> F64 { max(@inner().reach(), @outer().reach()) }

pub fn Fitting.covers(self, spot: Vec) -> Bool {
  is_inside(spot.rounded(), @inner().outline_at(@fit.pose))
}

// The parts of her outline that touch the wall or are beyond it.
pub fn Fitting.scrapes(self) -> List<Edge> {
  // She's never refused with no red to show why, and never let in while there is some.
  claim if 0 <= @fit.outer < @fit.inner < @dolls.value.size { result.is_empty() == @is_clear() }

  outline = @inner().outline_at(@fit.pose)
  edges = List.filled_by(outline.size, corner => edge_of(outline, corner))
  edges.filter(edge => not edge.stays_within(@outer().hollow))
}

// Whether she's known to fit at this angle, and really does.
spec fn Fitting.has_way_in(self, degrees: Int) -> Bool {
  pose = @known else return false
  pose.angle == degrees.floor_mod(360) and Fit { ..@fit, pose }.is_real(@dolls.value)
}

// Whether nothing but her pose differs.
spec fn Fitting.is_moved(self, from: Fitting) -> Bool {
  identical(self, Fitting { ..from, fit: Fit { ..from.fit, pose: @fit.pose } })
}

pub fn Fitting.turn_to(edit self, degrees: Int) {
  claim @is_moved(old self) and @fit.pose.angle == degrees.floor_mod(360)
  claim if (old self).has_way_in(degrees) { @is_clear() }

  @fit.pose.angle = degrees.floor_mod(360)
  if not @is_clear() { @fit.pose = slide(@inner(), @room.value, @fit.pose) }

  // The wall's push can wedge her just short of a tight fit.
  if @known is some(pose) and pose.angle == @fit.pose.angle and not @is_clear() { @fit.pose = pose }
}

// The angle that's `gone` degrees into a turn.
spec fn along(start: Int, turn: Int, gone: Int) -> Int {
  if turn < 0 { start - gone } else { start + gone }
}

// She stops short if she comes to a fit, so that a large step can't jump over a narrow one. If she
// was clear already she goes on, unless that would leave her stuck beyond her known fit.
pub fn Fitting.turn_by(edit self, degrees: Int) {
  spec start = old @fit.pose.angle

  // Until she's clear, each turn goes all the way, and none goes past her known angle. So turns
  // that add up to a circle must stop where she clears.
  claim @is_moved(old self)
  claim @is_clear() or @fit.pose.angle == (start + degrees).floor_mod(360)
  claim every gone in 1..=degrees.abs() {
    if (old self).has_way_in(along(start, degrees, gone)) { @is_clear() }
  }

  was_clear = @is_clear()
  var passed: Pose? = none
  for turned in 0..degrees.abs() {
    invariant @fit.pose.angle == along(start, degrees, turned).floor_mod(360)
    invariant if passed is some(pose) { Fit { ..@fit, pose }.is_real(@dolls.value) }
    invariant every gone in 1..=turned {
      if (old self).has_way_in(along(start, degrees, gone)) { passed is not none }
    }

    @turn_to(@fit.pose.angle + degrees.clamp(-1, 1))
    if @is_clear() and not was_clear { return }
    if @is_clear() and @fit.pose.angle == @known?.angle { passed = @fit.pose }
  }

  if passed is some(pose) and not @is_clear() { @fit.pose = pose }
}

// Whether she has a known pose, and really fits in it.
pub spec fn Fitting.is_known(self) -> Bool {
  pose = @known else return false
  Fit { ..@fit, pose }.is_real(@dolls.value)
}

// If she's stuck, she takes her known pose, however far off it is.
pub fn Fitting.drop_in(edit self) {
  claim @is_moved(old self)
  claim if (old self).is_known() { @is_clear() }
  claim if (old self).is_clear() or @known is none { identical(self, old self) }

  if @known is some(pose) and not @is_clear() { @fit.pose = pose }
}

// She goes exactly there, even into the wall, unless that would take her out of sight.
pub fn Fitting.move_to(edit self, position: Vec) {
  @fit.pose = Pose(position.at_most(@reach()), @fit.pose.angle)
}

// Lets her drop into a fit that's within a few degrees, if there is one.
pub fn Fitting.settle(edit self) {
  claim @is_moved(old self)
  claim every off in -4..=4 {
    if (old self).has_way_in(old @fit.pose.angle + off) { @is_clear() }
  }

  start = @fit.pose
  for degrees in rocking {
    @turn_to(start.angle + degrees)
    if @is_clear() { return }
    @fit.pose = start
  }

  @turn_to(start.angle)
}
