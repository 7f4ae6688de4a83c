// One doll being tried in another. The wall helps as a real one would, by pushing her inward, so
// the player has to find the angle but needn't find the exact spot.
import ./depth_map { DepthMap }
import ./doll { Doll, Pose }
import ./geometry { Edge, edge_of, is_inside }
import ./packing { Dolls, Fit }
import ./search { slide }
import ./vector { Vec }

// The degrees that she may rock by when she's let go, nearest first.
const rocking = [0, 1, -1, 2, -2, 3, -3, 4, -4]

pub type Fitting { pub readonly fit: Fit, dolls: Dolls, room: Frozen<DepthMap> }

pub fn Fitting.new(dolls: Dolls, fit: Fit) -> Fitting {
  var fitting = Fitting { fit, dolls, room: Frozen.of(DepthMap(dolls.value[fit.outer].hollow)) }
  fitting.turn_to(fit.pose.angle)
  fitting
}

fn Fitting.inner(self) -> read Doll { @dolls.value[@fit.inner] }
fn Fitting.outer(self) -> read Doll { @dolls.value[@fit.outer] }

pub fn Fitting.is_clear(self) -> Bool { @fit.is_real(@dolls.value) }

// The radius of a circle that either doll can turn in.
pub fn Fitting.reach(self) -> F64 { max(@inner().reach(), @outer().reach()) }

pub fn Fitting.covers(self, spot: Vec) -> Bool {
  is_inside(spot.rounded(), @inner().outline_at(@fit.pose))
}

// The parts of her outline that touch the wall or are beyond it.
pub fn Fitting.scrapes(self) -> List<Edge> {
  // She's never refused with no red to show why, and never let in while there is some.
  claim if 0 <= @fit.outer < @fit.inner < @dolls.value.size { result.is_empty() == @is_clear() }

  outline = @inner().outline_at(@fit.pose)
  edges = List.filled_by(outline.size, corner => edge_of(outline, corner))
  edges.filter(edge => not edge.stays_within(@outer().hollow))
}

pub fn Fitting.turn_to(edit self, degrees: Int) {
  @fit.pose.angle = degrees.floor_mod(360)
  if not @is_clear() { @fit.pose = slide(@inner(), @room.value, @fit.pose) }
}

// She stops short if she comes to a fit, so that a large step can't jump over a narrow one.
pub fn Fitting.turn_by(edit self, degrees: Int) {
  was_clear = @is_clear()
  for _ in 0..degrees.abs() {
    @turn_to(@fit.pose.angle + degrees.clamp(-1, 1))
    if @is_clear() and not was_clear { return }
  }
}

// She goes exactly there, even into the wall, unless that would take her out of sight.
pub fn Fitting.move_to(edit self, position: Vec) {
  @fit.pose = Pose(position.at_most(@reach()), @fit.pose.angle)
}

// Lets her drop into a fit that's within a few degrees, if there is one.
pub fn Fitting.settle(edit self) {
  start = @fit.pose
  for degrees in rocking {
    @turn_to(start.angle + degrees)
    if @is_clear() { return }
    @fit.pose = start
  }

  @turn_to(start.angle)
}
