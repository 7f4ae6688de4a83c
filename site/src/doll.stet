// A doll, and the rule for when one goes inside another.
import json { Json }
import ./geometry { Point, are_apart, clears, edge_of, is_inside }
import ./mold { Mold, corner_count }
import ./vector { Bounds, Vec }

pub data Doll { mold: Mold, outline: List<Point>, hollow: List<Point> }

pub fn Doll.new(mold: Mold) -> Doll {
  claim result.outline.size == corner_count and result.hollow.size == corner_count

  Doll {
    mold,
    outline: mold.outer_wall().map(corner => corner.rounded()),
    hollow: mold.inner_wall().map(corner => corner.rounded()),
  }
}

pub fn Doll.bounds(self) -> Bounds { Bounds.around(@outline) }

pub fn Doll.area(self) -> Int {
  var doubled = 0
  for corner in 0..@outline.size {
    edge = edge_of(@outline, corner)
    doubled += edge.from.x * edge.to.y - edge.to.x * edge.from.y
  }

  doubled / 2
}

// The radius of the circle that she sweeps as she's turned.
pub fn Doll.reach(self) -> F64 {
  var reach = 0.0
  for corner in @outline { reach = max(reach, Vec.at(corner).length()) }
  reach
}

pub type Angle = Int where 0 <= it < 360
pub type Offset = Int where -1_000_000 <= it <= 1_000_000

// How one doll lies in another: turned clockwise by `angle` degrees, and then moved.
pub data Pose { x: Offset = 0, y: Offset = 0, angle: Angle = 0 }
pub Pose is Json

pub fn Pose.new(position: Vec, degrees: Int) -> Pose {
  point = position.rounded()
  Pose { x: point.x, y: point.y, angle: degrees.floor_mod(360) }
}

pub fn Pose.position(self) -> Vec { Vec { x: F64(@x), y: F64(@y) } }

pub fn Pose.moved(self, right: Int, down: Int) -> Pose {
  Pose { ..self, x: @x + right, y: @y + down }
}

pub fn Pose.turned(self, degrees: Int) -> Pose {
  Pose { ..self, angle: (@angle + degrees).floor_mod(360) }
}

// The build works out the sines, so a pose that fits in one browser fits in them all.
const sine_scale = 65_536

const sines: List<Int> = List.filled_by(360, degrees => {
  (F64(degrees).to_radians().sin() * F64(sine_scale)).round().to_int_clamped()
})

// At every angle, the sine and the cosine are those of a pure turn, to one part in 65,536. So no
// angle lets a doll through by shrinking her.
pub proof fn turning_keeps_size(angle: Angle) {
  spec sine = sines[angle]
  spec cosine = sines[(angle + 90) % 360]
  claim (sine_scale - 1) * (sine_scale - 1) < sine * sine + cosine * cosine
  claim sine * sine + cosine * cosine < (sine_scale + 1) * (sine_scale + 1)
}

// Whether a pose takes a corner to this point, to the nearest whole unit.
spec fn Pose.takes(self, corner: Point, to: Point) -> Bool {
  (sine, cosine) = (sines[@angle], sines[(@angle + 90) % 360])
  off_x = (to.x - @x) * sine_scale - (corner.x * cosine - corner.y * sine)
  off_y = (to.y - @y) * sine_scale - (corner.x * sine + corner.y * cosine)
  -sine_scale <= 2 * off_x <= sine_scale and -sine_scale <= 2 * off_y <= sine_scale
}

fn Pose.move(self, point: Point) -> Point {
  claim @takes(point, result)

  (sine, cosine) = (sines[@angle], sines[(@angle + 90) % 360])
  Point {
    x: @x + (point.x * cosine - point.y * sine + sine_scale / 2).floor_div(sine_scale),
    y: @y + (point.x * sine + point.y * cosine + sine_scale / 2).floor_div(sine_scale),
  }
}

pub fn Doll.outline_at(self, pose: Pose) -> List<Point> {
  // No corner is left out, and each is where the pose takes it.
  claim result.size == @outline.size
  claim every i, corner in @outline { pose.takes(corner, result[i]) }

  @outline.map(corner => pose.move(corner))
}

pub fn Doll.fits_in(self, outer: Doll, pose: Pose) -> Bool {
  spec placed = @outline_at(pose)
  spec wall = outer.hollow
  spec is_all_inside = every corner in placed { is_inside(corner, wall) }
  spec never_touches = every i in 0..@outline.size {
    every j in 0..wall.size { are_apart(edge_of(placed, i), edge_of(wall, j)) }
  }

  // It's her whole outline that's tried, and against the inner wall.
  claim result == (is_all_inside and never_touches)

  clears(@outline_at(pose), outer.hollow)
}
