// A doll, and the rule for when one goes inside another.
import json { Json }
import ./geometry { Point, clears, edge_of }
import ./mold { Mold }
import ./vector { Bounds, Vec }

pub data Doll { mold: Mold, outline: List<Point>, hollow: List<Point> }

pub fn Doll.new(mold: Mold) -> Doll {
  Doll {
    mold,
    outline: mold.outer_wall().map(corner => corner.rounded()),
    hollow: mold.inner_wall().map(corner => corner.rounded()),
  }
}

pub fn Doll.bounds(self) -> Bounds { Bounds.around(@outline) }

pub fn Doll.area(self) -> Int {
  var doubled = 0
  for corner in 0..@outline.size {
    edge = edge_of(@outline, corner)
    doubled += edge.from.x * edge.to.y - edge.to.x * edge.from.y
  }

  doubled / 2
}

// The radius of the circle that she sweeps as she's turned.
pub fn Doll.reach(self) -> F64 {
  var reach = 0.0
  for corner in @outline { reach = max(reach, Vec.at(corner).length()) }
  reach
}

pub type Angle = Int where 0 <= it < 360
pub type Offset = Int where -1_000_000 <= it <= 1_000_000

// How one doll lies in another: turned clockwise by `angle` degrees, and then moved.
pub data Pose { x: Offset = 0, y: Offset = 0, angle: Angle = 0 }
pub Pose is Json

pub fn Pose.new(position: Vec, degrees: Int) -> Pose {
  point = position.rounded()
  Pose { x: point.x, y: point.y, angle: degrees.floor_mod(360) }
}

pub fn Pose.position(self) -> Vec { Vec { x: F64(@x), y: F64(@y) } }

pub fn Pose.moved(self, right: Int, down: Int) -> Pose {
  Pose { ..self, x: @x + right, y: @y + down }
}

pub fn Pose.turned(self, degrees: Int) -> Pose {
  Pose { ..self, angle: (@angle + degrees).floor_mod(360) }
}

// The build works out the sines, so a pose that fits in one browser fits in them all.
const sine_scale = 65_536

const sines: List<Int> = List.filled_by(360, degrees => {
  (F64(degrees).to_radians().sin() * F64(sine_scale)).round().to_int_clamped()
})

fn Pose.move(self, point: Point) -> Point {
  (sine, cosine) = (sines[@angle], sines[(@angle + 90) % 360])
  Point {
    x: @x + (point.x * cosine - point.y * sine + sine_scale / 2).floor_div(sine_scale),
    y: @y + (point.x * sine + point.y * cosine + sine_scale / 2).floor_div(sine_scale),
  }
}

pub fn Doll.outline_at(self, pose: Pose) -> List<Point> {
  @outline.map(corner => pose.move(corner))
}

pub fn Doll.fits_in(self, outer: Doll, pose: Pose) -> Bool {
  clears(@outline_at(pose), outer.hollow)
}
