// Positions with fractions, for shaping, searching and drawing. No rule depends on them.
import ./geometry { Point }

pub data Vec { x: F64 = 0.0, y: F64 = 0.0 }
pub Vec is vector

pub fn Vec.at(point: Point) -> Vec { Vec { x: F64(point.x), y: F64(point.y) } }

// The direction that's this many degrees clockwise from straight up.
pub fn Vec.toward(degrees: F64) -> Vec {
  Vec { x: degrees.to_radians().sin(), y: -degrees.to_radians().cos() }
}

// How many degrees clockwise from straight up it points.
pub fn Vec.bearing(self) -> F64 { @x.atan2(-@y).to_degrees() }

pub fn Vec.length(self) -> F64 { (@x * @x + @y * @y).sqrt() }

pub fn Vec.turned(self, degrees: F64) -> Vec { Vec.toward(@bearing() + degrees) * @length() }

// The same direction, cut short if it's longer than this.
pub fn Vec.at_most(self, length: F64) -> Vec { self / max(@length() / length, 1.0) }

pub fn Vec.rounded(self) -> Point {
  Point { x: @x.round().to_int_clamped(), y: @y.round().to_int_clamped() }
}

pub data Bounds { low: Vec, high: Vec }

pub fn Bounds.around(points: [Point]) -> Bounds {
  var low = Vec.at(points[0]), high = Vec.at(points[0])
  for point in points {
    at = Vec.at(point)
    low = Vec { x: min(low.x, at.x), y: min(low.y, at.y) }
    high = Vec { x: max(high.x, at.x), y: max(high.y, at.y) }
  }

  Bounds { low, high }
}

pub fn Bounds.size(self) -> Vec { @high - @low }
pub fn Bounds.center(self) -> Vec { (@low + @high) / 2 }

pub fn Bounds.has(self, spot: Vec) -> Bool {
  @low.x <= spot.x <= @high.x and @low.y <= spot.y <= @high.y
}
