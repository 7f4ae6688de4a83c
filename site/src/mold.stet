// The warped molds. Lengths here and everywhere else are in tenths of a millimeter, and y points
// down.
import math { tau }
import ./vector { Vec }

pub const wall_thickness = 60.0
pub const corner_count = 96

// `head` is the girth at the top, as a share of that at the bottom, and `pinch` is how much is
// taken in at the `waist`. The waist and the face are levels, from -1 at the top to 1 at the
// bottom.
pub table Kind | head: F64 | pinch: F64 | waist: F64 | face: F64 {
  pear         | 0.55      | 0.22       | -0.22      | -0.5
  bean         | 0.95      | 0.12       | 0.0        | -0.52
  teardrop     | 0.08      | 0.05       | -0.5       | -0.1
  peanut       | 0.85      | 0.42       | -0.08      | -0.54
  dumpling     | 0.72      | 0.0        | 0.0        | -0.36
}

// The height and width are roughly the hollow's. `bend` is how many degrees the spine curves
// through, and `lean` is how far the head slumps to the right, in hundredths of the width.
pub data Mold { kind: Kind, height: Int, width: Int, bend: Int = 0, lean: Int = 0 }

// Half of the hollow's width at a level.
pub fn Mold.girth(self, level: F64) -> F64 {
  roundness = max(1.0 - level * level, 0.0).pow(0.46)
  taper = (@kind.head + (1.0 - @kind.head) * (level + 1.0) / 2.0) / (0.65 + 0.35 * @kind.head)
  from_waist = (level - @kind.waist) / 0.32
  pinch = 1.0 - @kind.pinch * (-from_waist * from_waist).exp()
  F64(@width) / 2.0 * roundness * taper * pinch
}

// Where the mold's warp takes the spot that's `across` to the right of the spine at a level.
pub fn Mold.warp(self, across: F64, level: F64) -> Vec {
  rise = (1.0 - level) / 2.0
  x = across + F64(@lean * @width) / 100.0 * (rise.powi(3) - 0.125)
  y = level * F64(@height) / 2.0
  if @bend == 0 { return Vec { x, y } }

  radius = F64(@height) / F64(@bend).to_radians()
  Vec { x: radius - (radius - x) * (y / radius).cos(), y: (radius - x) * (y / radius).sin() }
}

// The inner wall, clockwise from the top.
pub fn Mold.inner_wall(self) -> List<Vec> {
  List.filled_by(corner_count, corner => {
    turn = tau * F64(corner) / F64(corner_count)
    level = -turn.cos()
    @warp(@girth(level).copysign(turn.sin()), level)
  })
}

pub fn Mold.outer_wall(self) -> List<Vec> {
  inner = @inner_wall()
  List.filled_by(inner.size, corner => {
    along = inner[(corner + 1) % inner.size] - inner[(corner - 1).floor_mod(inner.size)]
    inner[corner] + Vec { x: along.y, y: -along.x } * (wall_thickness / along.length())
  })
}
