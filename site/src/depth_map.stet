// A grid that says roughly how deep inside a hollow each spot is, which is quick to look up.
import ./geometry { Point, is_inside }
import ./vector { Bounds, Vec }

const lines = 48
const border = 100.0

pub type DepthMap { origin: Vec, cell: Vec, depths: List<F64> }

pub fn DepthMap.new(hollow: [Point]) -> DepthMap {
  bounds = Bounds.around(hollow)
  origin = bounds.low - border
  cell = (bounds.size() + 2.0 * border) / F64(lines - 1)
  wall = hollow.map(Vec.at)
  depths = List.filled_by(lines * lines, i => {
    spot = origin + Vec { x: cell.x * F64(i % lines), y: cell.y * F64(i / lines) }
    distance = distance_to(wall, spot)
    if is_inside(spot.rounded(), hollow) { distance } else { -distance }
  })

  DepthMap { origin, cell, depths }
}

fn distance_to(wall: [Vec], spot: Vec) -> F64 {
  var least_square = F64.infinity(), from = wall[wall.size - 1]
  for to in wall {
    (run, rise, x, y) = (to.x - from.x, to.y - from.y, spot.x - from.x, spot.y - from.y)
    along = ((x * run + y * rise) / max(run * run + rise * rise, 1.0)).clamp(0.0, 1.0)
    (off_x, off_y) = (x - run * along, y - rise * along)
    least_square = min(least_square, off_x * off_x + off_y * off_y)
    from = to
  }

  least_square.sqrt()
}

// The distance to the wall, which is negative outside it, and goes on falling beyond the grid.
pub fn DepthMap.at(self, x: F64, y: F64) -> F64 {
  (across, down) = ((x - @origin.x) / @cell.x, (y - @origin.y) / @cell.y)
  (column, row) = (across.to_int_clamped(0, lines - 2), down.to_int_clamped(0, lines - 2))
  (right, below) = (across - F64(column), down - F64(row))
  (u, v) = (right.clamp(0.0, 1.0), below.clamp(0.0, 1.0))
  i = row * lines + column
  upper = @depths[i] * (1.0 - u) + @depths[i + 1] * u
  lower = @depths[i + lines] * (1.0 - u) + @depths[i + lines + 1] * u
  upper * (1.0 - v) + lower * v - (right - u).abs() * @cell.x - (below - v).abs() * @cell.y
}
