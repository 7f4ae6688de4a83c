// Decides whether an outline clears a wall. Everything here is in whole numbers, so no rounding
// can let a doll through.
part proofs/geometry
part proofs/inside

// This is hundreds of times the largest doll, and small enough that no product below overflows.
pub type Coordinate = Int where -10_000_000 <= it <= 10_000_000

pub data Point { x: Coordinate, y: Coordinate }

// One side of a polygon, with both of its ends.
pub data Edge { from: Point, to: Point }

// The side that leaves a corner. The last one closes the polygon.
pub fn edge_of(polygon: [Point], corner: Int) -> Edge {
  require 0 <= corner < polygon.size
  claim result.from == polygon[corner] and result.to == polygon[(corner + 1) % polygon.size]

  next = if corner + 1 == polygon.size { 0 } else { corner + 1 }
  Edge { from: polygon[corner], to: polygon[next] }
}

// Positive on one side of the edge's line, negative on the other, and zero on it.
fn Edge.side_of(self, point: Point) -> Int {
  (@to.x - @from.x) * (point.y - @from.y) - (@to.y - @from.y) * (point.x - @from.x)
}

fn Edge.has_on_one_side(self, other: Edge) -> Bool {
  (first, second) = (@side_of(other.from), @side_of(other.to))
  (first > 0 and second > 0) or (first < 0 and second < 0)
}

fn Edge.ends_before(self, other: Edge) -> Bool {
  max(@from.x, @to.x) < min(other.from.x, other.to.x)
    or max(@from.y, @to.y) < min(other.from.y, other.to.y)
}

// Edges that only touch are not apart.
pub fn are_apart(a: Edge, b: Edge) -> Bool {
  a.ends_before(b) or b.ends_before(a) or a.has_on_one_side(b) or b.has_on_one_side(a)
}

fn Edge.passes_right_of(self, point: Point) -> Bool {
  claim result == crosses_ray(self, point)

  if @from.y <= point.y < @to.y { return @side_of(point) > 0 }
  @to.y <= point.y < @from.y and @side_of(point) < 0
}

// The value that's `step / steps` of the way from one number to another, multiplied by `steps`.
spec fn between(from: Int, to: Int, step: Int, steps: Int) -> Int {
  from * (steps - step) + to * step
}

// Whether an edge reaches a point's level somewhere to its right. Its lower end doesn't count, so
// that a corner which the wall passes through is counted once.
spec fn crosses_ray(edge: Edge, point: Point) -> Bool {
  (top, bottom) = if edge.from.y < edge.to.y { (edge.from, edge.to) } else { (edge.to, edge.from) }
  (step, steps) = (point.y - top.y, bottom.y - top.y)
  0 <= step < steps and between(top.x, bottom.x, step, steps) > point.x * steps
}

// How many of a polygon's first sides cross the ray.
spec fn crossings(point: Point, polygon: [Point], sides: Int) -> Int {
  claim result >= 0
  decreases sides

  if not (0 < sides <= polygon.size) { return 0 }
  crossings(point, polygon, sides - 1) + Int(crosses_ray(edge_of(polygon, sides - 1), point))
}

// A ray from a point inside a polygon crosses it an odd number of times.
pub fn is_inside(point: Point, polygon: [Point]) -> Bool {
  claim result == (crossings(point, polygon, polygon.size) % 2 == 1)

  var is_odd = false
  for corner in 0..polygon.size {
    if edge_of(polygon, corner).passes_right_of(point) { is_odd = not is_odd }
  }

  is_odd
}

// Whether an edge starts inside the wall and never reaches it.
pub fn Edge.stays_within(self, wall: [Point]) -> Bool {
  for corner in 0..wall.size {
    if not are_apart(self, edge_of(wall, corner)) { return false }
  }

  is_inside(@from, wall)
}

// The corners alone won't do, since a dent in the wall can reach in between two of them.
pub fn clears(outline: [Point], wall: [Point]) -> Bool {
  spec is_all_inside = every point in outline { is_inside(point, wall) }
  spec never_touches = every i in 0..outline.size {
    every j in 0..wall.size { are_apart(edge_of(outline, i), edge_of(wall, j)) }
  }

  claim result == (is_all_inside and never_touches)

  for corner in 0..outline.size {
    if not edge_of(outline, corner).stays_within(wall) { return false }
  }

  true
}
