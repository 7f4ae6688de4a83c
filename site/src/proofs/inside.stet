// Shows that counting crossings really tells inside from outside: a point that's called inside
// can't be led away without meeting the wall. Nothing is assumed about the wall's shape.
part of geometry

// Whether no corner of the wall lies further out than this point, in one of the four directions.
spec fn is_beyond(point: Point, wall: [Point]) -> Bool {
  (every corner in wall { point.x < corner.x })
    or (every corner in wall { point.x > corner.x })
    or (every corner in wall { point.y < corner.y })
    or (every corner in wall { point.y > corner.y })
}

// Any route that starts inside the wall, and ends beyond it, meets the wall on the way.
pub proof fn there_is_no_way_out(route: [Point], wall: [Point]) {
  require route.size > 0, is_inside(route[0], wall), is_beyond(route[route.size - 1], wall)
  claim any stop in 1..route.size {
    any side in 0..wall.size {
      not are_apart(Edge { from: route[stop - 1], to: route[stop] }, edge_of(wall, side))
    }
  }

  if wall.size > 0 {
    crossings_pair_up_beyond(route[route.size - 1], wall, wall.size)
  }

  if is_unhindered(route, wall) { stays_inside(route, wall, route.size - 1) }
}

spec fn is_unhindered(route: [Point], wall: [Point]) -> Bool {
  every stop in 1..route.size {
    every side in 0..wall.size {
      are_apart(Edge { from: route[stop - 1], to: route[stop] }, edge_of(wall, side))
    }
  }
}

proof fn stays_inside(route: [Point], wall: [Point], stop: Int) {
  require 0 <= stop < route.size, is_inside(route[0], wall), is_unhindered(route, wall)
  claim is_inside(route[stop], wall)
  decreases stop

  if stop > 0 {
    stays_inside(route, wall, stop - 1)
    only_the_wall_divides(Edge { from: route[stop - 1], to: route[stop] }, wall)
  }
}

// From the left, the ray is crossed whenever the wall passes its level. From elsewhere it never is.
proof fn crossings_pair_up_beyond(point: Point, wall: [Point], sides: Int) {
  require 0 <= sides <= wall.size, wall.size > 0, is_beyond(point, wall)

  spec loose_end = if sides == wall.size { wall[0] } else { wall[sides] }
  spec is_left = every corner in wall { point.x < corner.x }
  claim (crossings(point, wall, sides) % 2 == 1)
    == (is_left and (wall[0].y <= point.y) != (loose_end.y <= point.y))

  decreases sides

  if sides > 0 {
    crossings_pair_up_beyond(point, wall, sides - 1)
    sides_agree(Edge { from: point, to: point }, downward(edge_of(wall, sides - 1)), point)
  }
}

// A step that doesn't meet the wall ends on the same side of it as it began.
pub proof fn only_the_wall_divides(step: Edge, wall: [Point]) {
  require every side in 0..wall.size { are_apart(step, edge_of(wall, side)) }
  claim is_inside(step.from, wall) == is_inside(step.to, wall)

  if wall.size > 0 { crossings_differ_by_sweep(step, wall, wall.size) }
}

// Whether the ray passes over a corner, as its point moves along a step.
spec fn is_swept(corner: Point, step: Edge) -> Bool {
  (step.from.y < corner.y <= step.to.y and step.side_of(corner) < 0)
    or (step.to.y < corner.y <= step.from.y and step.side_of(corner) > 0)
}

// A swept corner changes the count for both of its sides, so only the two loose ends are left.
proof fn crossings_differ_by_sweep(step: Edge, wall: [Point], sides: Int) {
  require 0 <= sides <= wall.size, wall.size > 0
  require every side in 0..wall.size { are_apart(step, edge_of(wall, side)) }

  spec loose_end = if sides == wall.size { wall[0] } else { wall[sides] }
  claim (crossings(step.from, wall, sides) % 2 == crossings(step.to, wall, sides) % 2)
    == (is_swept(wall[0], step) == is_swept(loose_end, step))

  decreases sides

  if sides > 0 {
    crossings_differ_by_sweep(step, wall, sides - 1)
    crossing_changes_at_ends(step, edge_of(wall, sides - 1))
  }
}

// An edge that a step doesn't meet only starts or stops crossing the ray at one of its own ends.
spec fn changes_at_ends(step: Edge, edge: Edge) -> Bool {
  (edge.passes_right_of(step.from) == edge.passes_right_of(step.to))
    == (is_swept(edge.from, step) == is_swept(edge.to, step))
}

spec fn downward(edge: Edge) -> Edge {
  if edge.from.y <= edge.to.y { edge } else { Edge { from: edge.to, to: edge.from } }
}

proof fn crossing_changes_at_ends(step: Edge, edge: Edge) {
  require are_apart(step, edge)
  claim changes_at_ends(step, edge)

  downward_crossing_changes_at_ends(downward(step), downward(edge))
}

proof fn downward_crossing_changes_at_ends(step: Edge, edge: Edge) {
  require are_apart(step, edge), step.from.y <= step.to.y, edge.from.y <= edge.to.y
  claim changes_at_ends(step, edge)

  // Wherever the two are level, the same one is on the left.
  sides_agree(step, edge, step.from)
  sides_agree(step, edge, step.to)
  sides_agree(edge, step, edge.from)
  sides_agree(edge, step, edge.to)
}

// If b is wholly to one side of a, an end of a that's level with b is to the other side of b.
proof fn sides_agree(a: Edge, b: Edge, end: Point) {
  require end == a.from or end == a.to, a.from.y <= a.to.y

  spec is_level = b.from.y <= end.y <= b.to.y and b.from.y < b.to.y
  spec is_b_left = (a.side_of(b.from) > 0 and a.side_of(b.to) > 0) or max(b.from.x, b.to.x) < end.x
  spec is_b_right = (a.side_of(b.from) < 0 and a.side_of(b.to) < 0) or min(b.from.x, b.to.x) > end.x
  claim if is_level and is_b_left { b.side_of(end) < 0 }
  claim if is_level and is_b_right { b.side_of(end) > 0 }

  // Both sides of this measure the gap between `end` and the point of b that's level with it.
  prove between(a.side_of(b.from), a.side_of(b.to), end.y - b.from.y, b.to.y - b.from.y)
    == -b.side_of(end) * (a.to.y - a.from.y)
}
