part of geometry

// Whether going `on_a / steps` of the way along a, and `on_b / steps` along b, reaches one point.
spec fn meet_at(a: Edge, b: Edge, on_a: Int, on_b: Int, steps: Int) -> Bool {
  steps > 0
    and 0 <= on_a <= steps
    and 0 <= on_b <= steps
    and between(a.from.x, a.to.x, on_a, steps) == between(b.from.x, b.to.x, on_b, steps)
    and between(a.from.y, a.to.y, on_a, steps) == between(b.from.y, b.to.y, on_b, steps)
}

// However finely two edges are divided, if they have a point in common they aren't called apart.
pub proof fn edges_that_meet_are_not_apart(a: Edge, b: Edge, on_a: Int, on_b: Int, steps: Int) {
  require meet_at(a, b, on_a, on_b, steps)
  claim not are_apart(a, b)

  meeting_edge_reaches(a, b, on_a, on_b, steps)
  meeting_edge_straddles(a, b, on_a, on_b, steps)

  // The same two hold with the edges swapped.
  meeting_edge_straddles(b, a, on_b, on_a, steps)
  meeting_edge_reaches(b, a, on_b, on_a, steps)
}

proof fn meeting_edge_reaches(a: Edge, b: Edge, on_a: Int, on_b: Int, steps: Int) {
  require meet_at(a, b, on_a, on_b, steps)
  claim not a.ends_before(b)
}

// The meeting point is on a's line, so the sides of b's ends average out to zero there.
proof fn meeting_edge_straddles(a: Edge, b: Edge, on_a: Int, on_b: Int, steps: Int) {
  require meet_at(a, b, on_a, on_b, steps)
  claim not a.has_on_one_side(b)

  (dx, dy) = (a.to.x - a.from.x, a.to.y - a.from.y)
  first = dx * (b.from.y - a.from.y) - dy * (b.from.x - a.from.x)
  second = dx * (b.to.y - a.from.y) - dy * (b.to.x - a.from.x)
  prove between(first, second, on_b, steps) == 0
}

spec data Meeting { on_a: Int, on_b: Int, steps: Int }

spec fn meet(a: Edge, b: Edge) -> Bool {
  any at: Meeting { meet_at(a, b, at.on_a, at.on_b, at.steps) }
}

// The other way round: a doll is never refused for two edges that have no point in common.
pub proof fn edges_that_are_not_apart_meet(a: Edge, b: Edge) {
  require not are_apart(a, b)
  claim meet(a, b)

  // Each edge meets the other's line where its ends' sides average out to zero.
  (a_from, a_to) = (b.side_of(a.from), b.side_of(a.to))
  (b_from, b_to) = (a.side_of(b.from), a.side_of(b.to))
  prove a_from - a_to == b_to - b_from
  if a_from > a_to {
    met_at(a, b, Meeting { on_a: a_from, on_b: -b_from, steps: a_from - a_to })
  } else if a_from < a_to {
    met_at(a, b, Meeting { on_a: -a_from, on_b: b_from, steps: a_to - a_from })
  } else {
    edges_in_line_meet(a, b)
  }
}

proof fn met_at(a: Edge, b: Edge, at: Meeting) {
  require meet_at(a, b, at.on_a, at.on_b, at.steps)
  claim meet(a, b)
}

spec fn spans(edge: Edge, point: Point) -> Bool {
  min(edge.from.x, edge.to.x) <= point.x <= max(edge.from.x, edge.to.x)
    and min(edge.from.y, edge.to.y) <= point.y <= max(edge.from.y, edge.to.y)
}

// Two edges that overlap along one line have an end of one on the other.
proof fn edges_in_line_meet(a: Edge, b: Edge) {
  require not a.ends_before(b), not b.ends_before(a)
  require a.side_of(b.from) == 0, a.side_of(b.to) == 0, b.side_of(a.from) == 0, b.side_of(a.to) == 0
  claim meet(a, b)

  spanned_one_way_is_spanned(a, b.from)
  spanned_one_way_is_spanned(a, b.to)
  spanned_one_way_is_spanned(b, a.from)
  spanned_one_way_is_spanned(b, a.to)
  if spans(a, b.from) {
    (step, steps) = place_on(a, b.from)
    met_at(a, b, Meeting { on_a: step, on_b: 0, steps })
  } else if spans(a, b.to) {
    (step, steps) = place_on(a, b.to)
    met_at(a, b, Meeting { on_a: step, on_b: steps, steps })
  } else {
    prove spans(b, a.from)
    (step, steps) = place_on(b, a.from)
    met_at(a, b, Meeting { on_a: 0, on_b: step, steps })
  }
}

// How far along an edge one of its points is, as a step and a number of steps.
spec fn place_on(edge: Edge, point: Point) -> (Int, Int) {
  claim if edge.side_of(point) == 0 and spans(edge, point) {
    (step, steps) = result
    steps > 0
      and 0 <= step <= steps
      and between(edge.from.x, edge.to.x, step, steps) == point.x * steps
      and between(edge.from.y, edge.to.y, step, steps) == point.y * steps
  }

  if edge.from.x < edge.to.x { return (point.x - edge.from.x, edge.to.x - edge.from.x) }
  if edge.from.x > edge.to.x { return (edge.from.x - point.x, edge.from.x - edge.to.x) }
  if edge.from.y < edge.to.y { return (point.y - edge.from.y, edge.to.y - edge.from.y) }
  if edge.from.y > edge.to.y { return (edge.from.y - point.y, edge.from.y - edge.to.y) }
  (0, 1)
}

proof fn spanned_one_way_is_spanned(edge: Edge, point: Point) {
  require edge.side_of(point) == 0

  spec spans_x = min(edge.from.x, edge.to.x) <= point.x <= max(edge.from.x, edge.to.x)
  spec spans_y = min(edge.from.y, edge.to.y) <= point.y <= max(edge.from.y, edge.to.y)
  claim if edge.from.x != edge.to.x and spans_x { spans_y }
  claim if edge.from.x == edge.to.x and edge.from.y != edge.to.y { spans_x }
}
