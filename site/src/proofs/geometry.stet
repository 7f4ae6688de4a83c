part of geometry

// Whether going `on_a / steps` of the way along a, and `on_b / steps` along b, reaches one point.
spec fn meet_at(a: Edge, b: Edge, on_a: Int, on_b: Int, steps: Int) -> Bool {
  steps > 0
    and 0 <= on_a <= steps
    and 0 <= on_b <= steps
    and between(a.from.x, a.to.x, on_a, steps) == between(b.from.x, b.to.x, on_b, steps)
    and between(a.from.y, a.to.y, on_a, steps) == between(b.from.y, b.to.y, on_b, steps)
}

// However finely two edges are divided, if they have a point in common they aren't called apart.
pub proof fn edges_that_meet_are_not_apart(a: Edge, b: Edge, on_a: Int, on_b: Int, steps: Int) {
  require meet_at(a, b, on_a, on_b, steps)
  claim not are_apart(a, b)

  meeting_edge_reaches(a, b, on_a, on_b, steps)
  meeting_edge_straddles(a, b, on_a, on_b, steps)

  // The same two hold with the edges swapped.
  meeting_edge_straddles(b, a, on_b, on_a, steps)
  meeting_edge_reaches(b, a, on_b, on_a, steps)
}

proof fn stays_between(from: Int, to: Int, step: Int, steps: Int) {
  require 0 <= step <= steps
  claim min(from, to) * steps <= between(from, to, step, steps) <= max(from, to) * steps
}

proof fn meeting_edge_reaches(a: Edge, b: Edge, on_a: Int, on_b: Int, steps: Int) {
  require meet_at(a, b, on_a, on_b, steps)
  claim not a.ends_before(b)

  stays_between(b.from.x, b.to.x, on_b, steps)
  stays_between(b.from.y, b.to.y, on_b, steps)
}

// The meeting point is on a's line, so the sides of b's ends average out to zero there.
proof fn meeting_edge_straddles(a: Edge, b: Edge, on_a: Int, on_b: Int, steps: Int) {
  require meet_at(a, b, on_a, on_b, steps)
  claim not a.has_on_one_side(b)

  (dx, dy) = (a.to.x - a.from.x, a.to.y - a.from.y)
  first = dx * (b.from.y - a.from.y) - dy * (b.from.x - a.from.x)
  second = dx * (b.to.y - a.from.y) - dy * (b.to.x - a.from.x)
  prove between(first, second, on_b, steps) == 0
  stays_between(first, second, on_b, steps)
}
