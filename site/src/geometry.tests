import ./vector { Vec }

fn polygon(corners: [(Int, Int)]) -> List<Point> { corners.map(((x, y)) => Point { x, y }) }

fn box(left: Int, top: Int, right: Int, bottom: Int) -> List<Point> {
  polygon([(left, top), (right, top), (right, bottom), (left, bottom)])
}

// A square room with a spike that hangs from its ceiling down to (50, 60).
const spiked = polygon([(0, 0), (45, 0), (50, 60), (55, 0), (100, 0), (100, 100), (0, 100)])

test "an outline has to be inside the wall, and not beside it or round it" {
  room = box(0, 0, 100, 100)
  expect clears(box(1, 1, 99, 99), room)
  expect not clears(box(110, 10, 120, 20), room)
  expect not clears(box(-20, 10, -10, 20), room)
  expect not clears(box(-1, -1, 101, 101), room)
}

test "touching the wall isn't clearing it" {
  room = box(0, 0, 100, 100)
  expect not clears(room, room)
  expect not clears(box(0, 10, 20, 20), room)
  expect not clears(polygon([(50, 50), (100, 60), (50, 70)]), room)
}

test "a dent that reaches in between two corners is noticed" {
  plank = box(10, 20, 90, 30)
  expect plank.all(corner => is_inside(corner, spiked))
  expect not clears(plank, spiked)
  expect not clears(box(10, 60, 90, 70), spiked)
  expect clears(box(10, 61, 90, 70), spiked)
}

test "the side that closes an outline counts too" {
  expect not clears(polygon([(10, 55), (50, 90), (90, 55)]), spiked)
}

test "a point that's level with a corner of the wall is judged rightly" {
  expect is_inside(Point { x: 10, y: 60 }, spiked)
  expect not is_inside(Point { x: -10, y: 60 }, spiked)
  expect not is_inside(Point { x: -10, y: 0 }, spiked)
}

test "boxes clear just when their sides say so" (left: i8, top: i8, width: u8, height: u8) {
  (right, bottom) = (Int(left) + width, Int(top) + height)
  is_within = -90 < left and right < 100 and -70 < top and bottom < 120
  room = box(-90, -70, 100, 120)
  expect clears(box(left, top, right, bottom), room) == is_within
  expect clears(box(left, top, right, bottom), room.reversed()) == is_within
}

// How often the wall goes round a point, found by adding up angles and not by following a ray.
fn windings(point: Point, wall: [Point]) -> Int {
  bearings = wall.map(corner => (Vec.at(corner) - Vec.at(point)).bearing())
  var total = 0.0, last = bearings[wall.size - 1]
  for bearing in bearings {
    turn = bearing - last
    total += turn - 360.0 * (turn / 360.0).round()
    last = bearing
  }

  (total / 360.0).round().to_int_clamped()
}

// On a grid this small, walls often cross themselves, double back and run level with the point.
type Line = Int where 0 <= it <= 6
type Corners = List<(Line, Line)> where it.size > 0

test "a point is inside any wall that goes round it an odd number of times" (corners: Corners) {
  wall = corners.map(((x, y)) => Point { x, y })
  for x in -1..=7 {
    for y in -1..=7 {
      point = Point { x, y }
      dot = Edge { from: point, to: point }
      is_off_wall = List.filled_by(wall.size, i => edge_of(wall, i)).all(it => are_apart(dot, it))
      expect dot.stays_within(wall) == (is_off_wall and windings(point, wall) % 2 != 0)
    }
  }
}
