import ./mold { Kind, wall_thickness }

const squat = Mold { kind: :dumpling, height: 1600, width: 2400 }
const lanky = Mold { kind: :bean, height: 1900, width: 700, bend: 30 }

test "a long doll goes into a squat one only on her side" {
  expect not Doll(lanky).fits_in(Doll(squat), Pose {})
  expect Doll(lanky).fits_in(Doll(squat), Pose { angle: 90 })
  expect not Doll(lanky).fits_in(Doll(squat), Pose { x: 400, angle: 90 })
}

test "it's the inner wall that has to be cleared" {
  slightly_smaller = Doll(Mold { ..squat, height: 1540, width: 2340 })
  expect clears(slightly_smaller.outline, Doll(squat).outline)
  expect not slightly_smaller.fits_in(Doll(squat), Pose {})
}

test "a pose turns clockwise, and then moves" {
  above = Point { x: 0, y: -100 }
  expect Pose { x: 5, y: 7, angle: 90 }.move(above) == Point { x: 105, y: 7 }
  expect Pose { angle: 30 }.move(above) == Point { x: 50, y: -87 }
}

test "a turned corner is within a unit of where it's drawn" (x: i16, y: i16, angle: Angle) {
  corner = Point { x: x / 10, y: y / 10 }
  drawn = Vec.toward(Vec.at(corner).bearing() + F64(angle)) * Vec.at(corner).length()
  expect (Vec.at(Pose { angle }.move(corner)) - drawn).length() < 1.0
}

test "each angle turns her by just that many degrees" {
  above = Point { x: 0, y: -10_000 }
  for angle in 0..360 {
    drawn = Vec.toward(F64(angle)) * 10_000.0
    expect (Vec.at(Pose { angle }.move(above)) - drawn).length() < 1.0
  }
}

test "every kind of doll has a whole wall of even thickness" {
  mold = Mold { kind: each(Kind.all), height: 2000, width: 1100, bend: each(-70, 0, 40), lean: 25 }
  doll = Doll(mold)
  expect clears(doll.hollow, doll.outline)
  for corner, point in doll.outline {
    expect (Vec.at(point) - Vec.at(doll.hollow[corner])).length().is_near(wall_thickness, 1.5)
  }
}
