import ./geometry { Point }
import ./mold { Mold }

fn pairs_among(molds: [Mold]) -> List<(Int, Int)> {
  dolls = molds.map(Doll.new)
  fits = find_fits(dolls)
  expect fits.all(fit => fit.is_real(dolls))
  fits.map(fit => (fit.inner, fit.outer))
}

test "depth is the distance to the wall, and is negative outside it" {
  corners = [(0, 0), (1000, 0), (1000, 600), (0, 600)]
  room = DepthMap(corners.map(((x, y)) => Point { x, y }))
  expect room.at(500.0, 120.0).is_near(120.0, 1.0)
  expect room.at(1040.0, 300.0).is_near(-40.0, 1.0)
  expect room.at(-700.0, 300.0).is_near(-700.0, 1.0)
}

test "a fit that needs a quarter turn is found" {
  squat = Mold { kind: :dumpling, height: 1300, width: 2400 }
  expect pairs_among([squat, Mold { kind: :bean, height: 2100, width: 600 }]) == [(1, 0)]
}

test "a bean that bends the other way goes in upside down" {
  dolls = [
    Doll(Mold { kind: :bean, height: 2600, width: 1000, bend: 90 }),
    Doll(Mold { kind: :bean, height: 2300, width: 750, bend: -80 }),
  ]
  expect 160 < find_fits(dolls)[0].pose.angle < 200
}

test "a smaller doll can be too long or too bent" {
  round = Mold { kind: :dumpling, height: 2000, width: 1900 }
  expect pairs_among([round, Mold { kind: :bean, height: 2100, width: 500 }]).is_empty()

  straight = Mold { kind: :bean, height: 2600, width: 900 }
  slim = Mold { kind: :bean, height: 2300, width: 600 }
  expect pairs_among([straight, slim]) == [(1, 0)]
  expect pairs_among([straight, Mold { ..slim, bend: 130 }]).is_empty()
}

test "the wall pushes a doll inward without turning her" {
  outer = Doll(Mold { kind: :pear, height: 2600, width: 1800 })
  inner = Doll(Mold { kind: :pear, height: 2200, width: 1400 })
  pose = slide(inner, DepthMap(outer.hollow), Pose { x: 900, y: -700, angle: 3 })
  expect pose.angle == 3 and inner.fits_in(outer, pose)
}
