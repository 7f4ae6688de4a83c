import ./mold { Mold }

// The bean only goes in on her side.
fn bean_in_dumpling() -> Fitting {
  dolls: List<Doll> = [
    Doll(Mold { kind: :dumpling, height: 1300, width: 2400 }),
    Doll(Mold { kind: :bean, height: 2100, width: 600 }),
  ]
  Fitting(Frozen.of(dolls), Fit { inner: 1, outer: 0, pose: Pose { x: 500 } }, none)
}

test "turning her is enough, since the wall does the sliding" {
  var fitting = bean_in_dumpling()
  expect not fitting.is_clear()
  fitting.turn_to(-90)
  expect fitting.is_clear() and fitting.fit.pose.angle == 270
}

test "only her ends scrape while she's upright" {
  scrapes = bean_in_dumpling().scrapes()
  expect scrapes.any(edge => edge.from.y < -1000) and scrapes.any(edge => edge.from.y > 1000)
  expect scrapes.all(edge => edge.from.y.abs() > 400)
}

test "something scrapes just when she isn't clear" {
  var fitting = bean_in_dumpling()
  for degrees in 0..180 by 6 {
    fitting.turn_to(degrees)
    expect fitting.scrapes().is_empty() == fitting.is_clear()
  }
}

test "she settles into a fit that's near, but not one that's far" {
  var fitting = bean_in_dumpling()
  fitting.settle()
  expect not fitting.is_clear() and fitting.fit.pose.angle == 0

  while not fitting.is_clear() { fitting.turn_to(fitting.fit.pose.angle + 1) }
  fitting.turn_to(fitting.fit.pose.angle - 3)
  expect not fitting.is_clear()
  fitting.settle()
  expect fitting.is_clear()
}

test "a clear pose is left just as the player made it" {
  var fitting = bean_in_dumpling()
  fitting.turn_to(90)
  fitting.move_to(Vec { x: 12.0, y: 90.0 })
  fitting.settle()
  expect fitting.fit.pose == Pose { x: 12, y: 90, angle: 90 }
}

test "she can't be pulled out of sight" {
  var fitting = bean_in_dumpling()
  fitting.move_to(Vec { x: 9e9 })
  expect fitting.fit.pose.position().x.is_near(fitting.reach(), 1.0)
}

test "a long turn stops at the first fit on its way, and the next turn goes on" {
  var fitting = bean_in_dumpling()
  fitting.turn_by(-180)
  angle = fitting.fit.pose.angle
  expect fitting.is_clear() and 270 < angle < 320
  fitting.turn_by(-90)
  expect fitting.fit.pose.angle == angle - 90
}
