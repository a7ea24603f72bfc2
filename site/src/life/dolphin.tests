test "a dolphin turns round to reach what's behind it, and rolls upright" {
  var dolphin = Dolphin { length: 3.6, at: vec2(0, 4), heading: 0 }
  for _ in 0..300 { dolphin.swim(vec2(-20, 4), 2) }
  expect dolphin.at.x < -4 and dolphin.beak().x < dolphin.at.x
  expect dolphin.roll.is_near(pi - lean, 0.01)
}

test "a leap comes down again, wherever the dolphin would like to go" {
  var dolphin = Dolphin { length: 3.6, at: vec2(0, -0.01), heading: -1, speed: 5 }
  for _ in 0..70 { dolphin.swim(vec2(0, -50), 5) }
  expect not dolphin.is_airborne() and dolphin.at.x.is_near(3.1, 0.2)
}

test "the backbone runs from the beak to the flukes" {
  dolphin = Dolphin { length: 4, at: vec2(0, 4), heading: 0 }
  expect (dolphin.spine_at(0) - dolphin.beak()).length() < 0.1
  expect dolphin.spine_at(1).x.is_near(-2.6, 0.1)
}
