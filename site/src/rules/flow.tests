import shading { vec2 }

test "the water turns fastest at the edge of the core, and is still at the center" {
  eddy = Eddy { at: vec2(0, 0), swirl: 2 }
  expect eddy.velocity_at(vec2(0, 0)).length() == 0
  expect (eddy.velocity_at(vec2(core_radius, 0)) - vec2(0, 2)).length() < 0.01
  for centimeters in 0..500 {
    expect eddy.velocity_at(vec2(F32(centimeters) / 100, 0)).length() <= 2
  }
}

test "a ring drives water forward through its middle, and back round its outside" {
  eddies = eddies_of([Ring(ring.Flick { at: vec2(0, 4), heading: vec2(0, 1) }, 0)])
  expect velocity_at(eddies, vec2(0, 4)).y > 3
  expect velocity_at(eddies, vec2(1.2, 4)).y < -1 and velocity_at(eddies, vec2(-1.2, 4)).y < -1
}

test "a speck circles a whirl without drifting away from it" {
  var speck = vec2(0.5, 0)
  for _ in 0..300 {
    speck = carry([Eddy { at: vec2(0, 0), swirl: 3 }], speck, 1.0 / 60)
  }

  expect speck.length().is_near(0.5, 0.01) and speck.x < 0.4
}
