import shading { direction, vec2 }

test "a new ring is empty, and faces the way that it was flicked" (degrees: u8) {
  heading = direction(F32(degrees) / 40)
  ring = Ring(Flick { at: vec2(2, 3), heading }, 0)
  expect ring.units() == 0
  expect (ring.center() - vec2(2, 3)).length() < 0.001
  expect (ring.heading() - heading).length() < 0.001
}
