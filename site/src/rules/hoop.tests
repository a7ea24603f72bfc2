import shading { vec2 }

const hoop = Hoop { at: vec2(2, 7), radius: 1.5 }

test "only a move down through the opening crosses the hoop" {
  expect hoop.is_crossed(vec2(3.4, 6.9), vec2(3.4, 7.1))
  expect hoop.is_crossed(vec2(0.6, 6.9), vec2(0.6, 7.1))
  expect not hoop.is_crossed(vec2(2, 7.1), vec2(2, 6.9))
  expect not hoop.is_crossed(vec2(3.6, 6.9), vec2(3.6, 7.1))
  expect not hoop.is_crossed(vec2(0.4, 6.9), vec2(0.4, 7.1))
  expect not hoop.is_crossed(vec2(2, 6.8), vec2(2, 6.9))
}

test "a move that stops level with the hoop crosses it, and the next doesn't" {
  expect hoop.is_crossed(vec2(2, 6.9), vec2(2, 7))
  expect not hoop.is_crossed(vec2(2, 7), vec2(2, 7.1))
}
