import shading { vec2 }

const hoop = Hoop { at: vec2(2, 7), radius: 1.5 }

test "only a move down through the opening crosses the hoop" {
  expect hoop.is_crossed(vec2(3.4, 6.9), vec2(3.4, 7.1))
  expect hoop.is_crossed(vec2(0.6, 6.9), vec2(0.6, 7.1))
  expect not hoop.is_crossed(vec2(2, 7.1), vec2(2, 6.9))
  expect not hoop.is_crossed(vec2(3.6, 6.9), vec2(3.6, 7.1))
  expect not hoop.is_crossed(vec2(0.4, 6.9), vec2(0.4, 7.1))
  expect not hoop.is_crossed(vec2(2, 6.8), vec2(2, 6.9))
}

test "a move that stops level with the hoop crosses it, and the next doesn't" {
  expect hoop.is_crossed(vec2(2, 6.9), vec2(2, 7))
  expect not hoop.is_crossed(vec2(2, 7), vec2(2, 7.1))
}

// The move is built around a place that's level with the hoop, and is never right on its rim.
test "a move of any slant and length crosses the hoop just if it goes down through the opening" (
  place: i8,
  slant: i8,
  above: u8,
  below: u8,
) {
  offset = F32(place) / 50 + 0.01
  (through, way) = (hoop.at + vec2(offset, 0), vec2(F32(slant) / 20, 1) / 100)
  (from, to) = (through - way * (F32(above) + 1), through + way * F32(below))
  expect hoop.is_crossed(from, to) == (offset.abs() < 1.5)
  expect not hoop.is_crossed(to, from)
}
