test "day turns to a red dusk, to night, and to day again" {
  expect Daylight(0, 20).night == 0
  expect Daylight(58, 20).palette.horizon.r > Daylight(58, 20).palette.horizon.b * 4
  expect Daylight(120, 20).night == 1
  expect Daylight(220, 20).night == 0
}

test "the sun and the moon never jump" (second: u8) {
  expect (Daylight(F32(second), 20).sun_at - Daylight(F32(second) + 1, 20).sun_at).length() < 0.15
}
