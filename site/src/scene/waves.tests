fn ripple_at(waves: Waves, x: F32) -> F32 {
  waterline(waves.profile(0), x) - waterline(Waves().profile(0), x)
}

test "a ripple starts where the surface was pushed, spreads, and dies away" {
  var waves = Waves()
  waves.push(3, 0.4, 0.03)
  for _ in 0..10 { waves.step() }
  expect ripple_at(waves, 3) > 0.1 and ripple_at(waves, 4.5).abs() < 0.001
  for _ in 0..50 { waves.step() }
  expect ripple_at(waves, 4.5) > 0.01
  for _ in 0..900 { waves.step() }
  expect waves.cells.all(cell => cell.depth.abs() < 0.001)
}
