test "each of seven hoops is narrower than the last, and then they start again" (round: u16) {
  radii: [F32; 7] = [1.8, 1.71, 1.62, 1.52, 1.43, 1.34, 1.25]
  expect hoop_for(round, 0, 9).radius.is_near(radii[round % 7], 0.01)
}
