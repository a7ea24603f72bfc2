test "a dolphin throws up spray only where it breaks the surface, and the spray soon goes" {
  var splashes = Splashes()
  splashes.step([
    Dolphin { length: 3, at: vec2(-4, 3), heading: -1, speed: 5 },
    Dolphin { length: 3, at: vec2(4, 0), heading: -1, speed: 5 },
  ])
  expect not splashes.sparks.places().is_empty()
  expect splashes.sparks.places().all(at => at.y < 0 and at.x.is_near(4, 0.2))

  for _ in 0..120 { splashes.step([]) }
  expect splashes.sparks.places().is_empty()
}
