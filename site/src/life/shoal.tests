import ../rules/ring { Flick }

test "fish keep clear of a threat, and come back when it has gone" {
  game = Game(9.6, 1)
  var shoal = Shoal(game)
  threat = shoal.fish[0].at + vec2(0.1, 0)
  for _ in 0..180 { shoal.step(game, [threat]) }
  expect shoal.fish.all(fish => (fish.at - threat).length() > 1)
  for _ in 0..300 { shoal.step(game, []) }
  expect (shoal.fish[0].at - threat).length() < 0.3
}

test "a ring sweeps a fish along" {
  var game = Game(9.6, 1), shoal = Shoal(game)
  start = copy shoal.fish[0].at
  game.flick(Flick { at: start, heading: vec2(0, 1) })
  for _ in 0..20 { shoal.step(game, []) }
  expect shoal.fish[0].at.y > start.y + 0.5
}
