import shading { vec2 }
import ./game { open_game_with }
import ./hoop { Hoop }
import ./pool { Pool, WhirlId }
import ./ring { Flick }

test "an empty pool has nothing to count" {
  expect Ledger(Game(9, 1)).text() == "0 blown = 0 loose + 0 in rings + 0 surfaced"
}

test "silver and gold are both counted, whether they're loose, held or surfaced" {
  var pool = Pool()
  for units in [1, 2, 4, 8, 16, 32] { pool.blow(units, vec2(0, 6.5)) }
  for index in [1, 3, 5] {
    _ = pool.move_bubble(index, vec2(0, 1), 1, Hoop { at: vec2(0, 7), radius: 1.5 })
  }

  pool.surface(5)
  pool.surface(4)
  pool.flick(Flick { at: vec2(0, 6), heading: vec2(0, 1) })
  pool.feed(WhirlId { ring: 0, side: 0 }, 3)
  pool.feed(WhirlId { ring: 0, side: 1 }, 2)
  expect pool.tally.score == 42
  expect Ledger(open_game_with(pool)).text() == "63 blown = 3 loose + 12 in rings + 48 surfaced"
}

test "a trial's count includes its breath" {
  var game = Game(9, 1, trial: :first)
  expect Ledger(game).text() == "100 = 100 breath + 0 loose + 0 in rings + 0 surfaced"
  for _ in 0..100 { game.blow(vec2(0, 2)) }
  expect Ledger(game).text() == "100 = 0 breath + 100 loose + 0 in rings + 0 surfaced"
}
