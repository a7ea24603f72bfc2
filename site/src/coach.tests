import shading { vec2 }
import ./rules/fixtures { down }
import ./rules/game { flick_loaded_ring, step_game }
import ./rules/ring { Flick }
import ./rules/trial { Trial }
import ./rules/warning

fn flick_down(edit game: Game, x: F32, y: F32, bubbles: Int) {
  for _ in 0..bubbles { game.blow(vec2(x, 2.5)) }
  game.flick(Flick { at: vec2(x, y), heading: down })
}

fn advice_after(edit game: Game, steps: Int) -> Advice {
  _ = step_game(edit game, steps)
  advice(game, false)
}

test "the advice follows the air that can still score, and not a cargo of gold" {
  var game = Game(9, 1)
  flick_down(edit game, 0, 2.2, 12)
  expect advice_after(edit game, 60) == :follow
  expect advice_after(edit game, 140) == :pass

  flick_down(edit game, 0, 4.6, 0)
  expect advice_after(edit game, 60) == :follow
  expect advice_after(edit game, 120) == :load
  expect game.pool.rings[1].gold() == game.pool.tally.score >= 12

  flick_down(edit game, 4, 2.2, 3)
  expect advice_after(edit game, 60) == :follow
  expect game.pool.rings[1].units() > game.pool.rings[2].units()
}

test "a lone ring that has caught only gold isn't worth following" {
  var game = Game(9, 1)
  flick_down(edit game, 0, 2.2, 12)
  _ = advice_after(edit game, 200)
  flick_down(edit game, 0, 4.6, 0)
  while not game.pool.rings.is_empty() { _ = game.step() }

  gold = copy (game.pool.bubbles.first_where(loose => loose.air.gold > 0) else panic("no gold"))
  flick_down(edit game, gold.at.x + 0.75, gold.at.y, 0)
  expect advice_after(edit game, 30) == :load
  expect game.pool.rings is [ring] and ring.gold() > 0
}

test "a trial's advice stops asking for air with the breath, and for rings with the last flick" {
  var game = Game(9, 1, trial: :first)
  expect advice_after(edit game, 1) == :breathe
  for _ in 0..100 { game.blow(vec2(0, 2.5)) }
  expect advice_after(edit game, 1) == :gather

  flick_down(edit game, 0, 2, 0)
  expect advice_after(edit game, 60) == :follow
  expect advice_after(edit game, 60) == :pass
  for _ in 0..2 { flick_down(edit game, 8, 2, 0) }
  expect advice_after(edit game, 120) == :watch and game.pool.rings[0].silver() > 0
}

test "a trial's advice goes on once its goal is reached" {
  var game = Game(9, 1, trial: :first)
  flick_down(edit game, 0, 2.2, 35)
  _ = advice_after(edit game, 150)
  flick_down(edit game, 0, game.pool.rings[0].center().y, 0)
  expect advice_after(edit game, 300) == :breathe and game.is_hoop_full()
  flick_down(edit game, 8, 2, 0)
  expect advice_after(edit game, 1) == :cheer
}

fn circled(game: Game) -> List<Int> {
  warning.whirls_that_warn(game.pool.rings).map(whirl => whirl.cargo.units())
}

test "a strong ring is to be passed if either whirl is circled, in a trial and in the open pool" {
  (units, circles, expected) = each((90, 1, Advice.pass), (10, 0, Advice.follow))
  var game = Game(9, 1, trial: each(some(Trial.fifth), none))
  flick_loaded_ring(edit game, vec2(3, 3), 2500, each([units, 0], [0, units]))
  expect circled(game).size == circles and advice(game, false) == expected
}

test "only a circle on a ring with the most silver brings the advice to pass, even in a tie" {
  (other, expected) = each((69, Advice.pass), (70, Advice.pass), (71, Advice.follow))
  var game = Game(9, 1), is_circled_first = each(false, true)
  if is_circled_first { flick_loaded_ring(edit game, vec2(-4, 3), 2200, [70, 0]) }
  flick_loaded_ring(edit game, vec2(4, 3), 3200, [other, 0])
  if not is_circled_first { flick_loaded_ring(edit game, vec2(-4, 3), 2200, [70, 0]) }
  expect circled(game) == [70] and advice(game, false) == expected
}

test "a circled ring of gold isn't worth a pass" {
  var game = Game(9, 1, trial: :first)
  flick_loaded_ring(edit game, vec2(0, 7.39), 2500, [90, 0])
  expect advice_after(edit game, 5) == :breathe
  expect circled(game) == [90] and game.pool.rings[0].gold() == 90
}

test "a circle doesn't outrank the last flick, the dolphins' turn or a full hoop" {
  var in_trial = Game(9, 1, trial: :first), game = Game(9, 1)
  flick_loaded_ring(edit in_trial, vec2(0, 3), 2500, [90, 0])
  for _ in 0..2 { flick_down(edit in_trial, 8, 2, 0) }
  expect circled(in_trial) == [90] and advice(in_trial, false) == :watch

  flick_loaded_ring(edit game, vec2(5, 3), 2500, [90, 0])
  expect advice(game, true) == :join_in
  flick_loaded_ring(edit game, vec2(0, 7.39), 3200, [30, 0])
  expect advice_after(edit game, 5) == :cheer and circled(game) == [90]
}

test "advice that speaks of blowing or flicking is marked as needing it" {
  words = each(Advice.all)
  text = words.text.lower_ascii()
  expect words.takes_breath == (text.contains("blow") or text.contains("hold"))
  expect words.takes_flick == (text.contains("flick") or text.contains("drag"))
}
