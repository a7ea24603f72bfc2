import shading { direction }
import ./air { Air }
import ./bubble { Bubble }
import ./fixtures { add_loaded_ring, down, events_in }
import ./pool { WhirlId }
import ./whirl { Pull }

pub fn step_game(edit game: Game, steps: Int) -> List<Event> {
  events_in(steps, (edit events) => events.append(game.step()))
}

fn deliver(edit game: Game, bubbles: Int) -> List<Event> {
  for _ in 0..bubbles { game.blow(vec2(0, 2.5)) }
  game.flick(Flick { at: vec2(0, 2.2), heading: down })
  _ = step_game(edit game, 200)
  game.flick(Flick { at: vec2(0, 4.6), heading: down })
  step_game(edit game, 600)
}

test "a full hoop moves on, and the score is kept" {
  var game = Game(9, 1)
  expect deliver(edit game, 26).count(happened => happened is :filled(_)) == 1
  expect (game.round, game.filled, game.goal()) == (1, 0, 45)
  expect game.pool.tally.score >= 30 and game.hoop.at.x > 1 and game.hoop.radius < 1.8
}

test "too little air leaves the hoop waiting for more" {
  var game = Game(9, 1)
  _ = deliver(edit game, 10)
  expect game.round == 0 and 10 <= game.filled <= 20
}

test "the jars' air rises without scoring" {
  var game = Game(9, 1)
  _ = step_game(edit game, 900)
  expect game.pool.tally.surfaced.silver > 50 and game.pool.tally.score == 0
}

test "air can't be blown below the shallows" (depth: i8) {
  var game = Game(9, 1)
  game.blow(vec2(0, F32(depth)))
  expect 0 < game.pool.bubbles[0].at.y <= 2.5
}

test "every hoop is between the jars, and is wider than a ring" (round: u8, time: u16, width: u8) {
  game = Game(4.25 + F32(width) / 10, 1)
  target = course.hoop_for(round, F32(time), game.half_width)
  expect target.at.x.abs() + target.radius < game.jars()[1].x - 0.5
  expect target.radius * 2 > ring.span
}

data Move { x: i8, y: u8, angle: u8, pull: Pull, bubbles: u8, pause: u8 }

test "after any play, what was reported adds up to the tally, and all the air comes up" (
  moves: [Move; 6],
) {
  var game = Game(9, 1), events = List<Event>()
  for move in moves {
    at = vec2(F32(move.x) / 50, F32(move.y) / 28)
    for _ in 0..move.bubbles / 8 { game.blow(at) }
    game.flick(Flick { at, heading: direction(F32(move.angle) / 40), pull: move.pull })
    events.append(step_game(edit game, move.pause / 2))
  }

  var settled = copy game.pool
  for _ in 0..2400 { motion.step(edit settled, game.hoop, edit events) }
  expect settled.bubbles.is_empty() and settled.rings.is_empty()
  expect events.sum(it => if it is :surfaced(_, air) { air.units() } else { 0 })
    == settled.tally.blown
  expect events.sum(it => if it is :scored(_, points) { points } else { 0 }) == settled.tally.score
}

// Puts this many units through the hoop in one step.
fn score(edit game: Game, units: Size) {
  game.pool.blow(units, game.hoop.at - down * 0.001)
  game.flick(Flick { at: game.hoop.at, heading: down })
  _ = game.step()
}

test "a hoop is full at exactly its goal, and stays a while before the next begins empty" {
  var game = Game(9, 1)
  score(edit game, 29)
  expect game.filled == 29 and not game.is_hoop_full()
  score(edit game, 1)
  expect game.filled == 30 and game.is_hoop_full()

  _ = step_game(edit game, 140)
  expect (game.round, game.progress()) == (0, 1)
  _ = step_game(edit game, 20)
  expect (game.round, game.progress()) == (1, 0)
  score(edit game, 9)
  expect game.progress() == 0.2 and game.pool.tally.score == 39
}

// Only this module can change a game's pool, so other modules' tests use these two.
pub fn open_game_with(pool: Pool) -> Game { Game { ..Game(9, 1), pool } }

pub fn flick_loaded_ring(edit game: Game, at: Vec2, pull: Pull, cargoes: [Size; 2]) {
  add_loaded_ring(edit game.pool, Flick { at, heading: down, pull }, cargoes)
}

// ## Trials

test "each trial has the spot, hoop, flicks and goal in README.md's table, in any window" (
  width: u8,
) {
  (index, spot, hoop, radius, flicks, goal) = each(
    (0, vec2(0, 2.5), vec2(0, 7.4), F32(1.8), 3, 40),
    (1, vec2(-2, 2.5), vec2(2, 7.4), F32(1.6), 4, 50),
    (2, vec2(0, 2.5), vec2(0, 7.4), F32(1.4), 4, 60),
    (3, vec2(3, 2.5), vec2(-2.5, 7), F32(1.2), 4, 70),
    (4, vec2(3, 2.5), vec2(-2, 7.8), F32(1.2), 5, 80),
  )

  var game = Game(4.25 + F32(width) / 10, 1, trial: Trial.all[index])
  _ = step_game(edit game, 60)
  expect game.trial?.spot() == spot and game.hoop == Hoop { at: hoop, radius }
  expect (game.breath(), game.flicks_left(), game.goal()) == (100, flicks, goal)
}

test "wherever a breath is blown, exactly 100 units appear around the spot" (
  x: i8,
  y: i8,
  seed: u8,
) {
  rules = each(Trial.all)
  var game = Game(9, seed, trial: rules)
  for _ in 0..110 { game.blow(vec2(F32(x), F32(y))) }
  expect game.pool.loose_units() == 100 and game.breath() == 0
  expect game.pool.bubbles.all(loose => (loose.at - rules.spot()).length() <= 0.5)
}

test "a trial's fourth flick of three makes no ring, and no splash" {
  var game = Game(9, 1, trial: :first)
  for _ in 0..4 { game.flick(Flick { at: vec2(0, 4), heading: down }) }
  expect game.pool.rings.size == 3 and game.flicks_left() == 0
  expect game.step().count(happened => happened is :flicked(_)) == 3
}

test "a trial's hoop is crowned once, stays put when it's full, and goes on scoring" {
  var game = Game(9, 1, trial: :first)
  score(edit game, 39)
  expect not game.is_hoop_full()
  game.pool.blow(1, game.hoop.at - down * 0.001)
  expect step_game(edit game, 600).count(happened => happened is :filled(_)) == 1
  score(edit game, 9)
  expect (game.round, game.pool.tally.score) == (0, 49) and game.hoop == Trial.first.hoop()
}

// Where a bubble and the two whirls of a ring are, a step after they were put at this depth.
fn places_a_step_later(rules: Trial?, depth: F32) -> List<Vec2> {
  var game = Game(9, 1, trial: rules)
  game.pool.blow(3, vec2(-30, depth))
  game.flick(Flick { at: vec2(0, depth), heading: down })
  _ = game.step()
  [game.pool.bubbles[0].at, game.pool.rings[0].whirls[0].at, game.pool.rings[0].whirls[1].at]
}

test "in trials 3 and 5, whirls and bubbles from 4 to 6 m deep go 1/60 m farther right in a step" {
  rules = each(Trial.all)
  depth = each(F32(3.9), 4, 5, 6, 6.1)
  is_inside = depth != 3.9 and depth != 6.1
  drift = vec2(if is_inside and rules is :third | :fifth { 1.0 / 60 } else { 0 }, 0)
  without = places_a_step_later(none, depth)
  for index, at in places_a_step_later(rules, depth) {
    expect (at - without[index] - drift).length() < 0.00001
  }
}

test "the strongest ring fades no faster in the current" {
  var game = Game(9, 1, trial: :third)
  game.flick(Flick { at: vec2(0, 4.5), heading: down })
  _ = step_game(edit game, 30)
  expect game.pool.rings[0].whirls.all(core => core.pull == 2740)
  expect game.pool.rings[0].center().x.is_near(0.5, 0.001)
}

// ## Breathing in

test "breathing in takes a bubble that's 2 m from the spot, and leaves one at 2.01 m" {
  var game = Game(9, 1, trial: :fourth)
  game.pool.blow(7, vec2(3, 0.5))
  game.pool.blow(5, vec2(0.99, 2.5))
  expect game.breath() == 88
  for _ in 0..2 {
    game.breathe_in()
    expect game.breath() == 95
    expect game.pool.bubbles == [Bubble { air: Air { silver: 5 }, at: vec2(0.99, 2.5) }]
  }
}

test "the reach is a circle round each trial's own spot" {
  rules = each(Trial.all)
  var game = Game(9, 1, trial: rules)
  for index, offset in [vec2(2, 0), vec2(0, 2), vec2(-1.4, 1.4), vec2(1.5, -1.5), vec2(0, 2.01)] {
    game.pool.blow(1 << index, rules.spot() + offset)
  }

  game.breathe_in()
  expect game.pool.bubbles.map(loose => loose.air.silver) == [8, 16] and game.breath() == 76
}

test "breathing in leaves a cargo that's right on the spot, and works with no flick left" {
  var game = Game(9, 1, trial: :first)
  for _ in 0..3 { game.flick(Flick { at: vec2(0.75, 2.5), heading: down }) }
  for units in [30, 9, 4] { game.pool.blow(units, vec2(0, 2.5)) }
  game.pool.surface(2)
  game.pool.feed(WhirlId { ring: 0, side: 0 }, 0)
  rings = copy game.pool.rings
  game.breathe_in()
  expect game.pool.rings == rings and game.pool.bubbles.is_empty()
  expect (game.breath(), game.flicks_left(), game.pool.tally.surfaced.silver) == (66, 0, 4)
}

test "gold stays in the water, even from a bubble whose silver is breathed in" {
  var game = Game(9, 1, trial: :first)
  for index, units in [6, 10] {
    game.pool.blow(units, vec2(0, 7))
    for way in [down, down * -5] { _ = game.pool.move_bubble(index, way, 1, game.hoop) }
  }

  game.pool.blow(3, vec2(0, 3))
  game.pool.merge(1, 2)
  game.breathe_in()
  expect game.pool.bubbles.map(loose => (loose.air, loose.at))
    == [(Air { gold: 6 }, vec2(0, 3)), (Air { gold: 10 }, vec2(0, 3))]
  expect (game.breath(), game.pool.tally.score) == (84, 16)
}

test "air that has scored rises past the spot, and no breath brings it back to score again" {
  var game = Game(9, 1, trial: :first), has_passed_the_spot = false
  score(edit game, 60)
  for _ in 0..1800 {
    _ = game.step()
    game.breathe_in()
    expect (game.breath(), game.pool.tally.score) == (40, 60)
    if game.pool.bubbles.any(loose => (loose.at - vec2(0, 2.5)).length() < 2) {
      has_passed_the_spot = true
    }
  }

  expect has_passed_the_spot and game.pool.tally.surfaced == Air { gold: 60 }
}

test "the open pool has no breath to draw air into" {
  var game = Game(9, 1)
  game.blow(vec2(0, 2.5))
  before = copy game.pool
  game.breathe_in()
  expect game.pool == before
}

// ## Passing to either side

test "both cargoes come loose for a ring that's flicked 40 cm to either side of theirs" {
  var game = Game(9, 1)
  flick_loaded_ring(edit game, vec2(0, 4), 2000, [20, 20])
  game.flick(Flick { at: vec2(each(F32(0.4), -0.4), 4), heading: down })
  expect game.step().count(happened => happened is :passed(_)) == 2
  expect game.pool.held_units() == 0 and game.pool.loose_units() >= 40
}
