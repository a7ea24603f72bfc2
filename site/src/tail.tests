// Presses at (1, 2), drags by this much, waits, and lets go.
fn after_gesture(drag: Vec2, steps: Int) -> Game {
  var tail = Tail(), game = Game(9, 1)
  tail.press(vec2(1, 2))
  tail.drag(vec2(1, 2) + drag)
  for _ in 0..steps { tail.step(edit game) }
  tail.release(edit game)
  game
}

test "a drag flicks one ring from where it began, and blows no air" {
  pool = after_gesture(vec2(-3, 4), 60).pool
  expect pool.rings.size == 1 and pool.tally.blown == 0
  expect (pool.rings[0].center() - vec2(1, 2)).length() < 0.001
  expect (pool.rings[0].heading() - vec2(-0.6, 0.8)).length() < 0.001
  expect pool.rings[0].pull() == 3200
}

test "a short drag makes a weaker ring" {
  expect 1600 <= after_gesture(vec2(0, 0.5), 5).pool.rings[0].pull() < 1800
}

test "a press of any length blows bubbles if it hardly moves" (steps: u8) {
  pool = after_gesture(vec2(0.1, 0.1), steps).pool
  expect pool.rings.is_empty() and pool.tally.blown > 0
}

test "a canceled drag does nothing" {
  var tail = Tail(), game = Game(9, 1)
  tail.press(vec2(1, 2))
  tail.drag(vec2(1, 5))
  tail.drop_press()
  tail.release(edit game)
  expect game.pool.rings.is_empty() and game.pool.tally.blown == 0
}

test "keys move and turn the aim, which stays in the pool" {
  var tail = Tail(), game = Game(9, 1)
  for order in [Order.move(vec2(50, 50)), :turn(1.5708), :flick] { tail.obey(edit game, order) }
  expect (game.pool.rings[0].center() - vec2(9, 8.2)).length() < 0.001
  expect (game.pool.rings[0].heading() - vec2(-1, 0)).length() < 0.001
}

test "keys make a flick no weaker or stronger than a drag can" {
  var tail = Tail(), game = Game(9, 1)
  for more in [i16(-5000), 400, 5000] {
    tail.obey(edit game, :add_pull(more))
    tail.obey(edit game, :flick)
  }

  expect game.pool.rings.map(ring => ring.pull()) == [1600, 2000, 3200]
}

test "a drag from the sky or the sand flicks its ring in open water" {
  (pressed, flicked) = each((vec2(1, -2), vec2(1, 0.8)), (vec2(1, 9.7), vec2(1, 8.2)))
  var tail = Tail(), game = Game(9, 1)
  tail.press(pressed)
  tail.drag(pressed + vec2(2, 0))
  tail.release(edit game)
  expect (game.pool.rings[0].center() - flicked).length() < 0.001
}

test "a tap blows one puff, and a hold a bubble every other step, where the press is" {
  expect after_gesture(Vec2.zero(), 13).pool.bubbles.size == 8
  held = after_gesture(Vec2.zero(), 60).pool.bubbles
  expect held.size == 24 and held.all(loose => (loose.at - vec2(1, 2)).length() <= 0.5)
}

test "a drag that's brought into view still flicks the same way, and as hard" {
  var tail = Tail()
  tail.press(vec2(9, 2))
  tail.drag(vec2(9, 4))
  tail.keep_within(4)
  expect tail.grip?.flick() == Flick { at: vec2(4, 2), heading: vec2(0, 1) }
}

test "with no flick left, a drag makes no ring, no stroke and no puff" {
  var tail = Tail(), game = Game(9, 1, trial: :first)
  for _ in 0..3 { game.flick(Flick { at: vec2(0, 4), heading: vec2(0, 1) }) }
  tail.press(vec2(1, 2))
  tail.drag(vec2(1, 5))
  tail.release(edit game)
  expect game.pool.rings.size == 3 and tail.stroke is none and game.breath() == 100
}

test "a press that may be a pinch blows nothing while it's down, and one puff if it's let go" (
  steps: u8,
) {
  var tail = Tail(), game = Game(9, 1)
  tail.press(vec2(1, 2), doubts: Doubts { may_be_pinch: true })
  for _ in 0..steps { tail.step(edit game) }
  expect game.pool.bubbles.is_empty()
  tail.release(edit game)
  expect game.pool.bubbles.size == 8
}

test "a press that may be a double click's second holds and drags as any does, but has no puff" (
  steps: u8,
  is_drag: Bool,
) {
  drag = vec2(0, if is_drag { 2 } else { 0 })
  var tail = Tail(), game = Game(9, 1)
  tail.press(vec2(1, 2), doubts: Doubts { may_be_double_click: true })
  tail.drag(vec2(1, 2) + drag)
  for _ in 0..steps { tail.step(edit game) }
  tail.release(edit game)
  is_tap = steps < 14 and not is_drag
  expect game.pool == (if is_tap { Game(9, 1) } else { after_gesture(drag, steps) }).pool
}
