import ./fixtures { deep_hoop, down, events_in, sizes }
import ./ring { Flick }

// Any rings stay where they are, and catch nothing.
fn step_bubbles(edit pool: Pool, steps: Int) -> List<Event> {
  events_in(steps, (edit events) => step(edit pool, deep_hoop, edit events))
}

test "a bubble lifts off the floor, even under a ring that's coming down on it" {
  var pool = Pool()
  pool.blow(1, vec2(0, 9))
  pool.flick(Flick { at: vec2(0, 8.5), heading: down })
  _ = step_bubbles(edit pool, 1)
  expect pool.bubbles[0].at.y < 9
}

// A ring drives five loose units down past the hoop's level, at this distance from its middle.
fn sweep_down(edit pool: Pool, x: F32) -> List<Event> {
  pool.blow(5, vec2(x, 7.2))
  pool.flick(Flick { at: vec2(x, 7.4), heading: down })
  events = step_bubbles(edit pool, 8)
  expect pool.bubbles[0].at.y > 7.4
  events
}

test "loose air that's swept down through the hoop scores, and turns gold" {
  var pool = Pool()
  expect sweep_down(edit pool, each(-1.4, 0, 1.4)) is [:scored(_, 5)]
  expect pool.tally.score == 5 and pool.bubbles[0].air.gold == 5
}

test "loose air that's swept down beside the hoop doesn't score" {
  var pool = Pool()
  expect sweep_down(edit pool, each(-1.8, 1.8)).is_empty()
  expect pool.tally.score == 0
}

test "in still water, a bubble rises 44 cm a second and 2 more for each unit, silver or gold" {
  units = each(1, 2, 3, 16, 100)
  var pool = Pool()
  pool.blow(units, vec2(each(0, 5), 7))

  // This is quick, so that the largest is still too young to break.
  _ = pool.move_bubble(0, down * 8, 0.125, deep_hoop)
  _ = step_bubbles(edit pool, 30)
  expect pool.bubbles[0].at.y.is_near(8 - (0.44 + 0.02 * F32(units)) / 2, 0.001)
}

test "16 units hold together, and 17 break in two after a moment" {
  var pool = Pool()
  pool.blow(16, vec2(-3, 6))
  pool.blow(17, vec2(3, 6))
  _ = step_bubbles(edit pool, 45)
  expect sizes(pool) == [16, 17]
  _ = step_bubbles(edit pool, 5)
  expect sizes(pool) == [16, 9, 8]
  expect pool.bubbles[1].at.y.is_near(pool.bubbles[2].at.y, 0.001)
}

test "bubbles merge only if they overlap well" {
  // Each has a radius of 10 cm.
  var pool = Pool()
  for at in [vec2(0, 6), vec2(0.13, 6), vec2(3, 6), vec2(3.15, 6)] { pool.blow(4, at) }
  _ = step_bubbles(edit pool, 30)
  expect sizes(pool) == [8, 4, 4]
}

test "a new bubble waits a moment before it merges, even with an old one" {
  var pool = Pool()
  pool.blow(4, vec2(0, 6))
  _ = step_bubbles(edit pool, 60)
  pool.blow(4, pool.bubbles[0].at)
  _ = step_bubbles(edit pool, 22)
  expect sizes(pool) == [4, 4]
  _ = step_bubbles(edit pool, 4)
  expect sizes(pool) == [8]
}
