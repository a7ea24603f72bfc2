import shading { vec2 }
import ./fixtures { down, sizes }

const hoop_at_7m = Hoop { at: vec2(0, 7), radius: 1.5 }
const first_whirl = WhirlId { ring: 0, side: 0 }

test "bubbles merge nearer to the larger one, and an odd one splits without loss" {
  var pool = Pool()
  pool.blow(6, vec2(0, 2))
  pool.blow(3, vec2(3, 2))
  pool.merge(0, 1)
  expect sizes(pool) == [9] and pool.bubbles[0].at.x.is_near(1, 0.001)

  pool.split(0, vec2(0.1, 0))
  expect sizes(pool) == [5, 4]

  pool.surface(0)
  expect sizes(pool) == [4]
  expect pool.tally == Tally { blown: 9, surfaced: Air { silver: 5 } }
}

test "there are no empty bubbles" {
  var pool = Pool()
  pool.blow(0, vec2(0, 2))
  pool.blow(1, vec2(0, 2))
  pool.split(0, vec2(0.1, 0))
  expect sizes(pool) == [1]
}

test "a bubble that bobs through the hoop scores only the first time" {
  var pool = Pool()
  pool.blow(6, vec2(0, 6.5))
  expect pool.move_bubble(0, down, 1, hoop_at_7m) == 6
  expect pool.move_bubble(0, -down, 1, hoop_at_7m) == 0
  expect pool.move_bubble(0, down, 1, hoop_at_7m) == 0
  expect pool.tally.score == 6
}

test "a cargo scores as its whirl goes through the hoop, and is still gold when it escapes" {
  var pool = Pool()
  pool.blow(6, vec2(0, 6))
  pool.flick(Flick { at: vec2(0, 6), heading: down })
  pool.feed(first_whirl, 0)
  expect (pool.loose_units(), pool.held_units()) == (0, 6)
  expect pool.move_whirl(first_whirl, vec2(-0.7, 7.2), hoop_at_7m) == 6

  pool.fade(first_whirl, 9999)
  expect pool.bubbles.map(loose => loose.air) == [Air { gold: 6 }]
}

test "a ring goes once both of its whirls are spent" {
  var pool = Pool()
  pool.flick(Flick { at: vec2(0, 3), heading: down })
  for side in 0..=1 {
    expect pool.rings.size == 1
    pool.fade(WhirlId { ring: 0, side }, 9999)
    pool.drop_spent_rings()
  }

  expect pool.rings.is_empty()
}

test "a bubble that's driven at the floor slides along it" {
  var pool = Pool()
  pool.blow(6, vec2(0, 8))
  _ = pool.move_bubble(0, vec2(2, 5), 1, hoop_at_7m)
  expect pool.bubbles[0].at == vec2(2, 9)
}

test "a cargo that's let go comes loose whole, where its whirl is" {
  var pool = Pool()
  pool.blow(6, vec2(0, 2))
  pool.flick(Flick { at: vec2(0, 6), heading: down })
  pool.feed(first_whirl, 0)
  pool.release(first_whirl)
  expect pool.bubbles == [Bubble { air: Air { silver: 6 }, at: vec2(-0.75, 6) }]
}

// The rim is at 1.5, and each move is halfway along when it's level with the hoop.
test "air that slants past the rim scores by where it passes the hoop, and not where it ends up" {
  (from_x, to_x, points) = each((F32(1.3), F32(1.6), 6), (1.7, 1.4, 0))
  (from, to) = (vec2(from_x, 6.9), vec2(to_x, 7.1))
  var pool = Pool()
  for _ in 0..2 { pool.blow(6, from) }
  pool.flick(Flick { at: from + vec2(0.75, 0), heading: down })
  pool.feed(first_whirl, 1)
  expect pool.move_whirl(first_whirl, to, hoop_at_7m) == points
  expect pool.move_bubble(0, to - from, 1, hoop_at_7m) == points
}
