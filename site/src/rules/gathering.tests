import shading { vec2 }
import ./ring { Flick }
import ./whirl { Pull }

const deep_hoop = Hoop { at: vec2(0, 7.4), radius: 1.6 }

// Adds a ring whose first whirl is at (x, 4) and holds this much. Its second is out of the way.
fn add_whirl(edit pool: Pool, x: F32, pull: Pull, units: Size) {
  pool.flick(Flick { at: vec2(x, 3.25), heading: vec2(1, 0), pull })
  id = WhirlId { ring: pool.rings.size - 1, side: 0 }
  pool.blow(units, vec2(x, 4))
  if units > 0 { pool.feed(id, 0) }
  expect pool.whirl(id).at == vec2(x, 4) and pool.whirl(id).cargo.units() == units
}

// Whether a whirl with a pull of 1000 gives up its ten units to this one.
fn is_passed_to(distance: F32, pull: Pull, units: Size) -> Bool {
  var pool = Pool(), events = List<Event>()
  add_whirl(edit pool, 0, 1000, 10)
  add_whirl(edit pool, distance, pull, units)
  step(edit pool, deep_hoop, edit events)

  is_passed = events == [:passed(vec2(0, 4))]
  expect is_passed or events.is_empty()
  expect pool.rings.map(carrier => carrier.units()) == [if is_passed { 0 } else { 10 }, units]
  is_passed
}

test "a cargo is passed only to a whirl that pulls clearly harder" {
  expect is_passed_to(0.6, 1151, 0)
  expect not is_passed_to(0.6, each(1150, 1001, 1000, 800), 0)
}

test "a cargo is passed only to a whirl that has room for all of it" {
  // A pull of 1250 holds 40 units, which rise at 1240.
  expect is_passed_to(0.6, 1250, 30)
  expect not is_passed_to(0.6, 1250, each(31, 39, 40))
}

test "a cargo is passed only to a whirl that's near" {
  expect is_passed_to(0.79, 3200, 0)
  expect not is_passed_to(each(0.81, 1.2, 5), 3200, 0)
}

test "an empty whirl has nothing to pass" {
  var pool = Pool(), events = List<Event>()
  add_whirl(edit pool, 0, 1000, 0)
  add_whirl(edit pool, 0.3, 3200, 0)
  step(edit pool, deep_hoop, edit events)
  expect events.is_empty()
}

test "a bubble is drawn to the strongest whirl in reach, unless that one is full" {
  var pool = Pool()
  add_whirl(edit pool, -0.5, 1000, 0)
  add_whirl(edit pool, 0.9, 1100, 0)
  add_whirl(edit pool, -0.4, 1250, 40)
  add_whirl(edit pool, -0.3, 900, 0)
  add_whirl(edit pool, -1.3, 3200, 0)
  expect draw_at(pool, vec2(0, 4)) is some(draw) and draw.x > 0 and draw.y == 0
  expect draw_at(pool, vec2(2.2, 4)) is none
}

test "a whirl catches only the bubbles that touch its core" {
  var pool = Pool(), events = List<Event>()
  add_whirl(edit pool, 0, 3200, 16)
  pool.blow(1, vec2(0.27, 4))
  pool.blow(2, vec2(-0.33, 4))
  step(edit pool, deep_hoop, edit events)
  expect (pool.held_units(), pool.loose_units()) == (17, 2)
}
