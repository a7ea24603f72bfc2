import ./ring { Flick }

const far_hoop = Hoop { at: vec2(50, 7), radius: 1 }

fn run(edit pool: Pool, steps: Int) {
  var events = List<Event>()
  for _ in 0..steps { step(edit pool, far_hoop, edit events) }
}

test "a ring travels the way that it was flicked, slows down, and fades away" {
  var pool = Pool()
  pool.flick(Flick { at: vec2(0, 4), heading: vec2(1, 0) })
  run(edit pool, 60)
  first = pool.rings[0].center()
  expect first.x > 1 and first.y.is_near(4, 0.05)

  run(edit pool, 60)
  expect 0.5 < pool.rings[0].center().x - first.x < first.x
  run(edit pool, 900)
  expect pool.rings.is_empty()
}

test "a fresh ring leapfrogs through a tired one" {
  var pool = Pool()
  pool.flick(Flick { at: vec2(0, 4), heading: vec2(1, 0), pull: 1500 })
  pool.flick(Flick { at: vec2(-1.2, 4), heading: vec2(1, 0) })
  run(edit pool, 90)
  expect pool.rings[1].center().x > pool.rings[0].center().x
}

test "a ring breaks on the surface, and spreads on the floor" {
  var pool = Pool()
  pool.flick(Flick { at: vec2(-5, 1), heading: vec2(0, -1) })
  pool.flick(Flick { at: vec2(5, 7.5), heading: vec2(0, 1) })
  run(edit pool, 90)
  expect pool.rings.map(left => left.number) == [1]
  expect pool.rings[0].center().y < floor_depth and pool.rings[0].arm().length() > 0.9
}

test "when there are too many empty rings, the oldest go" {
  var pool = Pool()
  for k in 0..11 {
    pool.flick(Flick { at: vec2(F32(k) * 4, 4), heading: vec2(0, 1) })
  }

  run(edit pool, 40)
  expect pool.rings.map(left => left.number) == [3, 4, 5, 6, 7, 8, 9, 10]
}

test "a cargo lifts its ring" {
  var pool = Pool()
  pool.flick(Flick { at: vec2(0, 4), heading: vec2(1, 0) })
  for side in 0..=1 {
    pool.blow(50, vec2(0, 4))
    pool.feed(WhirlId { ring: 0, side }, 0)
  }

  run(edit pool, 60)
  expect pool.rings[0].age.is_near(1, 0.001) and pool.rings[0].center().y.is_near(3.7, 0.05)
}

test "the strongest ring fades at the steady pace, by either jar or between, loaded or not" {
  (x, units) = (each(F32(-7), 0, 7), each(0, 40))
  var pool = Pool()
  pool.flick(Flick { at: vec2(x, 2.2), heading: vec2(0, 1) })
  for side in 0..=1 {
    if units > 0 {
      pool.blow(units, vec2(x, 2.2))
      pool.feed(WhirlId { ring: 0, side }, 0)
    }
  }

  for (steps, pull) in [(30, 2740), (30, 2343), (60, 1709)] {
    run(edit pool, steps)
    expect pool.rings[0].whirls.all(core => core.pull == pull)
  }

  expect pool.held_units() == 2 * units
}

// ## Warnings

// The steps for which a lone ring's one loaded whirl warns, before it first leaks.
fn steps_warned(flick: Flick, units: Size) -> Int {
  var pool = Pool(), warned = 0
  pool.flick(flick)
  pool.blow(units, flick.at)
  pool.feed(WhirlId { ring: 0, side: 1 }, 0)
  while pool.bubbles.is_empty() {
    warning = about_to_leak(pool.rings)
    if warned > 0 or not warning.is_empty() {
      expect warning == [pool.rings[0].whirls[1]]
      warned += 1
    }

    run(edit pool, 1)
  }

  warned
}

test "a whirl warns for the whole second before it leaks, whatever its cargo, and an empty one never" {
  expect steps_warned(Flick { at: vec2(0, 2.5), heading: vec2(0, 1) }, each(1..=90)) == 60
}

test "a whirl that's heading for the surface warns about a second before it leaks there" {
  flick = Flick { at: vec2(0, each(F32(1.5), 2, 2.5)), heading: vec2(0, -1) }
  expect 50 <= steps_warned(flick, each(5, 20, 40)) <= 80
}

test "a loaded ring warns as soon as it's sent away" {
  var pool = Pool()
  for index in 0..8 {
    pool.flick(Flick { at: vec2(F32(index) * 10, 4), heading: vec2(0, 1) })
    pool.blow(5, vec2(0, 4))
    pool.feed(WhirlId { ring: index, side: 0 }, 0)
  }

  expect about_to_leak(pool.rings).is_empty()
  pool.flick(Flick { at: vec2(-10, 4), heading: vec2(0, 1) })
  expect about_to_leak(pool.rings) == [pool.rings[0].whirls[0]]
}
