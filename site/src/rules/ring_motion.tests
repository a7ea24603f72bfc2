import ./fixtures { add_loaded_ring, down, events_in }
import ./ring { Flick }

const far_hoop = Hoop { at: vec2(50, 7), radius: 1 }

pub fn step_rings(edit pool: Pool, steps: Int) {
  _ = events_in(steps, (edit events) => step(edit pool, far_hoop, edit events))
}

test "a ring travels the way that it was flicked, slows down, and fades away" {
  var pool = Pool()
  pool.flick(Flick { at: vec2(0, 4), heading: vec2(1, 0) })
  step_rings(edit pool, 60)
  first = pool.rings[0].center()
  expect first.x > 1 and first.y.is_near(4, 0.05)

  step_rings(edit pool, 60)
  expect 0.5 < pool.rings[0].center().x - first.x < first.x
  step_rings(edit pool, 900)
  expect pool.rings.is_empty()
}

test "a fresh ring leapfrogs through a tired one" {
  var pool = Pool()
  pool.flick(Flick { at: vec2(0, 4), heading: vec2(1, 0), pull: 1500 })
  pool.flick(Flick { at: vec2(-1.2, 4), heading: vec2(1, 0) })
  step_rings(edit pool, 90)
  expect pool.rings[1].center().x > pool.rings[0].center().x
}

test "a ring breaks on the surface, and spreads on the floor" {
  var pool = Pool()
  pool.flick(Flick { at: vec2(-5, 1), heading: vec2(0, -1) })
  pool.flick(Flick { at: vec2(5, 7.5), heading: down })
  step_rings(edit pool, 90)
  expect pool.rings.map(left => left.number) == [1]
  expect pool.rings[0].center().y < floor_depth and pool.rings[0].arm().length() > 0.9
}

test "when there are too many empty rings, the oldest go" {
  var pool = Pool()
  for k in 0..11 { pool.flick(Flick { at: vec2(F32(k) * 4, 4), heading: down }) }

  step_rings(edit pool, 40)
  expect pool.rings.map(left => left.number) == [3, 4, 5, 6, 7, 8, 9, 10]
}

test "a cargo lifts its ring" {
  var pool = Pool()
  add_loaded_ring(edit pool, Flick { at: vec2(0, 4), heading: vec2(1, 0) }, [50, 50])
  step_rings(edit pool, 60)
  expect pool.rings[0].age.is_near(1, 0.001) and pool.rings[0].center().y.is_near(3.7, 0.05)
}

test "the strongest ring fades at the steady pace, by either jar or between, loaded or not" {
  (x, units) = (each(F32(-7), 0, 7), each(0, 40))
  var pool = Pool()
  add_loaded_ring(edit pool, Flick { at: vec2(x, 2.2), heading: down }, [units, units])
  for (steps, pull) in [(30, 2740), (30, 2343), (60, 1709)] {
    step_rings(edit pool, steps)
    expect pool.rings[0].whirls.all(core => core.pull == pull)
  }

  expect pool.held_units() == 2 * units
}
