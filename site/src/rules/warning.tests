import shading { vec2 }
import ./fixtures { add_loaded_ring, down }
import ./pool { Pool }
import ./ring { Flick }
import ./ring_motion { step_rings }

// The steps for which a lone ring's one loaded whirl warns, before it first leaks.
fn steps_warned(flick: Flick, units: Size) -> Int {
  var pool = Pool(), warned = 0
  add_loaded_ring(edit pool, flick, [0, units])
  while pool.bubbles.is_empty() {
    warning = whirls_that_warn(pool.rings)
    if warned > 0 or not warning.is_empty() {
      expect warning == [pool.rings[0].whirls[1]]
      warned += 1
    }

    step_rings(edit pool, 1)
  }

  warned
}

test "a whirl warns for the whole second before it leaks, whatever its cargo, and an empty one never" {
  expect steps_warned(Flick { at: vec2(0, 2.5), heading: down }, each(1..=90)) == 60
}

test "a whirl that's heading for the surface warns about a second before it leaks there" {
  flick = Flick { at: vec2(0, each(F32(1.5), 2, 2.5)), heading: vec2(0, -1) }
  expect 50 <= steps_warned(flick, each(5, 20, 40)) <= 80
}

test "a loaded ring warns as soon as it's sent away" {
  var pool = Pool()
  for index in 0..8 {
    add_loaded_ring(edit pool, Flick { at: vec2(F32(index) * 10, 4), heading: down }, [5, 0])
  }

  expect whirls_that_warn(pool.rings).is_empty()
  pool.flick(Flick { at: vec2(-10, 4), heading: down })
  expect whirls_that_warn(pool.rings) == [pool.rings[0].whirls[0]]
}
