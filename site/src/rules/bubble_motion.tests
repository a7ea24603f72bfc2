import ./ring { Flick }

const deep_hoop = Hoop { at: vec2(0, 7.4), radius: 1.6 }
const down = vec2(0, 1)

// Any rings stay where they are, and catch nothing.
fn run(edit pool: Pool, steps: Int) -> List<Event> {
  var events = List<Event>()
  for _ in 0..steps { step(edit pool, deep_hoop, edit events) }
  events
}

test "a bubble lifts off the floor, even under a ring that's coming down on it" {
  var pool = Pool()
  pool.blow(1, vec2(0, 9))
  pool.flick(Flick { at: vec2(0, 8.5), heading: down })
  _ = run(edit pool, 1)
  expect pool.bubbles[0].at.y < 9
}
