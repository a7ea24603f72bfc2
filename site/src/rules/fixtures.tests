// What the tests of the rules share.
import shading { Vec2, vec2 }
import ./air { Air }
import ./event { Event }
import ./hoop { Hoop }
import ./pool { Pool, WhirlId }
import ./ring { Flick }

pub const down = vec2(0, 1)
pub const deep_hoop = Hoop { at: vec2(0, 7.4), radius: 1.6 }

// The units in each loose bubble.
pub fn sizes(pool: Pool) -> List<Int> { pool.bubbles.map(loose => loose.air.units()) }

// Takes this many steps, and returns all that happened in them.
pub fn events_in(steps: Int, step: fn(edit List<Event>)) -> List<Event> {
  var events = List<Event>()
  for _ in 0..steps { step(edit events) }
  events
}

// Feeds new air to a whirl. Any gold has first been through `deep_hoop`, and has scored.
pub fn load(edit pool: Pool, id: WhirlId, air: Air) {
  if air.gold > 0 {
    pool.blow(air.gold, deep_hoop.at - down)
    _ = pool.move_bubble(pool.bubbles.size - 1, down, 2, deep_hoop)
    pool.feed(id, pool.bubbles.size - 1)
  }

  if air.silver > 0 {
    pool.blow(air.silver, pool.whirl(id).at)
    pool.feed(id, pool.bubbles.size - 1)
  }
}

// Flicks a ring whose two whirls hold this much silver.
pub fn add_loaded_ring(edit pool: Pool, flick: Flick, cargoes: [Size; 2]) {
  pool.flick(flick)
  for side, silver in cargoes {
    id = WhirlId { ring: pool.rings.size - 1, side }
    load(edit pool, id, Air { silver })
    expect pool.whirl(id).cargo == Air { silver }
  }
}
