// How whirls draw bubbles in, and take cargo from each other.
import shading { Vec2 }
import ./bubble { Bubble, radius_of }
import ./event { Event }
import ./hoop { Hoop }
import ./pool { Pool, WhirlId }
import ./whirl { Whirl, meters_a_second, rise }

// A whirl draws in bubbles from this many meters away.
const reach: F32 = 1.25

// To take another whirl's cargo, it has to be this near, and pull this much harder.
const passing_distance: F32 = 0.8
const passing_margin = 150

pub fn step(edit pool: Pool, hoop: Hoop, edit events: List<Event>) {
  // No cargo is knocked loose unless there's a whirl to take it over.
  claim before Pool.release(now, id) {
    id.ring < now.rings.size and has_taker(now, now.rings[id.ring].whirls[id.side])
  }

  for index in 0..pool.rings.size {
    for side in 0..=1 {
      pass_on(edit pool, WhirlId { ring: index, side }, edit events)
    }
  }

  for index in reverse 0..pool.bubbles.size {
    id = strongest_near(pool, pool.bubbles[index].at) else continue
    if can_catch(pool.whirl(id), pool.bubbles[index], hoop) { pool.feed(id, index) }
  }
}

// Whether a whirl that's near this one pulls clearly harder, and could hold both of their cargoes.
spec fn has_taker(pool: Pool, holder: Whirl) -> Bool {
  any ring in pool.rings {
    any taker in ring.whirls {
      (taker.at - holder.at).length() < passing_distance
        and taker.pull - holder.pull > passing_margin
        and taker.pull > rise(taker.cargo.units() + holder.cargo.units())
    }
  }
}

// The velocity at which a bubble here is drawn toward a whirl's center.
pub fn draw_at(pool: Pool, at: Vec2) -> Vec2? {
  whirl = pool.whirl(try strongest_near(pool, at))
  nearness = 1 - (whirl.at - at).length() / reach
  (whirl.at - at).normalize_or_zero() * (meters_a_second(whirl.pull) * nearness * nearness)
}

// The strongest whirl that's in reach and has room for more air.
fn strongest_near(pool: Pool, at: Vec2) -> WhirlId? {
  claim if result is some(id) { id.ring < pool.rings.size }

  var strongest: WhirlId? = none, pull = 0
  for index, ring in pool.rings {
    for side, whirl in ring.whirls {
      if whirl.pull > pull and whirl.room() > 0 and (whirl.at - at).length() < reach {
        (strongest, pull) = (WhirlId { ring: index, side }, whirl.pull)
      }
    }
  }

  strongest
}

fn can_catch(whirl: Whirl, bubble: Bubble, hoop: Hoop) -> Bool {
  (bubble.at - whirl.at).length() < radius_of(whirl.cargo) + 0.08
    and not hoop.lies_between(bubble.at, whirl.at)
}

// A cargo isn't handed over at once. It comes loose, and has to spiral across to its new whirl.
fn pass_on(edit pool: Pool, id: WhirlId, edit events: List<Event>) {
  holder = pool.whirl(id)
  rival = strongest_near(pool, holder.at) else return
  if can_take_cargo(pool.whirl(rival), holder) {
    pool.release(id)
    events.push(:passed(holder.at))
  }
}

fn can_take_cargo(taker: Whirl, holder: Whirl) -> Bool {
  0 < holder.cargo.units() <= taker.room()
    and taker.pull > holder.pull + passing_margin
    and (taker.at - holder.at).length() < passing_distance
}
