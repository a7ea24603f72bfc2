// How whirls draw bubbles in, and take cargo from each other.
import shading { Vec2 }
import ./bubble { Bubble, radius_of }
import ./event { Event }
import ./hoop { Hoop }
import ./pool { Pool, WhirlId }
import ./whirl { Whirl, meters_a_second, rise }

// A whirl draws in bubbles from this many meters away.
const reach: F32 = 1.25

// When a bubble chooses between whirls, a meter of depth counts as this many of distance.
const depth_weight: F32 = 4

// To take another whirl's cargo, it has to be this near, and pull this much harder.
const passing_distance: F32 = 0.8
const passing_margin = 150

// A ring's two whirls usually pull equally hard, and taking the first would favor one side. So a
// cargo is offered to the nearer, and a loose bubble goes to the higher, or to the nearer if
// they're about level.
type TieBreak = nearer | higher_or_nearer

pub fn step(edit pool: Pool, hoop: Hoop, edit events: List<Event>) {
  // No cargo is knocked loose unless there's a whirl to take it over.
  claim before Pool.release(now, id) {
    id.ring < now.rings.size and has_taker(now, now.rings[id.ring].whirls[id.side])
  }

  for index in 0..pool.rings.size {
    // A whirl that has let go has room, and might sway its twin, so both are judged first.
    (first, second) = (WhirlId { ring: index, side: 0 }, WhirlId { ring: index, side: 1 })
    (first_passes, second_passes) = (is_outpulled(pool, first), is_outpulled(pool, second))
    if first_passes { pass_on(edit pool, first, edit events) }
    if second_passes { pass_on(edit pool, second, edit events) }
  }

  for index in reverse 0..pool.bubbles.size {
    id = catcher_at(pool, pool.bubbles[index].at) else continue
    if can_catch(pool.whirl(id), pool.bubbles[index], hoop) { pool.feed(id, index) }
  }
}

// Whether a whirl that's near this one pulls clearly harder, and could hold both of their cargoes.
spec fn has_taker(pool: Pool, holder: Whirl) -> Bool {
  any ring in pool.rings {
    any taker in ring.whirls {
      (taker.at - holder.at).length() < passing_distance
        and taker.pull - holder.pull > passing_margin
        and taker.pull > rise(taker.cargo.units() + holder.cargo.units())
    }
  }
}

// The velocity at which a bubble here is drawn toward a whirl's center.
pub fn draw_at(pool: Pool, at: Vec2) -> Vec2? {
  whirl = pool.whirl(try catcher_at(pool, at))
  nearness = 1 - (whirl.at - at).length() / reach
  (whirl.at - at).normalize_or_zero() * (meters_a_second(whirl.pull) * nearness * nearness)
}

// The whirl that a loose bubble here is drawn to. Since the higher wins a tie, a slanted ring keeps
// most of its air in one whirl, to fit a narrow hoop.
fn catcher_at(pool: Pool, at: Vec2) -> WhirlId? { strongest_near(pool, at, :higher_or_nearer) }

// The strongest whirl that's in reach and has room for more air.
fn strongest_near(pool: Pool, at: Vec2, tie_break: TieBreak) -> WhirlId? {
  claim if result is some(id) { id.ring < pool.rings.size }

  var strongest: WhirlId? = none
  for index, ring in pool.rings {
    for side, whirl in ring.whirls {
      if not can_draw_from(whirl, at) { continue }
      if strongest is some(id) and not beats(whirl, pool.whirl(id), at, tie_break) { continue }
      strongest = WhirlId { ring: index, side }
    }
  }

  strongest
}

fn can_draw_from(whirl: Whirl, at: Vec2) -> Bool {
  (whirl.at - at).length() < reach and whirl.room() > 0
}

// Whether air at this place goes to one whirl rather than the other.
fn beats(whirl: Whirl, other: Whirl, at: Vec2, tie_break: TieBreak) -> Bool {
  if whirl.pull != other.pull { return whirl.pull > other.pull }
  (distance, other_distance) = ((whirl.at - at).length(), (other.at - at).length())
  match tie_break {
    :nearer => distance < other_distance
    :higher_or_nearer =>
      distance + whirl.at.y * depth_weight < other_distance + other.at.y * depth_weight
  }
}

fn can_catch(whirl: Whirl, bubble: Bubble, hoop: Hoop) -> Bool {
  (bubble.at - whirl.at).length() < radius_of(whirl.cargo) + 0.08
    and not hoop.lies_between(bubble.at, whirl.at)
}

// A cargo isn't handed over at once. It comes loose, and has to spiral across to its new whirl.
fn pass_on(edit pool: Pool, id: WhirlId, edit events: List<Event>) {
  events.push(:passed(pool.whirl(id).at))
  pool.release(id)
}

// Whether the strongest whirl in reach, and of equals the nearest, can take this one's cargo.
fn is_outpulled(pool: Pool, id: WhirlId) -> Bool {
  holder = pool.whirl(id)
  rival = strongest_near(pool, holder.at, :nearer) else return false
  can_take_cargo(pool.whirl(rival), holder)
}

fn can_take_cargo(taker: Whirl, holder: Whirl) -> Bool {
  0 < holder.cargo.units() <= taker.room()
    and taker.pull > holder.pull + passing_margin
    and (taker.at - holder.at).length() < passing_distance
}
