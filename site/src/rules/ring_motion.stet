// How rings travel and fade. Each whirl is carried by the flow of all the others, which is what
// drives a ring forward, and lets one leapfrog through another.
import shading { Vec2, vec2 }
import ./basin { floor_depth, step_seconds }
import ./current { Current, still }
import ./event { Event }
import ./flow { Eddy, core_radius }
import ./hoop { Hoop }
import ./pool { Pool, WhirlId }
import ./ring { Ring, Side, span, turn }
import ./spin { pull_a_step_later, spin_a_step_later, spin_of, spins, spins_a_step_later }
import ./whirl { meters_a_second }

// Each unit of cargo lifts its ring by this many meters a second.
const lift_per_unit: F32 = 0.003

pub fn step(edit pool: Pool, hoop: Hoop, edit events: List<Event>, current: Current = still) {
  // Each whirl fades by just its pace, and a ring goes only once it's spent.
  claim spins(pool.rings) == spins_a_step_later(old pool.rings)

  // No whirl travels into the sky or the sand.
  claim before Pool.move_whirl(to: place) { not (place.y < 0 or place.y > floor_depth) }

  eddies = flow.eddies_of(pool.rings)
  for index, ring in copy pool.rings {
    // The rings before this one have faded once, and the rest haven't been touched.
    invariant pool.rings.size == old pool.rings.size
    invariant every k, was in old pool.rings {
      if k < index {
        spin_of(pool.rings[k]) == spin_a_step_later(was)
      } else {
        identical(pool.rings[k], was)
      }
    }

    spec before = pool.rings
    for side, whirl in ring.whirls {
      // The same goes for this ring's two whirls.
      invariant pool.rings.size == before.size
      invariant every k, was in before { k == index or identical(pool.rings[k], was) }
      invariant pool.rings[index].number == ring.number
        and pool.rings[index].is_sent_away == ring.is_sent_away
      invariant every k, was in ring.whirls {
        pool.rings[index].whirls[k].pull
          == (if k < side { pull_a_step_later(ring, was) } else { was.pull })
      }

      id = WhirlId { ring: index, side }
      velocity = velocity_of(ring, side, eddies) + current.velocity_at(whirl.at)
      to = within_water(whirl.at + velocity * step_seconds)
      points = pool.move_whirl(id, to, hoop)
      if points > 0 { events.push(:scored(to, points)) }
      pool.fade(id, pull_lost(whirl.pull, whirl.at.y, ring.is_sent_away))
    }

    pool.age_ring(index, step_seconds)
  }

  prove spins(pool.rings) == (old pool.rings).map(spin_a_step_later)
  pool.drop_spent_rings()
}

pub fn velocity_of(ring: Ring, side: Side, eddies: [Eddy]) -> Vec2 {
  whirl = ring.whirls[side]

  // The floor acts as a mirror, so a ring spreads out as it comes down on the sand.
  reflection = Eddy {
    at: vec2(whirl.at.x, 2 * floor_depth - whirl.at.y),
    swirl: -turn(side) * meters_a_second(whirl.pull),
  }

  // The two whirls are joined outside the slice, so a ring springs back when it's stretched.
  outward = whirl.at - ring.center()
  spring = (outward.normalize_or_zero() * (span / 2) - outward) * 3
  lift = vec2(0, -lift_per_unit * F32(ring.units()))
  flow.velocity_at(eddies, whirl.at) + reflection.velocity_at(whirl.at) + spring + lift
}

fn within_water(at: Vec2) -> Vec2 { vec2(at.x, at.y.clamp(0, floor_depth - core_radius)) }

// A whirl loses half of its pull in about two seconds, unless it breaks on the surface or its ring
// was sent away.
pub fn pull_lost(pull: Size, depth: F32, is_sent_away: Bool) -> Size {
  if is_sent_away or depth < core_radius { 100 } else { 1 + pull / 200 }
}
