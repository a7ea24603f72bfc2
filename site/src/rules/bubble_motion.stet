// How loose bubbles rise, merge, split and surface.
import shading { Vec2, sin, vec2 }
import ./basin { floor_depth, step_seconds }
import ./bubble { Bubble }
import ./current { Current, still }
import ./event { Event }
import ./flow { Eddy }
import ./gathering
import ./hoop { Hoop }
import ./pool { Pool }
import ./whirl { meters_a_second, rise }

// A loose bubble with more units than this wobbles for a moment, and then breaks in two.
const largest_stable = 16
const seconds_to_break: F32 = 0.8

// A new bubble doesn't merge for this long, so that it can get clear of the one that it left.
const seconds_to_settle: F32 = 0.4

pub fn step(edit pool: Pool, hoop: Hoop, edit events: List<Event>, current: Current = still) {
  eddies = flow.eddies_of(pool.rings)
  for index in reverse 0..pool.bubbles.size {
    velocity =
      velocity_of(pool.bubbles[index], pool, eddies) + current.velocity_at(pool.bubbles[index].at)
    points = pool.move_bubble(index, velocity, step_seconds, hoop)
    bubble = pool.bubbles[index]
    if points > 0 { events.push(:scored(bubble.at, points)) }
    if bubble.at.y <= 0 {
      pool.surface(index)
      events.push(:surfaced(bubble.at, bubble.air))
    } else if bubble.air.units() > largest_stable and bubble.age > seconds_to_break {
      // The halves stay level, which favors neither side, and takes neither past the hoop.
      pool.split(index, vec2(bubble.radius(), 0))
    }
  }

  merge_touching(edit pool, hoop)
}

fn velocity_of(bubble: Bubble, pool: Pool, eddies: [Eddy]) -> Vec2 {
  zigzag = sin(bubble.age * 5 + bubble.at.y * 3) * 0.16
  rising = vec2(zigzag, -meters_a_second(rise(bubble.air.units())))
  if bubble.at.y >= floor_depth { return rising }

  rising
    + flow.velocity_at(eddies, bubble.at)
    + (gathering.draw_at(pool, bubble.at) else Vec2.zero())
}

fn merge_touching(edit pool: Pool, hoop: Hoop) {
  for later in reverse 0..pool.bubbles.size {
    bubble = pool.bubbles[later]
    earlier =
      pool.bubbles[..later].find_where(other => can_merge(bubble, other, hoop)) else continue
    pool.merge(earlier, later)
  }
}

fn can_merge(a: Bubble, b: Bubble, hoop: Hoop) -> Bool {
  min(a.age, b.age) > seconds_to_settle
    and (a.at - b.at).length() < (a.radius() + b.radius()) * 0.7
    and not hoop.lies_between(a.at, b.at)
}
