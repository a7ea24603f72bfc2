// One step of everything that moves in the pool.
import ./bubble_motion
import ./current { Current, still }
import ./event { Event }
import ./gathering
import ./hoop { Hoop }
import ./pool { Pool }
import ./ring_motion
import ./spin { spins, spins_a_step_later }

pub fn step(edit pool: Pool, hoop: Hoop, edit events: List<Event>, current: Current = still) {
  // However the air moves, no more is made.
  claim pool.tally.blown == old pool.tally.blown

  // Bubbles and passes take nothing from a ring's spin.
  claim spins(pool.rings) == spins_a_step_later(old pool.rings)

  // No air leaves from under water.
  claim before Pool.surface(now, index) {
    now.bubbles.get(index) is some(bubble) and bubble.at.y <= 0
  }

  ring_motion.step(edit pool, hoop, edit events, current: current)
  bubble_motion.step(edit pool, hoop, edit events, current: current)
  gathering.step(edit pool, hoop, edit events)
}
