// One step of everything that moves in the pool.
import ./bubble_motion
import ./event { Event }
import ./gathering
import ./hoop { Hoop }
import ./pool { Pool }
import ./ring_motion

pub fn step(edit pool: Pool, hoop: Hoop, edit events: List<Event>) {
  // However the air moves, no more is made.
  claim pool.tally.blown == old pool.tally.blown

  ring_motion.step(edit pool, hoop, edit events)
  bubble_motion.step(edit pool, hoop, edit events)
  gathering.step(edit pool, hoop, edit events)
}
