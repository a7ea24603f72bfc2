// The count of air that the viewer reads.
import ./pool { Pool }

pub type Ledger { blown: Int, loose: Int, held: Int, surfaced: Int }
  claim @blown == @loose + @held + @surfaced
  claim @loose >= 0 and @held >= 0 and @surfaced >= 0

pub fn Ledger.new(pool: Pool) -> Ledger {
  // Each figure counts both the silver and the gold in its own place.
  claim result.blown == pool.tally.blown
  claim result.loose == pool.bubbles.sum(bubble => bubble.air.silver + bubble.air.gold)
  claim result.surfaced == pool.tally.surfaced.silver + pool.tally.surfaced.gold

  Ledger {
    blown: pool.tally.blown,
    loose: pool.loose_units(),
    held: pool.held_units(),
    surfaced: pool.tally.surfaced.units(),
  }
}

pub fn Ledger.text(self) -> Text {
  "{@blown} blown = {@loose} loose + {@held} in rings + {@surfaced} surfaced"
}
