// The count of air that the viewer reads.
import ./game { Game }

// Only a trial has a `breath`.
pub type Ledger { breath: Int?, blown: Int, loose: Int, held: Int, surfaced: Int }
  claim @blown == @loose + @held + @surfaced
  claim @loose >= 0 and @held >= 0 and @surfaced >= 0
  claim if @breath is some(left) { left >= 0 and left + @loose + @held + @surfaced == 100 }

pub fn Ledger.new(game: Game) -> Ledger {
  claim (result.breath is none) == (game.trial is none)

  // Each figure counts both the silver and the gold in its own place.
  claim result.blown == game.pool.tally.blown
  claim result.loose == game.pool.bubbles.sum(bubble => bubble.air.silver + bubble.air.gold)
  claim result.surfaced == game.pool.tally.surfaced.silver + game.pool.tally.surfaced.gold

  Ledger {
    breath: game.breath(),
    blown: game.pool.tally.blown,
    loose: game.pool.loose_units(),
    held: game.pool.held_units(),
    surfaced: game.pool.tally.surfaced.units(),
  }
}

pub fn Ledger.text(self) -> Text {
  places = "{@loose} loose + {@held} in rings + {@surfaced} surfaced"
  left = @breath else return "{@blown} blown = {places}"
  "{left + @blown} = {left} breath + {places}"
}
