// The result of a trial, and the stars that it earns.
import json { Json }
import ./game { Game }
import ./trial { Trial }

// `flicks` is how many were used. Saved data that breaks the claim can't be read.
pub type Outcome { pub readonly trial: Trial, pub readonly score: Int, pub readonly flicks: Int }
  claim 0 <= @score <= 100 and 0 <= @flicks <= @trial.flicks

pub Outcome is Json

// What this game comes to if it ends now. The open pool has no result.
pub fn outcome_of(game: Game) -> Outcome? {
  claim result?.trial == game.trial
  claim if result is some(it) {
    it.score == game.pool.tally.score and it.flicks == game.pool.flicks
  }

  Outcome { trial: try game.trial, score: game.pool.tally.score, flicks: game.pool.flicks }
}

pub fn Outcome.stars(self) -> Size {
  claim (result >= 1) == (@score >= @trial.goal) and (result >= 2) == (@score >= 90)
  claim (result >= 3) == (@score == 100) and result <= 3

  [@trial.goal, 90, 100].count(needed => @score >= needed)
}

// A higher score is better, and of equal scores, fewer flicks.
pub fn Outcome.beats(self, other: Outcome) -> Bool {
  @score > other.score or (@score == other.score and @flicks < other.flicks)
}

// The name that it's saved under.
pub fn Outcome.key(self) -> Text { "{@trial.number()}-{@score}-{@flicks}" }

// Saving a result can only overwrite the very same result.
pub proof fn no_two_share_a_key(a: Outcome, b: Outcome) {
  claim if a.key() == b.key() { a == b }
}
