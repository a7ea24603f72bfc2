// The results that have been a best.
import ./rules/bests
import ./rules/outcome { Outcome }

pub var kept: List<Outcome> = []

// Whether the latest result was a new best.
pub var is_new_best = false

pub fn record(played: Outcome) {
  @is_new_best = bests.is_new_best(@kept, played)
  if @is_new_best { @kept.push(played) }
}
