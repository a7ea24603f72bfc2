// The results that have been a best, which the browser keeps from one visit to the next.
import storage
import ./rules/bests
import ./rules/outcome { Outcome }

// Each result has a record of its own, and none is ever removed. So no tab can overwrite another's
// best, even if they both save at the same moment.
live records = storage.records<Outcome>("bests", shows_notice: false)

pub live kept = @records.all.values()
pub live has_save_failed = @records.has_failed

// Whether the latest result was a new best.
pub var is_new_best = false

pub fn record(played: Outcome) {
  @is_new_best = bests.is_new_best(@kept, played)
  if @is_new_best { @records.set(played.key(), played) }
}
