// Each trial's best, and which trials are open. Both are worked out from the results that have been
// kept, which may be in any order.
import ./outcome { Outcome }
import ./trial { Trial }

pub fn best(kept: [Outcome], trial: Trial) -> Outcome? {
  // It's one of that very trial's results, and zero is no best.
  claim if result is some(it) { kept.has(it) and it.trial == trial and it.score > 0 }
  claim every other in kept {
    if other.trial == trial and other.score > 0 { result is some(it) and is_as_good(it, other) }
  }

  var found: Outcome? = none
  for played in kept {
    if played.trial == trial and improves_on(played, found) { found = played }
  }

  found
}

spec fn is_as_good(a: Outcome, b: Outcome) -> Bool {
  a.score >= b.score and (a.score > b.score or a.flicks <= b.flicks)
}

// Whichever results are added, by this tab or another, no best is lost or gets worse.
pub proof fn a_best_never_gets_worse(earlier: [Outcome], later: [Outcome], trial: Trial) {
  require every played in earlier { later.has(played) }
  claim if best(earlier, trial) is some(was) {
    best(later, trial) is some(now) and is_as_good(now, was)
  }
}

pub fn is_new_best(kept: [Outcome], played: Outcome) -> Bool {
  claim result
    == (played.score > 0
      and every other in kept { other.trial != played.trial or not is_as_good(other, played) })

  improves_on(played, best(kept, played.trial))
}

fn improves_on(played: Outcome, so_far: Outcome?) -> Bool {
  if so_far is some(other) { played.beats(other) } else { played.score > 0 }
}

pub fn is_open(kept: [Outcome], trial: Trial) -> Bool {
  claim result
    == (trial == :first or any played in kept {
      Int(played.trial) + 1 == Int(trial) and played.score >= played.trial.goal
    })

  trial == :first or kept.any(played => played.trial.next() == trial and played.stars() > 0)
}
