import ./outcome { played }

fn open_trials(kept: [Outcome]) -> List<Int> {
  Trial.all.filter(it => is_open(kept, it)).map(it => it.number())
}

test "a run of results in trial 1 gives these bests and stars, and opens only trial 2" {
  var kept = List<Outcome>()
  expect open_trials(kept) == [1]
  for (score, flicks, is_new, stars, open) in [
    (0, 0, false, 0, 1),
    (39, 3, true, 0, 1),
    (40, 3, true, 1, 2),
    (90, 3, true, 2, 2),
    (90, 2, true, 2, 2),
    (90, 2, false, 2, 2),
    (89, 1, false, 1, 2),
    (100, 3, true, 3, 2),
  ] {
    latest = played(:first, score, flicks)
    expect is_new_best(kept, latest) == is_new and latest.stars() == stars
    kept.push(latest)
    expect open_trials(kept).size == open
  }

  expect best(kept, :first) == played(:first, 100, 3) and best(kept, :second) is none
  expect open_trials(kept) == [1, 2]
}

test "zero is no best, even in no flicks" { expect best([played(:first, 0, 0)], :first) is none }

test "each trial is opened by the goal of the one before it" {
  kept = [played(:third, 59, 4), played(:second, 50, 4), played(:first, 40, 3)]
  expect open_trials(kept) == [1, 2, 3]
  expect open_trials(Trial.all.map(it => played(it, it.goal, 3))) == [1, 2, 3, 4, 5]
}

test "the best is the same in whatever order the results were kept" (
  results: List<(Trial, u8, u8)>,
) {
  kept = results.map(((trial, score, flicks)) => played(trial, score % 4, flicks % 4))
  for trial in Trial.all {
    ranked =
      kept.filter(it => it.trial == trial and it.score > 0).sorted_by(it => (-it.score, it.flicks))
    expect best(kept, trial) == ranked.first() and best(kept.reversed(), trial) == ranked.first()
  }
}

test "one tab's 60 after another's 80 leaves 80 the best, even if it's saved" {
  (eighty, sixty) = (played(:first, 80, 3), played(:first, 60, 3))
  expect not is_new_best([eighty], sixty) and eighty.key() != sixty.key()
  expect best([eighty, sixty], :first) == eighty
}
