// The rule for how rings fade, as the claims state it. None of this runs, and it takes no number
// from the code that it judges.
import ./ring { Ring }
import ./whirl { Whirl }

// Which ring this is, how hard each of its whirls pulls, and whether it was sent away.
pub spec data Spin { number: Int, pulls: (Int, Int), is_sent_away: Bool }

pub spec fn spin_of(ring: Ring) -> Spin {
  Spin {
    number: ring.number,
    pulls: (ring.whirls[0].pull, ring.whirls[1].pull),
    is_sent_away: ring.is_sent_away,
  }
}

pub spec fn spins(rings: [Ring]) -> [Spin] { rings.map(spin_of) }

// What a step leaves of these rings. One is gone only once neither of its whirls pulls.
pub spec fn spins_a_step_later(rings: [Ring]) -> [Spin] {
  rings.map(spin_a_step_later).filter(spin => spin.pulls != (0, 0))
}

pub spec fn spin_a_step_later(ring: Ring) -> Spin {
  Spin {
    ..spin_of(ring),
    pulls: (pull_a_step_later(ring, ring.whirls[0]), pull_a_step_later(ring, ring.whirls[1])),
  }
}

// The steady pace is 1 mm/s and a two-hundredth of the pull, wherever the whirl is and whatever it
// carries. It's faster only within 36 cm of the surface, or in a ring that was sent away.
pub spec fn pull_a_step_later(ring: Ring, whirl: Whirl) -> Int {
  if ring.is_sent_away or whirl.at.y < 0.36 {
    max(whirl.pull - 100, 0)
  } else {
    max(whirl.pull - 1 - whirl.pull / 200, 0)
  }
}
