// A loaded whirl warns if it's leaking, or will be within a second if it goes on as it's going. The
// picture circles those whirls, and the advice goes by their rings.
import ./basin { step_seconds }
import ./flow { Eddy }
import ./ring { Ring, Side }
import ./ring_motion { pull_lost, velocity_of }
import ./whirl { Whirl, rise }

const steps_of_warning = 60

pub fn whirls_that_warn(rings: [Ring]) -> List<Whirl> {
  eddies = flow.eddies_of(rings)
  var found = List<Whirl>()
  for ring in rings {
    for side, whirl in ring.whirls {
      if does_whirl_warn(ring, side, eddies) { found.push(whirl) }
    }
  }

  found
}

// Whether either whirl warns, in the ring at this position. The others' flow helps to carry it.
pub fn does_ring_warn(rings: [Ring], index: Size) -> Bool {
  proved require index < rings.size

  eddies = flow.eddies_of(rings)
  does_whirl_warn(rings[index], 0, eddies) or does_whirl_warn(rings[index], 1, eddies)
}

fn does_whirl_warn(ring: Ring, side: Side, eddies: [Eddy]) -> Bool {
  cargo = ring.whirls[side].cargo
  not cargo.is_empty() and pull_ahead(ring, side, eddies) <= rise(cargo.units())
}

// This follows the whirl's depth too, since it may be about to break on the surface.
fn pull_ahead(ring: Ring, side: Side, eddies: [Eddy]) -> Size {
  sinking = velocity_of(ring, side, eddies).y * step_seconds
  var pull: Size = ring.whirls[side].pull, depth = ring.whirls[side].at.y
  for _ in 0..steps_of_warning {
    pull = max(pull - pull_lost(pull, depth, ring.is_sent_away), 0)
    depth += sinking
  }

  pull
}
