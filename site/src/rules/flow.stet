// How the water moves. The same formula carries bubbles on the CPU, and mist on the GPU.
import shading { Vec2 }
import ./ring { Ring }
import ./whirl

// The water turns fastest this many meters from a whirl's center.
pub const core_radius: F32 = 0.36

// A real ring's flow dies away faster than a flat whirl's, so it's damped beyond this distance.
const far_field: F32 = 3

// A whirl as the water feels it. `swirl` is its top speed, and is negative if it's
// counterclockwise.
pub data Eddy { at: Vec2, swirl: F32 }

pub fn eddies_of(rings: [Ring]) -> List<Eddy> {
  var eddies = List<Eddy>()
  for each_ring in rings {
    for side, core in each_ring.whirls {
      eddies.push(Eddy { at: core.at, swirl: ring.turn(side) * whirl.meters_a_second(core.pull) })
    }
  }

  eddies
}

pub fn Eddy.velocity_at(self, at: Vec2) -> Vec2 {
  offset = (at - @at) / core_radius
  damping = 1 + ((at - @at).length_squared() / (far_field * far_field)).powi(2)
  offset.perpendicular() * (2 * @swirl / ((1 + offset.length_squared()) * damping))
}

pub fn velocity_at(eddies: [Eddy], at: Vec2) -> Vec2 {
  var sum: Vec2 = Vec2.zero()
  for eddy in eddies { sum += eddy.velocity_at(at) }
  sum
}

// Where the water takes a speck. It goes by the flow halfway along, or it would spiral outward.
pub fn carry(eddies: [Eddy], from: Vec2, seconds: F32) -> Vec2 {
  halfway = from + velocity_at(eddies, from) * (seconds / 2)
  from + velocity_at(eddies, halfway) * seconds
}
