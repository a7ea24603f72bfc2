// The hoop, which lies level in the water. Places are in meters: x is measured from the middle of
// the pool, and y down from the surface.
import shading { Vec2 }

pub data Hoop { at: Vec2, radius: F32 }

// Whether a short move goes down through the hoop. Air that floats up through it doesn't count.
pub fn Hoop.is_crossed(self, from: Vec2, to: Vec2) -> Bool {
  // Nothing scores by rising, by staying on one side of the hoop, or by ending outside its rim.
  claim if result { from.y < to.y and @lies_between(from, to) }
  claim if result { -@radius < to.x - @at.x < @radius }

  from.y < @at.y <= to.y and (to.x - @at.x).abs() < @radius
}

// Whether one place is above the hoop's level and the other isn't. Only a move scores, so air waits
// to merge, split or be caught if that would make it jump from one to the other.
pub fn Hoop.lies_between(self, a: Vec2, b: Vec2) -> Bool { (a.y < @at.y) != (b.y < @at.y) }
