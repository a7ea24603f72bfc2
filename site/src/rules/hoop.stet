// The hoop, which lies level in the water. Places are in meters: x is measured from the middle of
// the pool, and y down from the surface.
import shading { Vec2, mix }

pub data Hoop { at: Vec2, radius: F32 }

// Whether a straight move goes down through the hoop. Air that floats up through it doesn't count.
pub fn Hoop.is_crossed(self, from: Vec2, to: Vec2) -> Bool {
  // Nothing scores by rising, or by staying above or below the hoop.
  claim if result { from.y < to.y and @lies_between(from, to) }

  // Going down inside the rim always scores, and going down beside it never does.
  spec goes_past = @is_in_range(from) and @is_in_range(to) and from.y < @at.y <= to.y
  spec left = min(from.x - @at.x, to.x - @at.x) - 0.001
  spec right = max(from.x - @at.x, to.x - @at.x) + 0.001
  claim if goes_past and -@radius < left and right < @radius { result }
  claim if goes_past and (right < -@radius or @radius < left) { not result }

  if not (from.y < @at.y <= to.y) { return false }
  share = (@at.y - from.y) / (to.y - from.y)
  offset = mix(from.x - @at.x, to.x - @at.x, share)
  prove if goes_past { 0 <= share <= 1 }
  prove if goes_past { left <= offset <= right }
  offset.abs() < @radius
}

// Within this range, which is far more than a window shows, rounding is under a millimeter.
spec fn Hoop.is_in_range(self, place: Vec2) -> Bool {
  (place.x - @at.x).abs() <= 200 and place.y.abs() <= 200
}

// Whether one place is above the hoop's level and the other isn't. Only a move scores, so air waits
// to merge or be caught if that would make it jump from one to the other.
pub fn Hoop.lies_between(self, a: Vec2, b: Vec2) -> Bool { (a.y < @at.y) != (b.y < @at.y) }
