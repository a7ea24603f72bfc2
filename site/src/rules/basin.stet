// The pool's measurements. Depths are in meters below the surface.
import shading { Vec2, vec2 }

pub const floor_depth: F32 = 9

// Air is only blown in the shallows, so it takes rings to get it any deeper.
pub const shallows: F32 = 2.5

// The world moves in steps of this length.
pub const step_seconds: F32 = 1.0 / 60

// The nearest place that isn't in the sand.
pub fn above_floor(at: Vec2) -> Vec2 {
  if at.y > floor_depth { vec2(at.x, floor_depth) } else { at }
}
