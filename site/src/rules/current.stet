// A layer of water that flows rightward in some trials.
import shading { Vec2, vec2 }

// The depths that it lies between.
pub const top: F32 = 4
pub const bottom: F32 = 6

// `speed` is in meters a second.
pub data Current { speed: F32 }

pub const still: Current = Current { speed: 0 }
pub const flowing: Current = Current { speed: 1 }

pub fn Current.is_flowing(self) -> Bool { @speed > 0 }

pub fn Current.velocity_at(self, at: Vec2) -> Vec2 {
  vec2(if top <= at.y <= bottom { @speed } else { 0 }, 0)
}
