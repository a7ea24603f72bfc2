// A bubble that no whirl holds.
import shading { Vec2 }
import ./air { Air }

pub data Bubble { air: Air, at: Vec2, age: F32 = 0 }

// A bubble's area in the slice is in proportion to its air.
pub fn radius_of(air: Air) -> F32 { 0.05 * F32(air.units()).sqrt() }

pub fn Bubble.radius(self) -> F32 { radius_of(@air) }
