// Distances to outlines, from which shaders cut their shapes. A distance is negative inside.
import shading { Vec2, exp, saturate }

// This is only exact near the outline, which is where it matters.
pub fn ellipse(at: Vec2, radii: Vec2) -> F32 {
  scaled = max((at / radii).length(), 0.001)
  scaled * (scaled - 1) / max((at / (radii * radii)).length(), 0.001)
}

// A line with round ends, whose radius changes evenly along it.
pub fn limb(at: Vec2, start: Vec2, end: Vec2, start_radius: F32, end_radius: F32) -> F32 {
  along = saturate((at - start).dot(end - start) / max((end - start).length_squared(), 0.000001))
  (at - start.mix(end, along)).length() - (start_radius + (end_radius - start_radius) * along)
}

// A soft line or spot, which is 1 at no distance and has mostly faded at `width`.
pub fn glow(distance: F32, width: F32) -> F32 { exp(-(distance / width).powi(2)) }

// Joins two shapes, and rounds the crease between them over this `width`.
pub fn blend(a: F32, b: F32, width: F32) -> F32 {
  min(a, b) - saturate(1 - (a - b).abs() / width).powi(2) * width / 4
}

pub fn box(at: Vec2, half_size: Vec2) -> F32 {
  max(at.x.abs() - half_size.x, at.y.abs() - half_size.y)
}
