// Which part of the pool a window shows.
import shading { Camera2d, Vec2, vec2 }

const least_height: F32 = 12
const least_width: F32 = 8.5
const least_sky: F32 = 2.2

// The whole depth is always in view. A tall window has more sky and sand, and a wide one more
// water.
pub fn camera(aspect: F32) -> Camera2d {
  height = max(least_height, least_width / aspect)
  sky = least_sky + (height - least_height) * 0.7
  Camera2d { top_left: vec2(-height * aspect / 2, -sky), size: vec2(height * aspect, height) }
}

// `uv` runs from (0, 0) to (1, 1) across the window.
pub fn to_pool(view: Camera2d, uv: Vec2) -> Vec2 { view.top_left + uv * view.size }

pub fn to_window(view: Camera2d, at: Vec2) -> Vec2 { (at - view.top_left) / view.size }
