// Everything behind the slice: the sky, the far sea, the underside of the waves and the sand.
import shading { Rgb, Vec2, exp, floor, noise, rgb, sin, smoothstep, vec2 }
import ./light { Light }

const horizon: F32 = -0.45

// `waterline` is the depth of the surface above or below this place.
pub fn color_at(at: Vec2, waterline: F32, light: Light) -> Rgb {
  below = at.y - waterline
  color = if below < 0 { above_water(at, light) } else { under_water(at, below, light) }
  gleam = light.palette.horizon * 0.7 + light.palette.sun * 0.4
  color.mix(gleam, light.coverage(below.abs() - 0.012 - light.pixel * 0.5))
}

fn above_water(at: Vec2, light: Light) -> Rgb {
  ridge = noise(vec2(at.x * 0.21 + 3.2, 1.5)) + noise(vec2(at.x * 1.3, 4)) * 0.14
  island = light.coverage(horizon - at.y - (ridge - 0.55) * 1.3)
  land = light.palette.horizon * 0.22 + light.palette.zenith * 0.25
  sky(at, light).mix(land, island).mix(far_sea(at, light), light.coverage(horizon - at.y))
}

fn sky(at: Vec2, light: Light) -> Rgb {
  height = max(horizon - at.y, 0)
  from_sun = (at - light.sun_at).length()
  sun = light.coverage(from_sun - 0.22) * 6 + exp(-from_sun * 1.3) * 0.8
  clear = light.palette.zenith.mix(light.palette.horizon, exp(-height * 1.3)) + stars(at, light)

  drift = vec2(at.x * 0.3 + light.time * 0.015, height * 1.7)
  puffs = noise(drift) * 0.6 + noise(drift * 2.7) * 0.28 + noise(drift * 7.1) * 0.12
  cloud = light.palette.horizon * 0.7 + light.palette.sun * (0.25 + exp(-from_sun * 0.4) * 0.6)
  clear.mix(cloud, smoothstep(0.52, 0.8, puffs) * 0.8) + light.palette.sun * sun
}

// Each square of a grid has one star, and most are too faint to see.
fn stars(at: Vec2, light: Light) -> F32 {
  square = (at * 3).map(floor)
  star = (square + vec2(noise(square + 40), noise(square + 90)) * 0.8 + 0.1) / 3
  twinkle = 1.2 + sin(light.time * 2 + star.x * 50) * 0.4
  light.coverage((at - star).length() - 0.01) * noise(square).powi(7) * twinkle * light.night
}

fn far_sea(at: Vec2, light: Light) -> Rgb {
  nearness = smoothstep(horizon, 0, at.y)
  chop = noise(vec2(at.x * 4 + light.time * 0.3, at.y * 42 - light.time * 1.2))
  glitter = chop.powi(5) * exp(-(at.x - light.sun_at.x).abs() * 0.8) * 3
  (light.palette.shallow * 0.7).mix(light.palette.horizon, (0.36 - nearness * 0.25) * (0.4 + chop))
    + light.palette.sun * glitter
}

fn under_water(at: Vec2, below: F32, light: Light) -> Rgb {
  var color = light.water(at)
  if at.y > 7.4 {
    color = color.mix(sand(at, light), smoothstep(7.4, 9.7, at.y))
  }

  if below < 1.3 { color += ceiling(at.x, below, light) }
  color + light.sunbeam(at)
}

// The light that comes through the underside of the waves, which stretches away behind the slice.
fn ceiling(x: F32, below: F32, light: Light) -> Rgb {
  distance = 1.8 / (1.8 - below)
  shimmer = light.caustics(vec2(x * 0.8, 5) * distance)
  glare = 0.3 + exp(-(x - light.sun_at.x).abs() * 0.3)
  light.palette.sun * rgb(0.35, 0.75, 0.75)
    * ((shimmer + 0.12) * glare * smoothstep(1.3, -0.4, below))
}

fn sand(at: Vec2, light: Light) -> Rgb {
  on_floor = vec2(at.x, 7) * (2.4 / (at.y - 6.6))
  ripples = sin(on_floor.y * 10 + on_floor.x * 1.5 + noise(on_floor * 0.9) * 7)
  grain = noise(at * 40)
  exposure = 0.17 + ripples * 0.03 + grain * 0.03 + light.caustics(on_floor * 1.3) * 0.6
  light.shade(rgb(1.0, 1.0, 0.95), exposure, at)
}
