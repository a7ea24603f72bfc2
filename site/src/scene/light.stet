// The light at one moment. Everything is colored by it, so that the parts look like one place.
import shading { Camera2d, Rgb, Vec2, direction, exp, fract, noise, rgb, smoothstep, vec2 }
import ./daylight { Daylight, Palette }

// `pixel` is the size of one of the screen's pixels, in meters.
pub data Light {
  palette: Palette,
  sun_at: Vec2,
  night: F32,
  time: F32,
  camera: Camera2d,
  pixel: F32,
}

pub fn Light.new(time: F32, camera: Camera2d, pixel: F32) -> Light {
  Daylight { palette, sun_at, night } = Daylight(time, camera.size.x)
  Light { palette, sun_at, night, time, camera, pixel }
}

// How much of a pixel a shape covers, given the distance to its outline, which is negative inside.
pub fn Light.coverage(self, distance: F32) -> F32 { smoothstep(@pixel, -@pixel, distance) }

// The color of open water at this place.
pub fn Light.water(self, at: Vec2) -> Rgb {
  depth = max(at.y, 0)
  aside = (at.x - @sun_at.x) / 11
  @palette.deep.mix(@palette.shallow, exp(-depth * 0.3) / (1 + aside * aside))
}

// The strength of the sunbeams that fan down through this place, from 0 to about 1.
pub fn Light.beams(self, at: Vec2) -> F32 {
  slant = (at.x - @sun_at.x) / (max(at.y, 0) + 13)
  broad = noise(vec2(slant * 13, @time * 0.22))
  fine = noise(vec2(slant * 41 + 7, @time * 0.45))
  broad * broad * (0.45 + fine) * exp(-max(at.y, 0) * 0.27 - slant * slant * 3)
}

// The light that those beams scatter toward the viewer.
pub fn Light.sunbeam(self, at: Vec2) -> Rgb {
  @palette.sun * rgb(0.03 + exp(-at.y.abs() * 0.7) * 0.2, 0.3, 0.44) * @beams(at)
}

// How a surface of this color looks, when `exposure` of the sunlight at its depth reaches it.
pub fn Light.shade(self, color: Rgb, exposure: F32, at: Vec2) -> Rgb {
  // Water soaks up red first.
  filtered = (rgb(-0.2, -0.09, -0.065) * max(at.y, 0)).map(exp)
  around = @palette.horizon.mix(@water(at) * 2.4, smoothstep(-0.2, 0.2, at.y))
  color * (@palette.sun * filtered * exposure + around * 0.45)
}

// The net of bright lines that waves focus the sun into. The lines lie where a place is far from
// every point of three drifting grids.
pub fn Light.caustics(self, at: Vec2) -> F32 {
  warped = at + direction(noise(at * 1.3 + @time * 0.2) * 6) * 0.13
  var nearest: F32 = 1
  for k in 1..=3 {
    on_grid = warped.rotate(direction(F32(k) * 2.1)) * (0.5 + F32(k) * 0.07) + @time * 0.09
    nearest = min(nearest, (on_grid.map(fract) - 0.5).length())
  }

  (nearest * 1.9).powi(5)
}
