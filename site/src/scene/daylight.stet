// The colors of day, dusk and night. At night, the "sun" is the moon.
import math { tau }
import shading { Rgb, Vec2, direction, rgb, smoothstep, vec2 }

const seconds_in_a_day: F32 = 220

pub data Palette { sun: Rgb, zenith: Rgb, horizon: Rgb, shallow: Rgb, deep: Rgb }

const noon = Palette {
  sun: rgb(1.25, 1.2, 1.0),
  zenith: rgb(0.06, 0.3, 0.9),
  horizon: rgb(0.7, 1.0, 1.25),
  shallow: rgb(0.012, 0.3, 0.42),
  deep: rgb(0.002, 0.022, 0.085),
}

const dusk = Palette {
  sun: rgb(1.9, 0.75, 0.36),
  zenith: rgb(0.12, 0.07, 0.32),
  horizon: rgb(1.7, 0.45, 0.2),
  shallow: rgb(0.035, 0.13, 0.3),
  deep: rgb(0.008, 0.012, 0.06),
}

const midnight = Palette {
  sun: rgb(0.26, 0.36, 0.6),
  zenith: rgb(0.004, 0.008, 0.035),
  horizon: rgb(0.04, 0.07, 0.19),
  shallow: rgb(0.005, 0.045, 0.14),
  deep: rgb(0.002, 0.006, 0.03),
}

// `night` runs from 0 to 1.
pub data Daylight { palette: Palette, sun_at: Vec2, night: F32 }

// The moon rises where the sun has set, so that the beams in the water never jump.
pub fn Daylight.new(time: F32, window_width: F32) -> Daylight {
  orbit = direction(time / seconds_in_a_day * tau + 1.2)
  night = smoothstep(0.15, -0.4, orbit.y)
  Daylight {
    palette: dusk.mix(noon, smoothstep(0.3, 0.8, orbit.y)).mix(midnight, night),
    sun_at: vec2(orbit.x * window_width * -0.22, -0.15 - orbit.y.abs() * 1.45),
    night,
  }
}

fn Palette.mix(self, other: Palette, share: F32) -> Palette {
  Palette {
    sun: @sun.mix(other.sun, share),
    zenith: @zenith.mix(other.zenith, share),
    horizon: @horizon.mix(other.horizon, share),
    shallow: @shallow.mix(other.shallow, share),
    deep: @deep.mix(other.deep, share),
  }
}
