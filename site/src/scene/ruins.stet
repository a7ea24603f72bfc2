// A sunken temple: arcades in the distance, and two columns on which the leaking jars stand.
import gpu
import graphics { RenderPass }
import shading {
  Quad, Rgb, Rgba, Vec2, cos, floor, fract, noise, rgb, saturate, sin, smoothstep, sqrt, step, vec2,
}
import ./light { Light }
import ./shapes { box, ellipse, glow }

const jar_height: F32 = 1.25

// A column's foot is this far below its jar's mouth.
const foot: F32 = 6.6

pub fn draw(edit pass: RenderPass, jars: [Vec2], light: Light) {
  pass.draw_quads(
    gpu.Buffer.of(arcades),
    :alpha,
    arcade => Quad.rectangle(
      vec2(0, arcade.base - arcade.bay),
      vec2(light.camera.size.x, arcade.bay * 2),
      0,
    ),
    (pixel, arcade) => arcade.color_at(pixel.position_2d(), light),
  )

  mouths = gpu.Buffer.of(jars)
  pass.draw_quads(
    mouths,
    :alpha,
    mouth => Quad.stroke(mouth + vec2(0, 2), mouth + vec2(0, foot - 0.8), 1),
    (pixel, mouth) => column_color(pixel.position_2d(), mouth, light),
  )
  pass.draw_quads(
    mouths,
    :alpha,
    mouth => Quad.square(mouth + vec2(0, jar_height / 2), 0.7),
    (pixel, mouth) => jar_color(pixel.position_2d(), mouth, light),
  )
}

// ## The arcades

// `base` is the depth at which it meets the sand, and `bay` is the distance from arch to arch.
data Arcade { base: F32, bay: F32, shift: F32, clarity: F32 }

const arcades: [Arcade; _] = [
  Arcade { base: 7.9, bay: 1.35, shift: 20.2, clarity: 0.26 },
  Arcade { base: 8.3, bay: 2.5, shift: 41.5, clarity: 0.7 },
]

fn Arcade.color_at(self, at: Vec2, light: Light) -> Rgba {
  (along, up) = (at.x / @bay + @shift, (@base - at.y) / @bay)
  from_arch = vec2(fract(along) - 0.5, max(up - 0.95, 0)).length()
  opening = from_arch - 0.36 + step((up - 0.92).abs(), 0.035) * 0.035

  // The wall has crumbled a block at a time, and most of all in the middle, where the hoop is.
  row = floor(up * 8)
  block = floor(along * 5 + row * 0.5) - row * 0.5
  standing = smoothstep(1.2, 4.5, (block / 5 - @shift).abs() * @bay)
    * (1.15 + noise(vec2(block * 0.17, @shift)) * 0.8)
  solid = step(row / 8 + 0.1, standing) * smoothstep(-0.012, 0.012, opening + noise(at * 5) * 0.012)

  mottle = noise(vec2(block, row) * 3.3) * 0.22 + glow(opening, 0.05) * 0.35
  color = light.water(at) * (1 - @clarity * (0.7 - mottle)) + light.sunbeam(at) * (1 - @clarity)
  color.with_alpha(solid * smoothstep(0, 0.3, up))
}

// ## The columns and their jars

fn column_color(at: Vec2, mouth: Vec2, light: Light) -> Rgba {
  offset = at - mouth
  wear = noise(at * 2.3) * 0.6 + noise(at * 9) * 0.3 + noise(at * 27) * 0.1
  flare = smoothstep(jar_height + 0.5, jar_height + 0.2, offset.y)
    + glow(offset.y - foot + 0.33, 0.12) * 0.6
  radius = 0.36 + offset.y * 0.017 + flare * 0.22
  shaft = box(offset - vec2(0, (jar_height + foot) / 2), vec2(radius, (foot - jar_height) / 2))
  slabs = min(
    box(offset - vec2(0, jar_height + 0.1), vec2(0.68, 0.11)),
    box(offset - vec2(0, foot - 0.12), vec2(0.74, 0.14)),
  )

  is_slab = light.coverage(slabs)
  sideways = (offset.x / radius).clamp(-1, 1) * (1 - is_slab)
  flutes = cos(sideways.asin() * 13) * (1 - saturate(flare * 3 + is_slab))
  joints = glow(fract(offset.y * 0.8 + wear * 0.04) - 0.5, 0.014) + glow(slabs - 0.04, 0.05)
  stone = rgb(0.62, 0.58, 0.52).mix(rgb(0.1, 0.22, 0.13), smoothstep(0.48, 0.7, wear))
  color = stone * ((0.7 + wear * 0.3 + flutes * 0.16) * (1 - joints * 0.55))
  rounded(color, sideways, at, light)
    .with_alpha(light.coverage(min(shaft, slabs) + (wear - 0.5) * 0.05))
}

fn jar_color(at: Vec2, mouth: Vec2, light: Light) -> Rgba {
  offset = at - mouth
  lip_and_foot = glow(offset.y, 0.08) * 0.09 + glow(offset.y - jar_height, 0.07) * 0.1
  radius =
    0.13 + glow(offset.y - 0.62, if offset.y < 0.62 { 0.22 } else { 0.38 }) * 0.31 + lip_and_foot
  body = box(offset - vec2(0, jar_height / 2), vec2(radius, jar_height / 2))
  handles = ellipse(vec2(offset.x.abs() - 0.24, offset.y - 0.34), vec2(0.15, 0.2)).abs() - 0.025

  // A wave is painted between two bands.
  wave = (offset.y - 0.68 - sin(offset.x * 26) * 0.045).abs() - 0.022
  bands = ((offset.y - 0.68).abs() - 0.14).abs() - 0.022
  clay = rgb(1.2, 0.3, 0.1).mix(rgb(0.06, 0.03, 0.03), light.coverage(min(wave, bands)))
  color = clay * (0.75 + noise(at * 11) * 0.35)
  rounded(color, (offset.x / radius).clamp(-1, 1), at, light)
    .with_alpha(light.coverage(min(body, handles)))
}

// Lights an upright round thing. `sideways` runs from -1 at its left edge to 1 at its right.
fn rounded(color: Rgb, sideways: F32, at: Vec2, light: Light) -> Rgb {
  toward_sun = ((light.sun_at.x - at.x) * 0.3).clamp(-0.7, 0.7)
  facing = saturate(sideways * toward_sun + sqrt(max(1 - sideways * sideways, 0)) * 0.45)
  light.shade(color, facing * (0.8 + light.caustics(at * vec2(1.6, 0.9)) * 2), at)
    .mix(light.water(at), 0.15)
}
