// Draws the hoop, as seen from a little above. Its beads light up in turn as it fills.
import gpu
import graphics { RenderPass }
import math { tau }
import shading { Quad, Rgba, Vec2, direction, exp, fract, rgb, saturate, sin, smoothstep, vec2 }
import ../rules/hoop { Hoop }
import ./bubbles { gold }
import ./light { Light }
import ./shapes { ellipse, glow }

const bead_count = 15
const bead_radius: F32 = 0.11
const tube_radius: F32 = 0.06
const flattening: F32 = 0.2

// Air that goes through the hoop is drawn between its two halves.
pub table Half | toward: F32 {
  far          | -1
  near         | 1
}

data Bead { at: Vec2, lit: F32 }

// `progress` runs from 0 for an empty hoop to 1 for a full one.
pub fn draw(edit pass: RenderPass, hoop: Hoop, progress: F32, half: Half, light: Light) {
  toward = half.toward
  pass.draw_quads(
    gpu.Buffer.of([hoop]),
    :premultiplied,
    it => Quad.rectangle(it.at + vec2(0, toward), vec2(it.radius * 2 + 1.6, 2), 0),
    (pixel, it) => tube_color(it, pixel.position_2d(), light),
  )
  pass.draw_quads(
    gpu.Buffer.of(
      beads(hoop, progress).filter(bead => (bead.at.y + bead_radius - hoop.at.y) * toward > 0)
    ),
    :alpha,
    bead => Quad.square(bead.at, bead_radius * 1.5),
    (pixel, bead) => bead.color_at(pixel.position_2d(), light),
  )
}

fn beads(hoop: Hoop, progress: F32) -> List<Bead> {
  List.filled_by(bead_count, k => Bead {
    at: hoop.at + direction((F32(k) / bead_count + 0.25) * tau) * vec2(1, flattening) * hoop.radius,
    lit: saturate(progress * bead_count - F32(k)),
  })
}

fn Bead.color_at(self, at: Vec2, light: Light) -> Rgba {
  offset = (at - @at) / bead_radius
  pearl =
    rgb(0.2, 0.3, 0.42) * (0.8 - offset.y * 0.5) + glow((offset - vec2(0.25, -0.4)).length(), 0.3)
  pearl.mix(gold * 2.2, @lit).with_alpha(light.coverage((offset.length() - 1) * bead_radius))
}

fn tube_color(hoop: Hoop, at: Vec2, light: Light) -> Rgba {
  (offset, radii) = (at - hoop.at, vec2(1, flattening) * hoop.radius)
  distance = ellipse(offset, radii).abs()
  shine = glow(ellipse(offset + vec2(0, tube_radius * 0.45), radii), tube_radius * 0.5)
  twist = 0.85 + sin(offset.x * 34 + distance * 50) * 0.15
  coral = rgb(0.9, 0.13, 0.05) * twist + rgb(1.4, 0.6, 0.3) * shine
  hint = rgb(0.5, 0.5, 0.35) * arrows(offset, light.time)
  hint.with_alpha(0).mix(coral.opaque(), light.coverage(distance - tube_radius))
}

// Faint arrowheads sink toward the hoop, to show which way the air has to go.
fn arrows(offset: Vec2, time: F32) -> F32 {
  stripe = glow(fract((offset.y + offset.x.abs() * 0.7) * 2.2 - time * 0.6) - 0.5, 0.08)
  stripe * smoothstep(0.3, 0.24, offset.x.abs()) * exp(-(offset.y + 0.55).powi(2) * 5)
}
