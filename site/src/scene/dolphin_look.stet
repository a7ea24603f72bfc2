// Draws a dolphin, by cutting its outline out of a ribbon that follows its backbone. On the ribbon,
// x runs from 0 at the beak to 1 at the flukes, and y runs across in the same units.
import graphics { Fragment, RenderPass }
import math { pi }
import shading { Rgb, Rgba, Vec2, cos, mix, rgb, saturate, sign, sin, smoothstep, sqrt, vec2 }
import ../life/dolphin { Dolphin }
import ./light { Light }
import ./shapes { blend, ellipse, glow, limb }

const ribs = 40
const ribbon_width: F32 = 0.42

// A fin's root begins at `start`. Its tip is `height` out from there, and `sweep` farther back.
data Fin { start: F32, root: F32, height: F32, sweep: F32, hollow: F32 }

const dorsal_fin = Fin { start: 0.39, root: 0.19, height: 0.115, sweep: 0.19, hollow: 0.04 }
const flipper = Fin { start: 0.225, root: 0.06, height: 0.115, sweep: 0.135, hollow: -0.008 }
const fluke = Fin { start: 0.87, root: 0.1, height: 0.135, sweep: 0.15, hollow: 0.008 }

// `haze` is how much the water in front hides it, from 0 to 1.
pub fn draw(edit pass: RenderPass, dolphin: Dolphin, haze: F32, light: Light) {
  pass.draw(
    :triangle_strip,
    ribs * 2,
    1,
    :alpha,
    (corner, _) => {
      on_ribbon =
        vec2(F32(corner / 2) / (ribs - 1) * 1.06 - 0.02, (F32(corner % 2) - 0.5) * ribbon_width)
      across = dolphin.forward_at(on_ribbon.x).perpendicular()
      at = dolphin.spine_at(on_ribbon.x) + across * (on_ribbon.y * dolphin.length)
      (light.camera.project(at), Spot { at, on_ribbon, across })
    },
    (pixel, spot, _) => spot.color(pixel, dolphin.roll, haze, light),
  )
}

// `across` is the direction in the pool of the ribbon's y.
data Spot { at: Vec2, on_ribbon: Vec2, across: Vec2 }

fn Spot.color(self, pixel: Fragment, roll: F32, haze: F32, light: Light) -> Rgba {
  body = inside(pixel, body_outline(@on_ribbon, roll))
  near_fin = inside(pixel, near_flipper(@on_ribbon, roll))
  far_fins = inside(pixel, other_fins(@on_ribbon, roll))

  // The body is round, so its distance from the backbone says which way the skin faces.
  sideways = (@on_ribbon.y / max(girth(@on_ribbon.x), 0.036)).clamp(-1, 1)
  belly = sideways * cos(roll) - sqrt(max(1 - sideways * sideways, 0)) * sin(roll)
  finness = max(
    max(1 - body, smoothstep(0.84, 0.93, @on_ribbon.x)),
    near_fin * smoothstep(0.03, 0.07, @on_ribbon.y.abs()),
  )
  facing_up = -sideways * @across.y * (1 - finness * 0.7)
  skin = markings(@on_ribbon.x, belly).mix(rgb(0.045, 0.09, 0.17), finness)

  dapple =
    light.caustics(@at * vec2(1.7, 1.1)) * saturate(facing_up + 0.5) * smoothstep(0, 0.5, @at.y)
  roundness = 1 - sideways.powi(4) * 0.35 * (1 - finness)
  sheen = glow(facing_up - 0.68, 0.16) * 0.09 * (1 - finness)

  // At night, plankton glow where the water slides past the skin.
  shimmer = rgb(0.05, 0.24, 0.4)
    * ((0.12 + sideways.powi(6) * (1 - finness * 0.75) + dapple) * (0.15 + light.night * 0.7))
  lit = light.shade(skin * roundness + sheen, 0.85 + facing_up * 0.5 + dapple * 2.2, @at) + shimmer
  lit.mix(light.water(@at), haze * smoothstep(0, 0.5, @at.y))
    .with_alpha(max(body, max(near_fin, far_fins)))
}

// The outlines here aren't true distances, so each is smoothed by how fast it changes on the
// screen.
inline fn inside(pixel: Fragment, outline: F32) -> F32 {
  saturate(0.5 - outline / max(pixel.width_of(_ => outline), 0.00001))
}

// Half of the body's thickness.
fn girth(along: F32) -> F32 {
  if along < 0.35 {
    return 0.096 * sqrt(max(1 - ((0.35 - along) / 0.305).powi(2), 0))
  }

  mix(0.096, 0.014, smoothstep(0.35, 0.96, along))
}

fn body_outline(at: Vec2, roll: F32) -> F32 {
  trunk = if at.x < 0.35 {
    ellipse(at - vec2(0.35, 0), vec2(0.305, 0.096))
  } else {
    max(at.y.abs() - girth(at.x), at.x - 0.955)
  }

  melon = (at - vec2(0.092, -0.007 * cos(roll))).length() - 0.041
  jaw = 0.023 * cos(roll)
  beak = limb(at, vec2(0.01, jaw), vec2(0.11, jaw), 0.011, 0.025)
  blend(blend(trunk, melon, 0.008), beak, 0.01)
}

fn near_flipper(at: Vec2, roll: F32) -> F32 { flipper.outline(at.x, at.y * sign(cos(roll)) - 0.04) }

// The dorsal fin is tallest from the side, and the flukes and the far flipper from above.
fn other_fins(at: Vec2, roll: F32) -> F32 {
  toward_back = -at.y * sign(cos(roll))
  dorsal = dorsal_fin.outline(at.x, toward_back / max(cos(roll).abs(), 0.1) - 0.065)
  far_flipper = flipper.outline(at.x, toward_back / max(sin(roll), 0.1) - 0.04)
  min(min(dorsal, far_flipper), fluke.outline(at.x, at.y.abs() / (0.16 + sin(roll) * 0.84) + 0.004))
}

fn Fin.outline(self, along: F32, out: F32) -> F32 {
  share = saturate(out / @height)
  leading = @start + @sweep * (share * 0.6 + share.powi(6) * 0.4)
  trailing = @start + mix(@root, @sweep, share) - sin(share * pi) * @hollow
  max(max(leading - along, along - trailing), max(-out, out - @height))
}

// A dark cape, gray flanks and a pale belly, with an eye and a smile. `belly` runs from -1 on the
// back to 1 underneath.
fn markings(along: F32, belly: F32) -> Rgb {
  cape = smoothstep(0.16, -0.16, belly + 0.4 - sin(along * 7 - 1.2) * 0.18 - along * along * 0.7)
  underside = smoothstep(-0.14, 0.2, belly - 0.2 - smoothstep(0.5, 0.9, along) * 0.8)
  skin = rgb(0.22, 0.33, 0.48).mix(rgb(0.04, 0.08, 0.16), cape).mix(rgb(1.6, 1.55, 1.65), underside)

  eye = smoothstep(0.0085, 0.006, vec2(along - 0.135, (belly + 0.19) * 0.066).length())
  lip = 0.42 - smoothstep(0.05, 0.135, along) * 0.46
  smile = glow(belly - lip, 0.05) * smoothstep(0.125, 0.11, along)
  skin * (1 - max(eye * 0.97, smile * 0.8))
}
