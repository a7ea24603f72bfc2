// Sea grass and sea fans along the floor. They sway in the swell, and bow to a passing ring.
import gpu
import graphics { RenderPass }
import math { pi }
import random { Rng }
import shading { Quad, Rgb, Rgba, Vec2, direction, mix, rgb, sin, smoothstep, vec2 }
import ../rules/flow { Eddy }
import ./light { Light }

// Where the clumps grow, as shares of the way from the middle of the window to its edge.
const clumps: [F32; _] = [-1, -0.88, -0.68, -0.56, -0.33, 0.42, 0.62, 0.83, 0.96]
const fan_colors: [Rgb; _] = [rgb(2.2, 0.16, 0.34), rgb(1.1, 0.2, 0.9), rgb(2.6, 0.4, 0.1)]

// A straight piece of a plant. `from` and `to` are measured from the middle of its clump.
data Twig {
  clump: F32,
  from: Vec2,
  to: Vec2,
  radius: F32,
  color: Rgb,
  suppleness: F32,
  is_root: Bool,
}

pub type Reef { twigs: gpu.Buffer<Twig> }

pub fn Reef.new() -> Reef {
  var twigs = List<Twig>(), rng = random.new(7)
  for index, clump in clumps {
    // Plants are lower near the middle, so that they don't hide the hoop.
    size = 0.25 + clump.abs() * between(edit rng, 0.6, 1)
    trunk = Twig {
      clump,
      from: Vec2.zero(),
      to: vec2(0, -0.5 * size),
      radius: 0.055 * size,
      color: fan_colors[index % 3] * 0.3,
      suppleness: 0.25,
      is_root: true,
    }

    add_fan(edit twigs, trunk, 7, edit rng)
    for _ in 0..30 { add_blade(edit twigs, clump, size, edit rng) }
  }

  Reef { twigs: gpu.Buffer.of(twigs) }
}

fn between(edit rng: Rng, low: F32, high: F32) -> F32 { mix(low, high, F32(rng.float())) }

fn add_fan(edit twigs: List<Twig>, stem: Twig, forks: Size, edit rng: Rng) {
  twigs.push(stem)
  if forks == 0 { return }
  for side in [-1, 1] {
    turn = direction(F32(side) * between(edit rng, 0.12, 0.55)) * between(edit rng, 0.66, 0.92)
    to = stem.to + (stem.to - stem.from).rotate(turn)
    branch = Twig {
      ..stem,
      from: stem.to,
      to,
      radius: stem.radius * 0.79,
      color: stem.color * 1.2,
      is_root: false,
    }

    add_fan(edit twigs, branch, forks - 1, edit rng)
  }
}

fn add_blade(edit twigs: List<Twig>, clump: F32, size: F32, edit rng: Rng) {
  aside = between(edit rng, -1, 1)
  (length, curl) = (between(edit rng, 0.09, 0.24) * size, between(edit rng, -0.1, 0.1))
  green = rgb(0.05, 0.4, 0.2).mix(rgb(0.5, 0.75, 0.14), between(edit rng, 0, 1))
  var from = vec2(aside * size, between(edit rng, 0, 0.4))
  for k in 0..7 {
    to = from + direction(aside * 0.3 + curl * F32(k) - pi / 2) * length
    twigs.push(Twig {
      clump,
      from,
      to,
      radius: 0.036 - F32(k * k) * 0.0007,
      color: green * (0.15 + F32(k) * 0.13),
      suppleness: 1,
      is_root: k == 0,
    })

    from = to
  }
}

pub fn Reef.draw(self, edit pass: RenderPass, eddies: gpu.Buffer<Eddy>, light: Light) {
  pass.draw_quads(
    @twigs,
    :alpha,
    twig => Quad.stroke(
      twig.bent(twig.from, eddies.items(), light),
      twig.bent(twig.to, eddies.items(), light),
      twig.radius + light.pixel / 2,
    ),
    (pixel, twig) => twig.color_at(pixel.position_2d(), pixel.uv, light),
  )
}

// Where a point of the plant is now. The higher it is, the farther the water moves it.
fn Twig.bent(self, point: Vec2, eddies: [Eddy], light: Light) -> Vec2 {
  at = vec2(@clump * light.camera.size.x / 2, 9.3 + sin(@clump * 23) * 0.18) + point
  swell = vec2(sin(light.time * 0.9 + at.x * 0.7 + at.y) * 0.16, 0)
  at + (swell + flow.velocity_at(eddies, at) * 0.3) * (min(point.y, 0).powi(2) * @suppleness)
}

fn Twig.color_at(self, at: Vec2, uv: Vec2, light: Light) -> Rgba {
  outline = (uv.y * 2 - 1).abs() * (@radius + light.pixel / 2) - @radius
  unburied = if @is_root { smoothstep(0.1, 0.8, uv.x) } else { 1 }
  night_glow = @color * (light.night * (0.07 + sin(light.time * 0.8 + at.x + at.y * 2) * 0.04))
  color = light.shade(@color, 0.8, at).mix(light.water(at), 0.25) + night_glow
  color.with_alpha(smoothstep(0.5, -0.5, outline / light.pixel) * unburied)
}
