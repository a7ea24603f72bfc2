// Specks that drift in the sunbeams. They light up where the water is stirred.
import gpu
import graphics { RenderPass }
import shading { Quad, Rgba, Vec2, direction, modulo, random, rgb, sin, smoothstep, vec2 }
import ../rules/basin { floor_depth, step_seconds }
import ../rules/current { Current }
import ../rules/flow { Eddy }
import ./light { Light }

const count = 5000

// The motes fill a box this large, and one that leaves it comes back in on the other side.
const field: Vec2 = vec2(30, floor_depth + 0.5)

// `size` runs from 0 to 1, and `stirred` fades from 1 after a ring has passed.
data Mote { at: Vec2, size: F32, velocity: Vec2 = Vec2.zero(), stirred: F32 = 0 }

pub type Motes { all: gpu.Buffer<Mote> }

pub fn Motes.new() -> Motes {
  all = gpu.Buffer.filled_by(count, k => Mote {
    at: vec2(random(k *% 3) - 0.5, random(k *% 3 +% 1)) * field,
    size: random(k *% 3 +% 2),
  })

  Motes { all }
}

pub fn Motes.step(edit self, eddies: gpu.Buffer<Eddy>, current: Current) {
  @all.each((_, edit mote) => {
    drift = (direction(mote.size * 900) * 0.04 + current.velocity_at(mote.at)) * step_seconds
    to = flow.carry(eddies.items(), mote.at, step_seconds) + drift
    mote.velocity = (to - mote.at) / step_seconds
    mote.stirred = max(mote.stirred * 0.992, smoothstep(0.3, 2.2, mote.velocity.length()))
    mote.at = vec2(modulo(to.x + field.x / 2, field.x) - field.x / 2, modulo(to.y, field.y))
  })
}

pub fn Motes.draw(self, edit pass: RenderPass, light: Light) {
  pass.draw_quads(
    @all,
    :add,
    mote => Quad.stroke(
      mote.at - mote.velocity * 0.04,
      mote.at,
      light.pixel + mote.size.powi(8) * 0.014,
    ),
    (pixel, mote) => mote.color_at(pixel.uv, light),
  )
}

fn Mote.color_at(self, uv: Vec2, light: Light) -> Rgba {
  twinkle = 0.6 + sin(light.time * (1 + @size) + @size * 700) * 0.4
  sunlit = light.palette.sun * (light.beams(@at) * 2 + 0.1) * @size.powi(7)
  sparkle =
    rgb(0.3, 0.8, 1) * (@stirred * @size * (1 + light.night * 2) + @size.powi(20) * light.night)
  ((sunlit + sparkle) * twinkle).with_alpha(
    smoothstep(0.5, 0.1, (uv - 0.5).length()) * smoothstep(0.1, 0.5, @at.y)
  )
}
