// Draws what only a trial has: its air spot, and its current.
import gpu
import graphics { RenderPass }
import shading { Quad, Rgb, Vec2, floor, fract, noise, rgb, sin, smoothstep, vec2 }
import ../rules/current { Current, bottom, top }
import ../rules/trial { Trial }
import ./light { Light }
import ./shapes { glow }

const spot_radius: F32 = 0.6

pub fn draw(edit pass: RenderPass, trial: Trial, light: Light) {
  if trial.current.is_flowing() {
    pass.draw_quads(
      gpu.Buffer.of([trial.current]),
      :add,
      _ => Quad.rectangle(
        vec2(0, (top + bottom) / 2),
        vec2(light.camera.size.x, bottom - top + 0.2),
        0,
      ),
      (pixel, it) => current_color(it, pixel.position_2d(), light).opaque(),
    )
  }

  pass.draw_quads(
    gpu.Buffer.of([trial.spot()]),
    :add,
    spot => Quad.square(spot, spot_radius + 0.2),
    (pixel, spot) => spot_color(pixel.position_2d() - spot, light).opaque(),
  )
}

// A dashed circle, with a dot in its middle.
fn spot_color(offset: Vec2, light: Light) -> Rgb {
  dashes = smoothstep(-0.5, -0.2, sin(offset.y.atan2(offset.x + 0.0001) * 10 + light.time))
  circle = light.coverage((offset.length() - spot_radius).abs() - 0.03) * dashes
  rgb(1.3, 1.6, 1.5) * (circle + light.coverage(offset.length() - 0.06))
}

// A paler band, with streaks and arrowheads that move at the water's own speed.
fn current_color(current: Current, at: Vec2, light: Light) -> Rgb {
  along = at.x - current.speed * light.time
  from_middle = (at.y - (top + bottom) / 2).abs()
  to_edge = from_middle - (bottom - top) / 2

  lane = at.y * 4
  streaks = glow((fract(lane) - 0.5) / 4, 0.012 + light.pixel / 2)
    * smoothstep(0.5, 0.8, noise(vec2(along * 0.9, floor(lane) * 7)))
  arrows = glow((fract((along + from_middle) / 2.5) - 0.5) * 2.5, 0.05)
    * smoothstep(0.3, 0.24, from_middle)
  rgb(0.2, 0.55, 0.6)
    * (light.coverage(to_edge) * (0.1 + streaks * 0.6 + arrows) + glow(to_edge, 0.03) * 0.15)
}
