// Draws the small fish.
import gpu
import graphics { Fragment, RenderPass }
import shading { Quad, Rgba, rgb, sin, smoothstep, vec2 }
import ../life/shoal { Fish }
import ./light { Light }

pub fn draw(edit pass: RenderPass, all: [Fish], light: Light) {
  pass.draw_quads(
    gpu.Buffer.of(all),
    :alpha,
    fish => quad_of(fish),
    (pixel, fish) => color_of(fish, pixel, light),
  )
}

// A fish stays nearly level, keeps its back up, and looks shorter as it turns round.
fn quad_of(fish: Fish) -> Quad {
  way = F32(1).copysign(fish.velocity.x)
  forward = (fish.velocity + vec2(way * 0.3, 0)).normalize_or_zero() * (fish.length / 2)
  shortening = 0.4 + smoothstep(0, 0.25, fish.velocity.x.abs()) * 0.6
  Quad {
    center: fish.at,
    across: forward * shortening,
    down: forward.perpendicular() * (way * 0.36),
  }
}

fn color_of(fish: Fish, pixel: Fragment, light: Light) -> Rgba {
  along = pixel.uv.x
  wiggle = sin(light.time * 11 + fish.length * 400 + along * 3) * (1 - along) * 0.2
  across = pixel.uv.y * 2 - 1 + wiggle
  body = 0.85 - ((along - 0.62) / 0.4).powi(2) - across.abs()
  tail = min((0.34 - along) * 2.6 - across.abs(), along * 6 + across.abs() - 0.7)
  scales = rgb(2.2, 0.36, 0.07).mix(rgb(2.2, 0.7, 0.6), smoothstep(-0.2, 0.9, across))
  light.shade(scales, 0.6, pixel.position_2d()).with_alpha(smoothstep(-0.15, 0.15, max(body, tail)))
}
