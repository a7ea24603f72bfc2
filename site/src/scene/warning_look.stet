// Draws a pulsing red circle round each cargo that's about to leak.
import gpu
import graphics { RenderPass }
import shading { Quad, Rgba, Vec2, rgb, sin }
import ../rules/bubble { radius_of }
import ../rules/ring { Ring }
import ../rules/warning
import ./light { Light }

const half_thickness: F32 = 0.05

data Circle { at: Vec2, radius: F32 }

pub fn draw(edit pass: RenderPass, rings: [Ring], light: Light) {
  gap = 0.2 + sin(light.time * 14) * 0.05
  circles = warning.whirls_that_warn(rings)
    .map(whirl => Circle { at: whirl.at, radius: radius_of(whirl.cargo) + gap })
  pass.draw_quads(
    gpu.Buffer.of(circles),
    :alpha,
    circle => Quad.square(circle.at, circle.radius + half_thickness + light.pixel),
    (pixel, circle) => circle.color_at(pixel.position_2d(), light),
  )
}

fn Circle.color_at(self, at: Vec2, light: Light) -> Rgba {
  rgb(2.6, 0.06, 0.02)
    .with_alpha(light.coverage(((at - @at).length() - @radius).abs() - half_thickness))
}
