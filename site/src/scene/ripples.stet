// The ripples that close on a trial's air spot, one for each time that the viewer breathes in.
import gpu
import graphics { RenderPass }
import shading { Quad, Rgb, Vec2, rgb, smoothstep }
import ../rules/trial { breath_reach }
import ./light { Light }
import ./shapes { glow }

const steps_to_close = 30

pub data Ripple { at: Vec2, steps: Size = 0 }

pub type Ripples { pub readonly all: List<Ripple> = [] }

pub fn Ripples.new() -> Ripples { Ripples {} }

// It starts slowly, so that there's time to see how far the breath reached.
pub fn Ripple.radius(self) -> F32 { breath_reach * (1 - (F32(@steps) / steps_to_close).powi(2)) }

pub fn Ripples.add(edit self, at: Vec2) { @all.push(Ripple { at }) }

pub fn Ripples.step(edit self) {
  for edit ripple in @all { ripple.steps += 1 }
  @all.retain(ripple => ripple.steps < steps_to_close)
}

pub fn Ripples.draw(self, edit pass: RenderPass, light: Light) {
  pass.draw_quads(
    gpu.Buffer.of(@all.map(ripple => Circle { at: ripple.at, radius: ripple.radius() })),
    :add,
    circle => Quad.square(circle.at, circle.radius + 0.4),
    (pixel, circle) => circle.color_at(pixel.position_2d(), light).opaque(),
  )
}

data Circle { at: Vec2, radius: F32 }

// A bright line in a soft halo, which fades as it arrives.
fn Circle.color_at(self, at: Vec2, light: Light) -> Rgb {
  outside = (at - @at).length() - @radius
  shine = glow(outside, 0.02 + light.pixel) + glow(outside, 0.16) * 0.15
  rgb(0.9, 1.2, 1.3) * (shine * smoothstep(0, 0.6, @radius))
}
