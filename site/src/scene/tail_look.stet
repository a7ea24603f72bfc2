// Draws the viewer's tail as glass. It draws back during a drag, and snaps forward at the end.
import gpu
import graphics { RenderPass }
import shading { Quad, Rgb, Vec2, exp, fract, rgb, saturate, smoothstep, vec2 }
import ../rules/ring { Flick, span }
import ../rules/whirl { strongest_pull }
import ../tail { Stroke, Tail }
import ./light { Light }
import ./shapes { glow }

const stroke_seconds: F32 = 0.4

// The strongest ring carries a cargo about this many meters.
const longest_carry: F32 = 3.3

// `back` is how far the flukes are behind the ring's start, and `carry` is the length of the dotted
// lines that show where its whirls will go.
data Pose { at: Vec2, heading: Vec2, back: F32, carry: F32 = 0, opacity: F32 = 1 }

pub fn draw(edit pass: RenderPass, tail: Tail, light: Light) {
  pose = pose_of(tail) else return
  pass.draw_quads(
    gpu.Buffer.of([pose]),
    :add,
    it => Quad.stroke(it.at - it.heading * 1.2, it.at + it.heading * it.carry, 1),
    (pixel, it) => it.color_at(pixel.position_2d(), light).with_alpha(it.opacity),
  )
}

fn pose_of(tail: Tail) -> Pose? {
  if tail.grip?.flick() is some(flick) { return drawn_back(flick) }
  if tail.stroke is some(stroke) and stroke.age < stroke_seconds { return snapping(stroke) }
  tail.aim.map(drawn_back)
}

fn drawn_back(flick: Flick) -> Pose {
  effort = F32(flick.pull) / strongest_pull
  Pose { at: flick.at, heading: flick.heading, back: effort * 0.55, carry: effort * longest_carry }
}

fn snapping(stroke: Stroke) -> Pose {
  Pose {
    at: stroke.flick.at,
    heading: stroke.flick.heading,
    back: exp(-stroke.age * 20) * 0.7 - 0.15,
    opacity: smoothstep(stroke_seconds, 0.1, stroke.age),
  }
}

fn Pose.color_at(self, at: Vec2, light: Light) -> Rgb {
  (ahead, aside) = ((at - @at).dot(@heading), (at - @at).cross(@heading).abs())
  outline = flukes(-ahead - @back, aside)
  glass = (glow(outline, 0.012 + light.pixel) + light.coverage(outline) * 0.22)
    * smoothstep(-1.6, -0.6, ahead + @back)

  to_dot = vec2((fract(ahead * 4 - light.time * 2) - 0.5) / 4, aside - span / 2).length()
  dots = light.coverage(to_dot - 0.035) * saturate(ahead * 9) * saturate((@carry - ahead) * 0.7)
  rgb(0.8, 1.1, 1.2) * (glass + dots)
}

// Roughly the distance to the tail's outline, measured from the middle of its trailing edge.
fn flukes(behind: F32, aside: F32) -> F32 {
  spread = aside / 0.8
  trailing = 0.03 + exp(-aside * 14) * 0.12 - spread.powi(4) * 0.14
  leading = 0.52 - spread * 0.2 - spread.powi(3) * 0.43
  blades = max(trailing - behind, (behind - leading) * 0.75)
  stalk = max(aside - 0.06 - behind * behind * 0.1, 0.3 - behind)
  min(blades, stalk)
}
