// Draws the air, both loose and held. Each bubble is a small lens with a bright rim.
import gpu
import graphics { RenderPass, Texture }
import shading { Quad, Rgb, Rgba, Vec2, direction, rgb, saturate, sin, smoothstep, vec2 }
import ../rules/air { Air }
import ../rules/bubble { radius_of }
import ../rules/pool { Pool }
import ./framing
import ./light { Light }
import ./shapes { glow }

pub const silver: Rgb = rgb(0.95, 1.35, 1.55)
pub const gold: Rgb = rgb(2.8, 1.35, 0.16)

// A bubble is longer in the direction of `stretch`, by that share of its radius.
data Shape { at: Vec2, radius: F32, color: Rgb, stretch: Vec2, cloudiness: F32 }

pub fn color_of(air: Air) -> Rgb { silver.mix(gold, gold_share(air)) }

fn gold_share(air: Air) -> F32 { F32(air.gold) / F32(max(air.units(), 1)) }

pub fn draw(edit pass: RenderPass, pool: Pool, behind: Texture, light: Light) {
  pass.draw_quads(
    gpu.Buffer.of(shapes_in(pool)),
    :alpha,
    shape => Quad.square(shape.at, shape.radius * 1.4 + light.pixel),
    (pixel, shape) => shape.color_at(pixel.position_2d(), behind, light),
  )
}

fn shapes_in(pool: Pool) -> List<Shape> {
  var all = pool.bubbles.map(loose => {
    wobble = min(loose.radius(), 0.2) * (0.7 + sin(loose.age * 11) * 0.6)
    Shape(loose.air, loose.at, direction(sin(loose.age * 5) * 0.4) * wobble, 0.1)
  })

  for ring in pool.rings {
    for side, whirl in ring.whirls {
      tumble = direction(ring.age * (F32(side) - 0.5) * -16) * 0.1
      if not whirl.cargo.is_empty() { all.push(Shape(whirl.cargo, whirl.at, tumble, 0.3)) }
    }
  }

  all
}

fn Shape.new(air: Air, at: Vec2, stretch: Vec2, cloudiness: F32) -> Shape {
  Shape {
    at,
    radius: radius_of(air),
    color: color_of(air),
    stretch,
    cloudiness: cloudiness + gold_share(air) * 0.15,
  }
}

fn Shape.color_at(self, at: Vec2, behind: Texture, light: Light) -> Rgba {
  offset = (at - @at) / @radius
  squeezed =
    offset * (1 + @stretch.length() / 2) - @stretch * offset.dot(@stretch.normalize_or_zero())
  from_center = squeezed.length()

  // Air in water shrinks what's seen through it, and mirrors the light at its edge.
  through = behind.sample(framing.to_window(light.camera, @at + squeezed * (@radius * 4))).rgb()
  rim = saturate(from_center).powi(5) * (0.65 - squeezed.y * 0.3)
  glint = glow((squeezed - vec2(0.3, -0.45)).length(), 0.22) * 2.2
  bounce = glow(from_center - 0.66, 0.12) * smoothstep(0.3, 0.7, squeezed.y) * 0.35
  color = through.mix(@color, saturate(@cloudiness + rim + bounce)) + glint
  color.with_alpha(light.coverage((from_center - 1) * @radius))
}
