// Draws each ring as two spirals, with a ghost of the rest of it curving out of the slice.
import gpu
import graphics { RenderPass }
import shading { Quad, Rgb, Vec2, ln, rgb, saturate, sin, smoothstep, vec2 }
import ../rules/air { Air }
import ../rules/bubble { radius_of }
import ../rules/ring { Ring, turn }
import ../rules/whirl { Pull, strongest_pull }
import ./bubbles
import ./light { Light }
import ./shapes { ellipse, glow }

const spiral_radius: F32 = 0.75

// Rings take these colors in turn. None is yellow, which is kept for air that has scored.
const hues: [Rgb; _] = [
  rgb(1, 0.12, 0.42), rgb(0.05, 1, 0.6), rgb(0.5, 0.2, 1.3), rgb(0.1, 0.7, 1.3),
]

data Spiral { at: Vec2, turn: F32, strength: F32, hue: Rgb, age: F32 }

// `girth` is the radius of the tube of air, which is 0 for an empty ring.
data Ghost { center: Vec2, arm: Vec2, color: Rgb, girth: F32 }

fn spirals_of(rings: [Ring]) -> List<Spiral> {
  var spirals = List<Spiral>()
  for ring in rings {
    for side, whirl in ring.whirls {
      spirals.push(Spiral {
        at: whirl.at,
        turn: turn(side),
        strength: strength_of(whirl.pull),
        hue: hue(ring.number),
        age: ring.age,
      })
    }
  }

  spirals
}

pub fn hue(ring_number: Int) -> Rgb { hues[ring_number.floor_mod(hues.size)] }

fn strength_of(pull: Pull) -> F32 { F32(pull) / strongest_pull }

pub fn draw(edit pass: RenderPass, rings: [Ring], light: Light) {
  pass.draw_quads(
    gpu.Buffer.of(spirals_of(rings)),
    :add,
    spiral => Quad.square(spiral.at, spiral_radius),
    (pixel, spiral) => spiral.color_at(pixel.position_2d())
      .with_alpha(wetness(pixel.position_2d())),
  )
  pass.draw_quads(
    gpu.Buffer.of(rings.map(ghost_of)),
    :add,
    ghost => Quad.stroke(ghost.center - ghost.arm, ghost.center + ghost.arm, 0.55),
    (pixel, ghost) => ghost.color_at(pixel.position_2d(), light)
      .with_alpha(wetness(pixel.position_2d())),
  )
}

fn wetness(at: Vec2) -> F32 { smoothstep(0, 0.3, at.y) }

fn Spiral.color_at(self, at: Vec2) -> Rgb {
  offset = (at - @at) / spiral_radius
  distance = offset.length()

  // The arms turn more slowly as the ring gets older.
  angle = offset.y.atan2(offset.x + 0.0001) * @turn - ln(1 + @age * 0.4) * 22
  arms = saturate(sin(angle * 2 + ln(distance + 0.15) * 15)).powi(3) * smoothstep(1, 0, distance)
  brightness = smoothstep(0.03, 0.6, @strength) * smoothstep(0, 0.15, @age)
  ((@hue + 0.12) * arms + (@hue + 0.4) * glow(distance, 0.1) * 2) * brightness
}

fn ghost_of(ring: Ring) -> Ghost {
  air = Air { silver: ring.silver(), gold: ring.gold() }
  empty = hue(ring.number) * (strength_of(ring.pull()) * 0.45)
  color = empty.mix(bubbles.color_of(air) * 0.55, smoothstep(0, 10, F32(air.units())))
  Ghost { center: ring.center(), arm: ring.arm(), color, girth: min(radius_of(air) * 0.2, 0.1) }
}

fn Ghost.color_at(self, at: Vec2, light: Light) -> Rgb {
  across = @arm.normalize_or_zero()
  offset = vec2((at - @center).dot(across), (at - @center).cross(across))
  distance = ellipse(offset, vec2(@arm.length() + 0.01, 0.3)).abs()
  girth = @girth * (1 + sin(offset.x * 13 + offset.y * 9 + light.time * 9) * 0.14)
  @color * (
    glow(distance - girth, max(0.014, light.pixel)) * 0.75 + light.coverage(distance - girth) * 0.3
  )
}
