// Brief specks of light: spray that falls through the air, and glitter that hangs in the water.
import gpu
import graphics { RenderPass }
import math { tau }
import random { Rng }
import shading { Quad, Rgb, Vec2, direction, smoothstep }
import ../rules/basin { step_seconds }
import ./light { Light }

const gravity: F32 = 7.5

// `life` is how many seconds it has left.
data Spark { at: Vec2, velocity: Vec2, color: Rgb, life: F32 }

// Sparks fly out of a burst at up to `spread` meters a second, on top of its own `velocity`.
pub data Burst { at: Vec2, count: Int, color: Rgb, spread: F32, velocity: Vec2 = Vec2.zero() }

pub type Sparks { all: List<Spark> = [], rng: Rng }

pub fn Sparks.new() -> Sparks { Sparks { rng: random.new(1) } }

pub fn Sparks.places(self) -> List<Vec2> { @all.map(spark => spark.at) }

pub fn Sparks.add(edit self, burst: Burst) {
  for _ in 0..burst.count {
    (turn, speed) = @rng.float32_pair()
    velocity = burst.velocity + direction(turn * tau) * (speed.sqrt() * burst.spread)
    @all.push(Spark { at: burst.at, velocity, color: burst.color, life: F32(0.6 + @rng.float()) })
  }
}

pub fn Sparks.step(edit self) {
  for edit spark in @all {
    if spark.at.y <= 0 {
      spark.velocity.y += gravity * step_seconds
    } else {
      spark.velocity *= 0.95
    }

    spark.at += spark.velocity * step_seconds
    spark.life -= step_seconds
  }

  @all.retain(spark => spark.life > 0)
}

pub fn Sparks.draw(self, edit pass: RenderPass, light: Light) {
  pass.draw_quads(
    gpu.Buffer.of(@all),
    :add,
    spark => Quad.stroke(
      spark.at - spark.velocity * 0.025,
      spark.at,
      light.pixel + spark.life * 0.012,
    ),
    (pixel, spark) => spark.color.with_alpha(
      smoothstep(0.5, 0.15, (pixel.uv - 0.5).length()) * min(spark.life * 3, 1.4)
    ),
  )
}
