// The last steps of a frame, which make bright things glow and fit the light to the screen.
import graphics { Frame, Texture }
import shading { Rgb, Vec2, black, exp, noise, smoothstep, transparent, vec2 }

const glow_height = 200

pub fn show(take frame: Frame, scene: Texture) {
  width = (glow_height * frame.width / frame.height).clamp(1, 1024)
  bright = frame.render_to_texture(width, glow_height, transparent, (edit pass) => {
    pass.fill(
      pixel => highlights(scene, pixel.uv, vec2(0.25 / F32(width), 0.25 / F32(glow_height)))
    )
  })

  smeared = blur(edit frame, bright, vec2(1 / F32(width), 0))
  glow = blur(edit frame, smeared, vec2(0, 1 / F32(glow_height)))

  frame.render_to_screen(black, (edit pass) => pass.fill(pixel => {
    vignette = 1.35 - (pixel.uv - vec2(0.5, 0.4)).length_squared() * 0.9

    // A little grain keeps the dark water from showing bands.
    grain = 0.985 + noise(vec2(pixel.x, pixel.y) * 0.93) * 0.03
    color = (scene.sample(pixel.uv) + glow.sample(pixel.uv) * 0.45).rgb() * (vignette * grain)
    color.map(amount => max(1 - exp(-amount * 1.25), 0).pow(1.22))
  }))
}

// Four samples are averaged, so that a small spark doesn't flicker as it crosses the coarse pixels.
fn highlights(scene: Texture, uv: Vec2, spread: Vec2) -> Rgb {
  mirrored = spread * vec2(1, -1)
  sum = scene.sample(uv + spread)
    + scene.sample(uv - spread)
    + scene.sample(uv + mirrored)
    + scene.sample(uv - mirrored)
  color = sum.rgb() / 4
  color * smoothstep(0.7, 2.5, max(color.r, max(color.g, color.b)))
}

fn blur(edit frame: Frame, source: Texture, stride: Vec2) -> Texture {
  frame.render_to_texture(
    source.width,
    source.height,
    transparent,
    (edit pass) => pass.fill(pixel => {
      var sum = black
      for k in -6..=6 {
        sum += source.sample(pixel.uv + stride * (F32(k) * 1.4)).rgb() * exp(-F32(k * k) / 14)
      }

      sum / 6.5
    }),
  )
}
