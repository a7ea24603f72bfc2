// Draws the world, from far to near.
import browser
import graphics { Frame, RenderPass, Texture }
import shading { transparent }
import ./scene/backdrop
import ./scene/bubbles
import ./scene/hoop_look
import ./scene/lens
import ./scene/light { Light }
import ./scene/ring_look
import ./scene/tail_look
import ./world { World }

pub fn draw(world: World, canvas: HTMLCanvasElement) {
  var frame = Frame.new(canvas)
  light = Light(world.game.time(), world.camera, world.camera.size.y / F32(frame.height))
  behind = frame.render_to_texture(frame.width, frame.height, transparent, (edit pass) => {
    draw_behind(edit pass, world, light)
  })

  scene = frame.render_to_texture(frame.width, frame.height, transparent, (edit pass) => {
    draw_slice(edit pass, world, behind, light)
  })

  lens.show(frame, scene)
}

// What lies behind the slice has a pass of its own, so that the things in the slice can bend it.
fn draw_behind(edit pass: RenderPass, world: World, light: Light) {
  pass.camera = world.camera
  pass.fill(pixel => backdrop.color_at(pixel.position_2d(), 0, light))
}

fn draw_slice(edit pass: RenderPass, world: World, behind: Texture, light: Light) {
  game = world.game
  pass.camera = world.camera
  pass.fill(pixel => behind.sample(pixel.uv).rgb())
  hoop_look.draw(edit pass, game.hoop, game.progress(), :far, light)
  ring_look.draw(edit pass, game.pool.rings, light)
  bubbles.draw(edit pass, game.pool, behind, light)
  hoop_look.draw(edit pass, game.hoop, game.progress(), :near, light)
  tail_look.draw(edit pass, world.tail, light)
}
