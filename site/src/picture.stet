// Draws the world, from far to near.
import browser
import gpu
import graphics { Frame, RenderPass, Texture }
import shading { transparent }
import ./rules/flow
import ./scene/backdrop
import ./scene/bubbles
import ./scene/dolphin_look
import ./scene/fish_look
import ./scene/hoop_look
import ./scene/lens
import ./scene/light { Light }
import ./scene/motes { Motes }
import ./scene/reef { Reef }
import ./scene/ring_look
import ./scene/ruins
import ./scene/silk { Silk }
import ./scene/tail_look
import ./scene/trial_look
import ./scene/warning_look
import ./scene/waves
import ./world { World }

// The parts of the picture that stay on the GPU from frame to frame. Nothing in the game depends on
// them.
pub type Picture { silk: Silk, motes: Motes, reef: Reef }

pub fn Picture.new() -> Picture { Picture { silk: Silk(), motes: Motes(), reef: Reef() } }

pub fn Picture.step(edit self, world: World) {
  rings = world.game.pool.rings
  eddies = gpu.Buffer.of(flow.eddies_of(rings))
  @silk.step(rings, eddies, world.game.current())
  @motes.step(eddies, world.game.current())
}

pub fn Picture.draw(self, world: World, canvas: HTMLCanvasElement) {
  var frame = Frame.new(canvas)
  light = Light(world.game.time(), world.camera, world.camera.size.y / F32(frame.height))
  behind = frame.render_to_texture(frame.width, frame.height, transparent, (edit pass) => {
    draw_behind(edit pass, world, light)
  })

  scene = frame.render_to_texture(frame.width, frame.height, transparent, (edit pass) => {
    @draw_slice(edit pass, world, behind, light)
  })

  lens.show(frame, scene)
}

// What lies behind the slice has a pass of its own, so that the things in the slice can bend it.
fn draw_behind(edit pass: RenderPass, world: World, light: Light) {
  pass.camera = world.camera
  surface = gpu.Buffer.of(world.splashes.waves.profile(light.time))
  pass.fill(pixel => {
    at = pixel.position_2d()
    backdrop.color_at(at, waves.waterline(surface.items(), at.x), light)
  })

  ruins.draw(edit pass, world.game.jars(), light)
  fish_look.draw(edit pass, world.shoal.fish, light)
  dolphin_look.draw(edit pass, world.pod.calf.body, 0.25, light)
  dolphin_look.draw(edit pass, world.pod.mother.body, 0.08, light)
}

fn Picture.draw_slice(self, edit pass: RenderPass, world: World, behind: Texture, light: Light) {
  game = world.game
  pass.camera = world.camera
  pass.fill(pixel => behind.sample(pixel.uv).rgb())
  @reef.draw(edit pass, gpu.Buffer.of(flow.eddies_of(game.pool.rings)), light)
  if game.trial is some(trial) { trial_look.draw(edit pass, trial, light) }
  hoop_look.draw(edit pass, game.hoop, game.progress(), :far, light)
  @motes.draw(edit pass, light)
  @silk.draw(edit pass, light)
  world.splashes.ripples.draw(edit pass, light)
  ring_look.draw(edit pass, game.pool.rings, light)
  bubbles.draw(edit pass, game.pool, behind, light)
  warning_look.draw(edit pass, game.pool.rings, light)
  hoop_look.draw(edit pass, game.hoop, game.progress(), :near, light)
  world.splashes.sparks.draw(edit pass, light)
  tail_look.draw(edit pass, world.tail, light)
}
