// Draws the world, from far to near.
import browser
import graphics { Frame }
import shading { transparent }
import ./scene/backdrop
import ./scene/lens
import ./scene/light { Light }
import ./world { World }

pub fn draw(world: World, canvas: HTMLCanvasElement) {
  var frame = Frame.new(canvas)
  light = Light(F32(world.time), world.camera, world.camera.size.y / F32(frame.height))
  scene = frame.render_to_texture(frame.width, frame.height, transparent, (edit pass) => {
    pass.camera = world.camera
    pass.fill(pixel => backdrop.color_at(pixel.position_2d(), 0, light))
  })

  lens.show(frame, scene)
}
