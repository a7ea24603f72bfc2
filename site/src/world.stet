// The pool and all that's in it. app.stet calls these methods, and picture.stet draws the result.
import shading { Camera2d }
import ./rules/game { Game }
import ./scene/framing

pub type World { pub readonly camera: Camera2d, pub readonly game: Game }

// `aspect` is the window's width over its height.
pub fn World.new(aspect: F32, seed: Int) -> World {
  camera = framing.camera(aspect)
  World { camera, game: Game(camera.size.x / 2, seed) }
}

pub fn World.resize(edit self, aspect: F32) {
  @camera = framing.camera(aspect)
  @game.half_width = @camera.size.x / 2
}

pub fn World.step(edit self) { _ = @game.step() }
