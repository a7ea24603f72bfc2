// The pool and all that's in it. app.stet calls these methods, and picture.stet draws the result.
import shading { Camera2d }
import ./rules/basin { step_seconds }
import ./scene/framing

pub type World { pub readonly camera: Camera2d, pub readonly time: F64 = 0.0 }

// `aspect` is the window's width over its height.
pub fn World.new(aspect: F32) -> World { World { camera: framing.camera(aspect) } }

pub fn World.resize(edit self, aspect: F32) { @camera = framing.camera(aspect) }

pub fn World.step(edit self) { @time += step_seconds }
