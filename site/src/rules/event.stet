// What a step of the rules reports, for the picture and the sound to answer.
import shading { Vec2 }
import ./air { Air }
import ./hoop { Hoop }
import ./ring { Flick }

pub type Event =
  | flicked(Flick)
  | breathed_in(spot: Vec2)
  | passed(at: Vec2)
  | scored(at: Vec2, points: Int)
  | filled(Hoop)
  | surfaced(at: Vec2, air: Air)
