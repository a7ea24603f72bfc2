// What a step of the rules reports, for the picture and the sound to answer.
import shading { Vec2 }
import ./air { Air }

pub type Event = passed(at: Vec2) | scored(at: Vec2, points: Int) | surfaced(at: Vec2, air: Air)
