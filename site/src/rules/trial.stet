// The five trials. Each is played on one breath, with a few flicks and a hoop that stays put.
import json { Json }
import shading { Vec2, vec2 }
import ./basin { shallows }
import ./current { Current, flowing, still }
import ./hoop { Hoop }

// The units of air that a trial starts with.
pub const full_breath = 100

// Breathing in reaches this many meters from the air spot.
pub const breath_reach: F32 = 2

// Measures are in meters, and x runs rightward from the middle. `depth` and `width` are the hoop's.
pub table Trial | spot_x: F32 | hoop_x: F32 | depth: F32 | width: F32 | current: Current
    | flicks: Size | goal: Size {
  first  | 0  | 0    | 7.4 | 3.6 | still   | 3 | 40
  second | -2 | 2    | 7.4 | 3.2 | still   | 4 | 50
  third  | 0  | 0    | 7.4 | 2.8 | flowing | 4 | 60
  fourth | 3  | -2.5 | 7   | 2.4 | still   | 4 | 70
  fifth  | 3  | -2   | 7.8 | 2.4 | flowing | 5 | 80
}

Trial is Json

pub fn Trial.number(self) -> Int { Int(self) + 1 }

pub fn Trial.next(self) -> Trial? { Trial.all.get(Int(self) + 1) }

// Where the breath comes out.
pub fn Trial.spot(self) -> Vec2 { vec2(@spot_x, shallows) }

pub fn Trial.hoop(self) -> Hoop { Hoop { at: vec2(@hoop_x, @depth), radius: @width / 2 } }
