// A mother dolphin and her calf.
import shading { Vec2, sin, vec2 }
import ../rules/game { Game }
import ./dolphin { Dolphin }

pub type Pod { pub readonly mother: Dolphin, pub readonly calf: Dolphin }

pub fn Pod.new() -> Pod {
  Pod {
    mother: Dolphin { length: 3.8, at: vec2(-3.2, 1.3), heading: 0.5 },
    calf: Dolphin { length: 2.1, at: vec2(-5, 3.2), heading: 0.2 },
  }
}

pub fn Pod.step(edit self, game: Game) {
  @mother.swim(tour(game.time(), game.half_width), 2.2)
  beside_mother = @mother.at + vec2(0, 1)
  @calf.swim(beside_mother, ((beside_mother - @calf.at).length() * 1.5).clamp(1.5, 4))
}

// A point that wanders round the pool in a figure of eight.
fn tour(time: F32, half_width: F32) -> Vec2 {
  vec2(sin(time * 0.4) * min(half_width * 0.75, 8), 3.6 + sin(time * 0.8) * 1.9)
}
