// The calf's mind. It practices small rings of its own, chases the viewer's, and copies its
// mother's leaps.
import shading { Vec2, direction, sin, vec2 }
import ../rules/game { Game }
import ../rules/ring { Flick }
import ./dolphin { Dolphin }
import ./mother { Mother }

const practice_pull = 2500
const steps_between_rings = 270

// It makes no ring this near to another, where it might spoil a delivery.
const elbow_room: F32 = 4

pub type Calf { pub readonly body: Dolphin, steps_since_ring: Int = 150 }

pub fn Calf.new() -> Calf {
  Calf { body: Dolphin { length: 2.2, at: vec2(2.5, 3.2), heading: 0.2 } }
}

pub fn Calf.step(edit self, edit game: Game, mother: Mother, is_their_turn: Bool) {
  @steps_since_ring += 1
  if mother.leaping_way() is some(way) and @body.at.x * way < game.half_width - 4 {
    @body.charge_upward(way, 4.6)
  } else if not is_their_turn and game.pool.rings.last() is some(ring) {
    @body.swim(in_view(ring.center() + direction(game.time() * 0.7) * vec2(3.6, 2), game), 2.2)
  } else {
    angle = game.time() * 0.33 + 1
    @body.swim(in_view(vec2(sin(angle) * 7, 3.8 + sin(angle * 2.3) * 2), game), 1.9)
    if is_their_turn { @practice(edit game) }
  }
}

fn in_view(place: Vec2, game: Game) -> Vec2 {
  vec2(place.x.clamp(1.5 - game.half_width, game.half_width - 1.5), place.y.clamp(1, 7))
}

// The ring comes off its tail, so it goes the opposite way to the calf.
fn Calf.practice(edit self, edit game: Game) {
  if @steps_since_ring < steps_between_rings { return }
  at = @body.spine_at(1)
  is_crowded =
    game.pool.rings.any(ring => ring.age < 6 and (ring.center() - at).length() < elbow_room)
  if is_crowded or in_view(at, game) != at { return }

  game.flick(Flick { at, heading: -direction(@body.heading), pull: practice_pull })
  @steps_since_ring = 0
}
