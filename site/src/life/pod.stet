// A mother dolphin and her calf.
import shading { Vec2, direction, vec2 }
import ../rules/game { Game }
import ./dolphin { Dolphin }
import ./mother { Mother }

// The mother takes her turn once the viewer has been still for this long.
const steps_of_patience = 900

pub type Pod { pub readonly mother: Mother, pub readonly calf: Dolphin, steps_to_wait: Size = 0 }

pub fn Pod.new() -> Pod {
  Pod { mother: Mother(), calf: Dolphin { length: 2.1, at: vec2(-5, 3.2), heading: 0.2 } }
}

pub fn Pod.make_way(edit self) { @steps_to_wait = steps_of_patience }

pub fn Pod.is_playing(self) -> Bool { @steps_to_wait == 0 }

pub fn Pod.celebrate(edit self) { @mother.wants_to_leap = true }

pub fn Pod.step(edit self, edit game: Game) {
  @steps_to_wait = max(@steps_to_wait - 1, 0)
  @mother.step(edit game, @is_playing())
  goal = @calf_goal(game)
  @calf.swim(goal, ((goal - @calf.at).length() * 1.2).clamp(1.6, max(@mother.body.speed, 3)))
}

// The calf circles the viewer's newest ring. Otherwise it circles its mother, or races her.
fn Pod.calf_goal(self, game: Game) -> Vec2 {
  var center = @mother.body.at + @mother.body.velocity() * 0.6
  if not @is_playing() and game.pool.rings.last() is some(ring) { center = ring.center() }
  goal = center + direction(game.time() * 0.8) * vec2(2.8, 1.2)
  vec2(goal.x.clamp(1.5 - game.half_width, game.half_width - 1.5), min(goal.y, 7))
}
