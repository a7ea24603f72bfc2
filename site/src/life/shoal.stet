// Small fish that circle the columns. A ring tumbles them, and a dolphin scatters them.
import shading { Vec2, direction, random, smoothstep, vec2 }
import ../rules/basin { floor_depth, step_seconds }
import ../rules/flow { Eddy }
import ../rules/game { Game }

const count = 70

// `velocity` is the fish's own swimming, apart from the water's flow.
pub data Fish { at: Vec2, velocity: Vec2, length: F32 }

pub type Shoal { pub readonly fish: List<Fish> }

pub fn Shoal.new(game: Game) -> Shoal {
  Shoal {
    fish: List.filled_by(count, k => Fish {
      at: home(k, game),
      velocity: vec2(0.1, 0),
      length: 0.2 + random(k + 900) * 0.14,
    }),
  }
}

// Where a fish would like to be now.
fn home(number: Int, game: Game) -> Vec2 {
  center = game.jars()[number % 2] + vec2(0, 2.2 + random(number) * 1.5)
  lap = game.time() * 0.35 + random(number + 300) * 2.2 + F32(number % 2) * 2
  center + direction(lap) * vec2(1 + random(number + 600) * 1.2, 0.35)
}

pub fn Shoal.step(edit self, game: Game, threats: [Vec2]) {
  eddies = flow.eddies_of(game.pool.rings)
  for number, edit fish in @fish { fish.swim(home(number, game), threats, eddies) }
}

fn Fish.swim(edit self, goal: Vec2, threats: [Vec2], eddies: [Eddy]) {
  var wanted = (goal - @at) * (1.8 / (1 + (goal - @at).length()))
  for threat in threats {
    wanted += (@at - threat).normalize_or_zero() * (smoothstep(2, 0.4, (@at - threat).length()) * 5)
  }

  @velocity = @velocity.mix(wanted, 0.07)
  @at = flow.carry(eddies, @at, step_seconds) + @velocity * step_seconds
  @at.y = @at.y.clamp(0.3, floor_depth)
}
