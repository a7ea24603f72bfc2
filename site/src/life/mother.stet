// The mother dolphin's mind. Left alone, she plays the game by the same rules as the viewer. While
// the viewer plays, she only brings air, and in a trial not even that.
import shading { Vec2, mix, sin, vec2 }
import ../rules/basin { shallows }
import ../rules/game { Game }
import ../rules/ring { Flick }
import ./dolphin { Dolphin }

// In each lap she roams, comes up to breathe or leap, and dives. Then she escorts the ring that has
// this number.
type Plan = roam(to: Vec2) | breathe(at: Vec2) | leap(way: F32) | dive | escort(Int)

// She drops any plan that has taken this long.
const most_steps_for_a_plan = 600

const bubbles_in_a_breath = 22

// She sends a fresh ring after one whose pull has fallen to this.
const tired_pull = 1500

// `steps` counts from the start of her plan.
pub type Mother {
  pub readonly body: Dolphin,
  pub wants_to_leap: Bool = false,
  plan: Plan = :dive,
  steps: Int = 0,
}

pub fn Mother.new() -> Mother {
  Mother { body: Dolphin { length: 3.8, at: vec2(-3.2, 1.3), heading: 0.5 } }
}

pub fn Mother.step(edit self, edit game: Game, is_her_turn: Bool) {
  @steps += 1
  match @plan {
    :roam(to) => @roam(game, to)
    :breathe(at) => @body.swim(at, 3)
    :leap(way) => @body.charge_upward(way, 5.6)
    :dive => @dive(edit game, is_her_turn)
    :escort(number) => if is_her_turn { @escort(edit game, number) } else { @swim_off(game) }
  }

  if @body.at.y < 0.1 { @begin(:dive) }
  if @steps > most_steps_for_a_plan { @swim_off(game) }
}

pub fn Mother.leaping_way(self) -> F32? {
  if @plan is :leap(way) { way } else { none }
}

fn Mother.begin(edit self, plan: Plan) { (@plan, @steps) = (plan, 0) }

// She makes for the side of the pool that she's facing.
fn Mother.swim_off(edit self, game: Game) {
  x = min(game.half_width - 1, 7.5).copysign(@body.velocity().x)
  @begin(:roam(vec2(x, 5.5 + sin(game.time()) * 1.3)))
}

fn Mother.roam(edit self, game: Game, to: Vec2) {
  @body.swim(to, 2.6)
  if (to - @body.at).length() > 1.5 { return }
  if replace(edit @wants_to_leap, false) {
    @begin(:leap(-to.x.sign()))
  } else {
    // She comes up short of the hoop, so that she goes down again near it.
    @begin(:breathe(vec2(mix(game.hoop.at.x, @body.at.x, 0.3), -0.6)))
  }
}

fn Mother.dive(edit self, edit game: Game, is_her_turn: Bool) {
  @body.swim(game.hoop.at, 1.3)
  beak = @body.beak()
  if beak.y < shallows - 0.3 { return }
  if game.trial is not none { return @swim_off(game) }

  heading = (game.hoop.at - beak).normalize_or_zero()
  for _ in 0..bubbles_in_a_breath { game.blow(beak + heading * 0.2) }
  if is_her_turn { @send_ring(edit game, beak + heading * 0.3) } else { @swim_off(game) }
}

// She keeps her beak just behind the ring, ready to pass its cargo on.
fn Mother.escort(edit self, edit game: Game, number: Int) {
  ring = copy (game.pool.rings.first_where(it => it.number == number) else return @swim_off(game))
  is_over = ring.center().y > game.hoop.at.y - 0.3 or (ring.age > 2 and ring.silver() == 0)
  if is_over { return @swim_off(game) }

  gap = (ring.center() - @body.beak()).length()
  @body.swim(ring.center(), ((gap - 0.5) * 1.2).clamp(0.3, 2.5))
  if ring.pull() < tired_pull and gap < 2 {
    @send_ring(edit game, ring.center() - (game.hoop.at - ring.center()).normalize_or_zero() * 0.6)
  }
}

fn Mother.send_ring(edit self, edit game: Game, at: Vec2) {
  @begin(:escort(game.pool.flicks))
  game.flick(Flick { at, heading: (game.hoop.at - at).normalize_or_zero() })
}
