// The game: a pool, two jars that leak air into it, and one hoop after another to fill.
import random { Rng }
import shading { Vec2, mix, vec2 }
import ./basin { shallows, step_seconds }
import ./course
import ./event { Event }
import ./hoop { Hoop }
import ./motion
import ./pool { Pool }
import ./ring { Flick }
import ./spin { spins, spins_a_step_later }

// A full hoop stays for this many steps, so that the rest of a cargo can follow through it.
const steps_to_linger = 150

// The jars take turns. Each gurgles once in this many steps.
const jar_period = 420

// `filled` is the points that have been scored in this round.
pub type Game {
  pub half_width: F32,
  pub readonly pool: Pool = Pool(),
  pub readonly hoop: Hoop,
  pub readonly round: Size = 0,
  pub readonly filled: Int = 0,
  steps: Size = 0,
  steps_full: Int = 0,
  events: List<Event> = [],
  rng: Rng,
}
  // A game keeps its score and its air from round to round.
  claim every method { @pool.tally.follows(old @pool.tally) }
  // Only points fill a hoop.
  claim 0 <= @filled <= @pool.tally.score
  claim every pub method except [step] { @round == old @round and @filled == old @filled }
  // Only a step weakens a ring, and only a flick sends one away.
  claim every method except [step, flick] { spins(@pool.rings) == spins(old @pool.rings) }

pub fn Game.new(half_width: F32, seed: Int) -> Game {
  Game { half_width, hoop: course.hoop_for(0, 0, half_width), rng: random.new(seed) }
}

// The seconds that have passed. They start again every 110 minutes, before an F32 gets too coarse
// to move things smoothly.
pub fn Game.time(self) -> F32 { F32(@steps % (110 * 60 * 60)) * step_seconds }

pub fn Game.goal(self) -> Int { course.goal(@round) }

pub fn Game.progress(self) -> F32 { min(F32(@filled) / F32(@goal()), 1) }

pub fn Game.is_hoop_full(self) -> Bool { @filled >= @goal() }

// Where the jars' mouths are.
pub fn Game.jars(self) -> [Vec2; 2] {
  x = min(@half_width * 0.8, 8)
  [vec2(-x, shallows), vec2(x, shallows)]
}

pub fn Game.flick(edit self, flick: Flick) {
  @pool.flick(flick)
  @events.push(:flicked(flick))
}

// Blows one small bubble near this place, or in the shallows above it if it's any deeper.
pub fn Game.blow(edit self, near: Vec2) {
  claim before Pool.blow(at: place) { not place.y > shallows }

  (x, y) = @rng.float32_pair()
  at = vec2(near.x + (x - 0.5) * 0.8, near.y.clamp(0.9, shallows) - y * 0.3)
  @pool.blow(1 + @rng.below(2), at)
}

// Moves on by one step, and returns all that has happened since the last.
pub fn Game.step(edit self) -> List<Event> {
  // All air, loose or held, is judged by the hoop that the viewer sees.
  claim before Pool.move_bubble(hoop: judge) { identical(judge, old @hoop) }
  claim before Pool.move_whirl(hoop: judge) { identical(judge, old @hoop) }

  // Only a move scores, so no air jumps past that hoop by merging, splitting or being caught.
  claim before Pool.merge(now, earlier, later) {
    now.bubbles.get(earlier) is some(a)
      and now.bubbles.get(later) is some(b)
      and are_on_one_side(old @hoop, a.at, b.at)
  }

  claim before Pool.split(now, index, apart) {
    now.bubbles.get(index) is some(whole)
      and are_on_one_side(old @hoop, whole.at - apart, whole.at + apart)
  }

  claim before Pool.feed(now, id, index) {
    now.bubbles.get(index) is some(loose)
      and now.rings.get(id.ring) is some(catcher)
      and are_on_one_side(old @hoop, loose.at, catcher.whirls[id.side].at)
  }

  // Every whirl fades by just its pace, and no ring is dropped early, sent away or called back.
  claim spins(@pool.rings) == spins_a_step_later(old @pool.rings)

  // Each point goes into the hoop, which gives way to the next only when it's full.
  spec earlier_points = old (@pool.tally.score - @filled)
  claim if @round == old @round { @filled == @pool.tally.score - earlier_points }
  claim if @round != old @round {
    @pool.tally.score - earlier_points >= course.goal(old @round)
  }

  claim if @round != old @round { @round == old @round + 1 and @filled == 0 }

  @steps += 1
  @leak_from_jars()
  score_before = @pool.tally.score
  motion.step(edit @pool, @hoop, edit @events)
  @filled += @pool.tally.score - score_before
  if @is_hoop_full() { @finish_round() }

  home = course.hoop_for(@round, @time(), @half_width)
  @hoop = Hoop {
    at: @hoop.at + (home.at - @hoop.at) * 0.02,
    radius: mix(@hoop.radius, home.radius, 0.02),
  }

  replace(edit @events, [])
}

spec fn are_on_one_side(hoop: Hoop, a: Vec2, b: Vec2) -> Bool {
  (a.y < hoop.at.y) == (b.y < hoop.at.y)
}

fn Game.leak_from_jars(edit self) {
  claim before Pool.blow(at: place) { not place.y > shallows }

  for index, mouth in @jars() {
    is_gurgling = (@steps + index * jar_period / 2) % jar_period < 130
    if @rng.chance(if is_gurgling { 0.14 } else { 0.02 }) {
      @pool.blow(1 + @rng.below(3), mouth + vec2(F32(@rng.float() - 0.5) * 0.3, 0))
    }
  }
}

fn Game.finish_round(edit self) {
  if @steps_full == 0 { @events.push(:filled(@hoop)) }
  @steps_full += 1
  if @steps_full == steps_to_linger { (@round, @filled, @steps_full) = (@round + 1, 0, 0) }
}
