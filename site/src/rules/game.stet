// The game: a pool, two jars that leak air into it, and one hoop after another to fill. In a
// trial, there's just one breath, a few flicks and one hoop.
import random { Rng }
import shading { Vec2, mix, vec2 }
import ./basin { shallows, step_seconds }
import ./course
import ./current { Current, still }
import ./event { Event }
import ./hoop { Hoop }
import ./motion
import ./pool { Pool, Tally, silver_within, without_silver_within }
import ./ring { Flick }
import ./spin { spins, spins_a_step_later }
import ./trial { Trial, breath_reach, full_breath }

// A full hoop stays for this many steps, so that the rest of a cargo can follow through it.
const steps_to_linger = 150

// The jars take turns. Each gurgles once in this many steps.
const jar_period = 420

// `filled` is the points that have been scored in this round. The open pool has no `trial`.
pub type Game {
  pub half_width: F32,
  pub readonly trial: Trial?,
  pub readonly pool: Pool = Pool(),
  pub readonly hoop: Hoop,
  pub readonly round: Size = 0,
  pub readonly filled: Int = 0,
  steps: Size = 0,
  steps_full: Int = 0,
  events: List<Event> = [],
  rng: Rng,
}
  // A game keeps its score and its air from round to round.
  claim every method except [breathe_in] { @pool.tally.follows(old @pool.tally) }
  // Only points fill a hoop.
  claim 0 <= @filled <= @pool.tally.score
  claim every pub method except [step] { @round == old @round and @filled == old @filled }
  // Only a step weakens a ring, and only a flick sends one away.
  claim every method except [step, step_open_pool, step_water, flick] {
    spins(@pool.rings) == spins(old @pool.rings)
  }
  // A trial keeps to its breath and its flicks, and its hoop stays put.
  claim every method { @trial == old @trial }
  claim if @trial is some(rules) { @pool.tally.blown <= 100 and @pool.flicks <= rules.flicks }
  claim if @trial is some(rules) { identical(@hoop, rules.hoop()) and @round == 0 }

pub fn Game.new(half_width: F32, seed: Int, trial: Trial? = none) -> Game {
  hoop = trial?.hoop() else course.hoop_for(0, 0, half_width)
  Game { half_width, trial, hoop, rng: random.new(seed) }
}

// The seconds that have passed. They start again every 110 minutes, before an F32 gets too coarse
// to move things smoothly.
pub fn Game.time(self) -> F32 { F32(@steps % (110 * 60 * 60)) * step_seconds }

pub fn Game.goal(self) -> Int { @trial?.goal else course.goal(@round) }

// The units that are still to be blown. It's none in the open pool, where air is endless.
pub fn Game.breath(self) -> Int? { @trial.map(_ => full_breath - @pool.tally.blown) }

pub fn Game.flicks_left(self) -> Int? { @trial.map(rules => rules.flicks - @pool.flicks) }

pub fn Game.can_flick(self) -> Bool { @flicks_left() != 0 }

pub fn Game.current(self) -> Current { @trial?.current else still }

pub fn Game.progress(self) -> F32 { min(F32(@filled) / F32(@goal()), 1) }

pub fn Game.is_hoop_full(self) -> Bool { @filled >= @goal() }

// Whether a trial has nothing left to score, or nothing left to carry it down.
pub fn Game.is_played_out(self) -> Bool {
  (@breath() == 0 and not @pool.has_silver()) or (not @can_flick() and @pool.rings.is_empty())
}

// The same, as the claims state it. Each unit that isn't breath or silver in the water has either
// scored or surfaced as silver.
pub spec fn Game.must_end(self) -> Bool {
  @trial is some(rules)
    and (@pool.tally.score + @pool.tally.surfaced.silver == 100
      or (@pool.flicks == rules.flicks and @pool.rings.is_empty()))
}

// Where the jars' mouths are.
pub fn Game.jars(self) -> [Vec2; 2] {
  x = min(@half_width * 0.8, 8)
  [vec2(-x, shallows), vec2(x, shallows)]
}

pub fn Game.flick(edit self, flick: Flick) {
  // A ring is refused only when a trial's flicks have all been used.
  spec is_refused = old (@trial is some(rules) and @pool.flicks == rules.flicks)
  claim if is_refused { identical(self, old self) } else { @pool.flicks == old @pool.flicks + 1 }

  if not @can_flick() { return }
  @pool.flick(flick)
  @events.push(:flicked(flick))
}

// Blows one small bubble near this place, or in the shallows above it if it's any deeper. In a
// trial it's blown near the air spot, and is no larger than the breath that's left.
pub fn Game.blow(edit self, near: Vec2) {
  claim before Pool.blow(at: place) { not place.y > shallows }
  claim before Pool.blow(at: place) {
    if old @trial is some(rules) { (place.x - rules.spot_x).abs() < 0.41 and place.y > 2.19 }
  }

  // Only an empty breath blows nothing.
  claim (@pool.tally.blown == old @pool.tally.blown)
    == (@trial is not none and old @pool.tally.blown == 100)

  source = @trial?.spot() else near
  (x, y) = @rng.float32_pair()
  at = vec2(source.x + (x - 0.5) * 0.8, source.y.clamp(0.9, shallows) - y * 0.3)
  units = 1 + @rng.below(2)
  @pool.blow(min(units, @breath() else units), at)
}

// Draws the loose silver around a trial's air spot back into the breath.
pub fn Game.breathe_in(edit self) {
  claim if old @trial is none { identical(self, old self) }

  // The breath gains just the silver that was loose within 2 m, and all other air stays put.
  spec was = old @pool
  claim if old @trial is some(rules) {
    @pool.tally.blown == was.tally.blown - silver_within(was.bubbles, vec2(rules.spot_x, 2.5), 2)
  }

  claim if old @trial is some(rules) {
    identical(@pool.bubbles, without_silver_within(was.bubbles, vec2(rules.spot_x, 2.5), 2))
  }

  // It costs no point and no flick, brings back no air that has surfaced, and touches no ring.
  claim @pool.tally == Tally { ..old @pool.tally, blown: @pool.tally.blown }
  claim @pool.flicks == old @pool.flicks and identical(@pool.rings, old @pool.rings)

  spot = @trial?.spot() else return
  @pool.take_back(spot, breath_reach)
  @events.push(:breathed_in(spot))
}

// Moves on by one step, and returns all that has happened since the last.
pub fn Game.step(edit self) -> List<Event> {
  // All air, loose or held, is judged by the hoop that the viewer sees.
  claim before Pool.move_bubble(hoop: judge) { identical(judge, old @hoop) }
  claim before Pool.move_whirl(hoop: judge) { identical(judge, old @hoop) }

  // Only a move scores, so no air jumps past that hoop by merging, splitting or being caught.
  claim before Pool.merge(now, earlier, later) {
    now.bubbles.get(earlier) is some(a)
      and now.bubbles.get(later) is some(b)
      and are_on_one_side(old @hoop, a.at, b.at)
  }

  claim before Pool.split(now, index, apart) {
    now.bubbles.get(index) is some(whole)
      and are_on_one_side(old @hoop, whole.at - apart, whole.at + apart)
  }

  claim before Pool.feed(now, id, index) {
    now.bubbles.get(index) is some(loose)
      and now.rings.get(id.ring) is some(catcher)
      and are_on_one_side(old @hoop, loose.at, catcher.whirls[id.side].at)
  }

  // Every whirl fades by just its pace, and no ring is dropped early, sent away or called back.
  claim spins(@pool.rings) == spins_a_step_later(old @pool.rings)

  // Each point goes into the hoop, which gives way to the next only when it's full.
  spec earlier_points = old (@pool.tally.score - @filled)
  claim if @round == old @round { @filled == @pool.tally.score - earlier_points }
  claim if @round != old @round {
    @pool.tally.score - earlier_points >= course.goal(old @round)
  }

  claim if @round != old @round { @round == old @round + 1 and @filled == 0 }

  // In a trial, the jars don't leak.
  claim if @trial is not none { @pool.tally.blown == old @pool.tally.blown }

  @steps += 1
  if @trial is none { @step_open_pool() } else { @step_water() }
  replace(edit @events, [])
}

spec fn are_on_one_side(hoop: Hoop, a: Vec2, b: Vec2) -> Bool {
  (a.y < hoop.at.y) == (b.y < hoop.at.y)
}

// Moves the rings and the air, and puts their points in the hoop. A trial's step is only this.
fn Game.step_water(edit self) {
  score_before = @pool.tally.score
  motion.step(edit @pool, @hoop, edit @events, current: @current())
  @filled += @pool.tally.score - score_before
  if @is_hoop_full() {
    if @steps_full == 0 { @events.push(:filled(@hoop)) }
    @steps_full += 1
  }
}

// ## The open pool's jars and rounds

fn Game.step_open_pool(edit self) {
  proved require @trial is none

  @leak_from_jars()
  @step_water()
  if @is_hoop_full() and @steps_full == steps_to_linger { @begin_next_round() }
  @drift_hoop()
}

fn Game.drift_hoop(edit self) {
  proved require @trial is none

  home = course.hoop_for(@round, @time(), @half_width)
  @hoop = Hoop {
    at: @hoop.at + (home.at - @hoop.at) * 0.02,
    radius: mix(@hoop.radius, home.radius, 0.02),
  }
}

fn Game.leak_from_jars(edit self) {
  proved require @trial is none
  claim before Pool.blow(at: place) { not place.y > shallows }

  for index, mouth in @jars() {
    is_gurgling = (@steps + index * jar_period / 2) % jar_period < 130
    if @rng.chance(if is_gurgling { 0.14 } else { 0.02 }) {
      @pool.blow(1 + @rng.below(3), mouth + vec2(F32(@rng.float() - 0.5) * 0.3, 0))
    }
  }
}

fn Game.begin_next_round(edit self) {
  proved require @trial is none

  (@round, @filled, @steps_full) = (@round + 1, 0, 0)
}
