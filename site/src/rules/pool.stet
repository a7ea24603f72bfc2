// All of the air in the pool, and the score. Other modules decide when bubbles meet, break or
// surface, but can change a Pool only through these methods, so its rules hold whatever they do.
import shading { Vec2 }
import ./air { Air }
import ./basin { above_floor, floor_depth }
import ./bubble { Bubble }
import ./hoop { Hoop }
import ./ring { Flick, Ring, Side }
import ./spin { spins }
import ./whirl { Whirl, capacity }

// No more rings than this stay, which limits the work in each frame.
const most_rings = 8

pub data Tally { blown: Int = 0, surfaced: Air = Air {}, score: Int = 0 }

// Whether nothing that had been counted has been forgotten since.
pub spec fn Tally.follows(self, earlier: Tally) -> Bool {
  @score >= earlier.score
    and @blown >= earlier.blown
    and @surfaced.silver >= earlier.surfaced.silver
    and @surfaced.gold >= earlier.surfaced.gold
}

// Names one whirl, by its ring's position in the pool's list.
pub data WhirlId { ring: Size, side: Side }

pub type Pool {
  pub readonly bubbles: List<Bubble> = [],
  pub readonly rings: List<Ring> = [],
  pub readonly tally: Tally = Tally {},
  pub readonly flicks: Int = 0,
}
  // Every unit that was ever blown is in a bubble, is in a ring, or has surfaced.
  claim @tally.blown == all_silver(@bubbles, @rings, @tally) + all_gold(@bubbles, @rings, @tally)
  // There's one point for each gold unit, so no unit has scored twice.
  claim @tally.score == all_gold(@bubbles, @rings, @tally)
  // No loose bubble is ever empty, or below the floor.
  claim every loose in @bubbles { not loose.air.is_empty() }
  claim every loose in @bubbles { not loose.at.y > floor_depth }
  // Eight rings is the limit, not counting those that are going.
  claim count_staying(@rings) <= 8
  // Every ring came from a flick that was counted.
  claim @rings.size <= @flicks
  claim every method except [flick] { @flicks == old @flicks }
  // No count falls, except when air is taken back, and each has only its own ways to change.
  claim every method except [take_back] { @tally.follows(old @tally) }
  claim every method except [blow, take_back] { @tally.blown == old @tally.blown }
  claim every method except [surface] { @tally.surfaced == old @tally.surfaced }
  claim every method except [move_bubble, move_whirl] { @tally.score == old @tally.score }
  // Nothing else weakens a ring, takes it out or sends it away.
  claim every method except [fade, drop_spent_rings, flick] { spins(@rings) == spins(old @rings) }

spec fn all_silver(bubbles: [Bubble], rings: [Ring], tally: Tally) -> Int {
  bubbles.sum(bubble => bubble.air.silver)
    + rings.sum(ring => ring.whirls[0].cargo.silver + ring.whirls[1].cargo.silver)
    + tally.surfaced.silver
}

spec fn all_gold(bubbles: [Bubble], rings: [Ring], tally: Tally) -> Int {
  bubbles.sum(bubble => bubble.air.gold)
    + rings.sum(ring => ring.whirls[0].cargo.gold + ring.whirls[1].cargo.gold)
    + tally.surfaced.gold
}

spec fn silver_in(ring: Ring) -> Int { ring.whirls[0].cargo.silver + ring.whirls[1].cargo.silver }

spec fn count_staying(rings: [Ring]) -> Int { rings.count(ring => not ring.is_sent_away) }

pub fn Pool.new() -> Pool {
  claim result.tally.blown == 0

  Pool {}
}

pub fn Pool.whirl(self, id: WhirlId) -> Whirl { @rings[id.ring].whirls[id.side] }

pub fn Pool.loose_units(self) -> Int { @bubbles.sum(bubble => bubble.air.units()) }

pub fn Pool.held_units(self) -> Int { @rings.sum(ring => ring.units()) }

pub fn Pool.has_silver(self) -> Bool {
  @bubbles.sum(bubble => bubble.air.silver) + @rings.sum(ring => ring.silver()) > 0
}

// However often the same air goes through the hoop, it can't earn more points than it has units.
pub proof fn score_never_passes_the_air_blown(pool: Pool) {
  claim pool.tally.score <= pool.tally.blown
}

// ## Bubbles

// This is the only way that air comes into the pool.
pub fn Pool.blow(edit self, units: Size, at: Vec2) {
  claim @tally == Tally { ..old @tally, blown: @tally.blown }
  claim @tally.blown == old @tally.blown + units
  claim if units > 0 and at.y <= floor_depth {
    @bubbles.last() is some(new) and identical(new.at, at) and new.air.silver == units
  }

  if units == 0 { return }
  @bubbles.push(Bubble { air: Air { silver: units }, at: above_floor(at) })
  @tally.blown += units
}

// Takes the silver out of each loose bubble in reach, as if it had never been blown. Gold stays,
// since it would be blown again as silver, and could score twice.
pub fn Pool.take_back(edit self, spot: Vec2, reach: F32) {
  claim @tally == Tally { ..old @tally, blown: @tally.blown }
  claim @tally.blown == old @tally.blown - silver_within(old @bubbles, spot, reach)
  claim identical(@bubbles, without_silver_within(old @bubbles, spot, reach))

  for edit loose in @bubbles {
    if (loose.at - spot).length() <= reach { @tally.blown -= replace(edit loose.air.silver, 0) }
  }

  prove identical(@bubbles, (old @bubbles).map(loose => drained(loose, spot, reach)))
  @bubbles.retain(loose => not loose.air.is_empty())
}

pub spec fn silver_within(bubbles: [Bubble], spot: Vec2, reach: F32) -> Int {
  bubbles.sum(loose => if (loose.at - spot).length() <= reach { loose.air.silver } else { 0 })
}

// Each bubble keeps its place, and one that's left with no air is gone.
pub spec fn without_silver_within(bubbles: [Bubble], spot: Vec2, reach: F32) -> [Bubble] {
  bubbles.map(loose => drained(loose, spot, reach)).filter(loose => not loose.air.is_empty())
}

spec fn drained(loose: Bubble, spot: Vec2, reach: F32) -> Bubble {
  if (loose.at - spot).length() <= reach {
    Bubble { ..loose, air: Air { gold: loose.air.gold } }
  } else {
    loose
  }
}

// Returns the points that the move earns.
pub fn Pool.move_bubble(edit self, index: Size, velocity: Vec2, seconds: F32, hoop: Hoop) -> Size {
  spec before = old @bubbles[index]
  claim result
    == (if hoop.is_crossed(before.at, @bubbles[index].at) { before.air.silver } else { 0 })
  claim @tally.score == old @tally.score + result
  claim @tally == Tally { ..old @tally, score: @tally.score }

  edit bubble = @bubbles[index]
  to = above_floor(bubble.at + velocity * seconds)
  points = if hoop.is_crossed(bubble.at, to) { bubble.air.score() } else { 0 }
  bubble.at = to
  bubble.age += seconds
  @tally.score += points
  points
}

// The later bubble joins the earlier one, and the last in the list takes its position.
pub fn Pool.merge(edit self, earlier: Size, later: Size) {
  require earlier < later < @bubbles.size
  claim @tally == old @tally
  claim @bubbles[earlier].air.units()
    == old (@bubbles[earlier].air.units() + @bubbles[later].air.units())

  joining = @bubbles.swap_remove(later)
  edit bubble = @bubbles[earlier]
  bubble.air.add(joining.air)
  share = F32(joining.air.units()) / F32(bubble.air.units())
  bubble.at = above_floor(bubble.at.mix(joining.at, share))
}

// Breaks a bubble into halves, and moves them by `apart` in opposite directions.
pub fn Pool.split(edit self, index: Size, apart: Vec2) {
  claim @tally == old @tally

  whole = @bubbles[index]
  if whole.air.units() < 2 { return }
  var rest = whole.air
  half = rest.split_off(whole.air.units() / 2)
  @bubbles[index] = Bubble { air: rest, at: above_floor(whole.at - apart) }
  @bubbles.push(Bubble { air: half, at: above_floor(whole.at + apart) })
}

// This is the only way that air is lost. The last bubble in the list takes its position.
pub fn Pool.surface(edit self, index: Size) {
  claim @tally == Tally { ..old @tally, surfaced: @tally.surfaced }
  claim @tally.surfaced.units() == old (@tally.surfaced.units() + @bubbles[index].air.units())

  @tally.surfaced.add(@bubbles.swap_remove(index).air)
}

// ## Rings

// Adds a ring. If there's no room for it, another is sent away.
pub fn Pool.flick(edit self, flick: Flick) {
  spec before = old @rings
  claim @tally == old @tally and @flicks == old @flicks + 1

  // The new ring goes last, so the list is oldest first. It stays, and takes the place of one other
  // ring only if there were eight.
  claim @rings.size == before.size + 1 and not @rings[before.size].is_sent_away
  claim count_staying(@rings) == min(count_staying(before) + 1, 8)
  claim every index, ring in before {
    identical(@rings[index], ring)
      or (is_next_to_go(before, index)
        and identical(@rings[index], Ring { ..ring, is_sent_away: true }))
  }

  // No cargo is given up while a lighter one stays.
  claim every gone, loaded in before {
    every kept, other in before {
      if @rings[gone].is_sent_away and not loaded.is_sent_away and not @rings[kept].is_sent_away {
        silver_in(loaded) <= silver_in(other)
      }
    }
  }

  if @rings.count(ring => not ring.is_sent_away) >= most_rings and lightest(@rings) is some(index) {
    @rings[index].is_sent_away = true
  }

  @rings.push(Ring(flick, @flicks))
  @flicks += 1
}

// Whether this ring is staying, and each other that's staying has more silver, or as much and is
// newer.
spec fn is_next_to_go(rings: [Ring], index: Int) -> Bool {
  rings.get(index) is some(ring) and not ring.is_sent_away and every other_index, other in rings {
    other.is_sent_away
      or silver_in(ring) < silver_in(other)
      or (silver_in(ring) == silver_in(other) and index <= other_index)
  }
}

// The position of the first ring with the least silver, among those that are staying.
fn lightest(rings: [Ring]) -> Size? {
  least = try rings.filter(ring => not ring.is_sent_away).map(ring => ring.silver()).min()
  rings.find_where(ring => not ring.is_sent_away and ring.silver() == least)
}

// Returns the points that the move earns.
pub fn Pool.move_whirl(edit self, id: WhirlId, to: Vec2, hoop: Hoop) -> Size {
  spec before = old @rings[id.ring].whirls[id.side]
  claim result == (if hoop.is_crossed(before.at, to) { before.cargo.silver } else { 0 })
  claim identical(@rings[id.ring].whirls[id.side].at, to)
  claim @tally.score == old @tally.score + result
  claim @tally == Tally { ..old @tally, score: @tally.score }

  edit whirl = @rings[id.ring].whirls[id.side]
  points = if hoop.is_crossed(whirl.at, to) { whirl.score() } else { 0 }
  whirl.at = to
  @tally.score += points
  points
}

// Gives a whirl as much of a bubble as it can hold. If that's all of it, the last bubble in the
// list takes its position.
pub fn Pool.feed(edit self, id: WhirlId, index: Size) {
  spec before = old @rings[id.ring].whirls[id.side]
  spec offered = old @bubbles[index].air.units()
  claim @tally == old @tally
  claim @rings[id.ring].whirls[id.side].cargo.units()
    == min(before.cargo.units() + offered, capacity(before.pull))

  @rings[id.ring].whirls[id.side].gather(edit @bubbles[index].air)
  if @bubbles[index].air.is_empty() { _ = @bubbles.swap_remove(index) }
}

// Turns a whirl's cargo into a loose bubble.
pub fn Pool.release(edit self, id: WhirlId) {
  claim @tally == old @tally
  claim @rings[id.ring].whirls[id.side].cargo.is_empty()

  edit whirl = @rings[id.ring].whirls[id.side]
  air = whirl.let_go()
  if not air.is_empty() { @bubbles.push(Bubble { air, at: above_floor(whirl.at) }) }
}

// Weakens a whirl. Any air that it can no longer hold pinches off the top of its cargo.
pub fn Pool.fade(edit self, id: WhirlId, loss: Size) {
  spec before = old @rings[id.ring].whirls[id.side]
  claim @tally == old @tally
  claim @rings[id.ring].whirls[id.side].pull == max(before.pull - loss, 0)
  claim @rings[id.ring].whirls[id.side].cargo.units()
    == min(before.cargo.units(), capacity(@rings[id.ring].whirls[id.side].pull))

  edit whirl = @rings[id.ring].whirls[id.side]
  air = whirl.fade(loss)
  at = above_floor(whirl.at - shading.vec2(0, bubble.radius_of(whirl.cargo)))
  if not air.is_empty() { @bubbles.push(Bubble { air, at }) }
}

// A ring that has no pull left can't be holding any air, so none goes with it.
pub fn Pool.drop_spent_rings(edit self) {
  claim @tally == old @tally
  claim spins(@rings) == spins(old @rings).filter(spin => spin.pulls != (0, 0))

  @rings.retain(ring => ring.pull() > 0)
}

pub fn Pool.age_ring(edit self, index: Size, seconds: F32) {
  claim @tally == old @tally

  @rings[index].age += seconds
}
