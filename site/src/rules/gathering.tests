import shading { vec2 }
import ./air { Air }
import ./fixtures { add_loaded_ring, deep_hoop, down, load }
import ./ring { Flick }
import ./whirl { Pull }

// Adds a ring whose first whirl is at (x, 4) and holds this much. Its second is out of the way.
fn add_whirl(edit pool: Pool, x: F32, pull: Pull, units: Size) {
  add_loaded_ring(edit pool, Flick { at: vec2(x, 3.25), heading: vec2(1, 0), pull }, [units, 0])
  expect pool.rings[pool.rings.size - 1].whirls[0].at == vec2(x, 4)
}

// Whether a whirl with a pull of 1000 gives up its ten units to this one.
fn is_passed_to(distance: F32, pull: Pull, units: Size) -> Bool {
  var pool = Pool(), events = List<Event>()
  add_whirl(edit pool, 0, 1000, 10)
  add_whirl(edit pool, distance, pull, units)
  step(edit pool, deep_hoop, edit events)

  is_passed = events == [:passed(vec2(0, 4))]
  expect is_passed or events.is_empty()
  expect pool.rings.map(carrier => carrier.units()) == [if is_passed { 0 } else { 10 }, units]
  is_passed
}

test "a cargo is passed only to a whirl that pulls clearly harder" {
  expect is_passed_to(0.6, 1151, 0)
  expect not is_passed_to(0.6, each(1150, 1001, 1000, 800), 0)
}

test "a cargo is passed only to a whirl that has room for all of it" {
  // A pull of 1250 holds 40 units, which rise at 1240.
  expect is_passed_to(0.6, 1250, 30)
  expect not is_passed_to(0.6, 1250, each(31, 39, 40))
}

test "a cargo is passed only to a whirl that's near" {
  expect is_passed_to(0.79, 3200, 0)
  expect not is_passed_to(each(0.81, 1.2, 5), 3200, 0)
}

test "an empty whirl has nothing to pass" {
  var pool = Pool(), events = List<Event>()
  add_whirl(edit pool, 0, 1000, 0)
  add_whirl(edit pool, 0.3, 3200, 0)
  step(edit pool, deep_hoop, edit events)
  expect events.is_empty()
}

test "a bubble is drawn to the strongest whirl in reach, unless that one is full" {
  var pool = Pool()
  add_whirl(edit pool, -0.5, 1000, 0)
  add_whirl(edit pool, 0.9, 1100, 0)
  add_whirl(edit pool, -0.4, 1250, 40)
  add_whirl(edit pool, -0.3, 900, 0)
  add_whirl(edit pool, -1.3, 3200, 0)
  expect draw_at(pool, vec2(0, 4)) is some(draw) and draw.x > 0 and draw.y == 0
  expect draw_at(pool, vec2(2.2, 4)) is none
}

test "a whirl catches only the bubbles that touch its core" {
  var pool = Pool(), events = List<Event>()
  add_whirl(edit pool, 0, 3200, 16)
  pool.blow(1, vec2(0.27, 4))
  pool.blow(2, vec2(-0.33, 4))
  step(edit pool, deep_hoop, edit events)
  expect (pool.held_units(), pool.loose_units()) == (17, 2)
}

// ## Neither side is favored

// There are few pulls and few places, so that whirls often tie, and are often in each other's
// reach.
type Strength = Int where 1 <= it <= 4
type Spot = Int where -12 <= it <= 12
data Core { x: Spot, y: Spot, strength: Strength, units: u8 }

fn Core.at(self, way: F32) -> Vec2 { vec2(F32(@x) * way / 12, 4 + F32(@y) / 24) }

// `way` is 1, or -1 for the mirror image, in which each whirl turns the other way.
fn pool_of(rings: [[Core; 2]], way: F32) -> Pool {
  var pool = Pool()
  for index, cores in rings {
    pool.flick(Flick { at: vec2(0, 4), heading: down })
    for side in 0..=1 {
      (id, core) = (WhirlId { ring: index, side }, cores[if way > 0 { side } else { 1 - side }])
      _ = pool.move_whirl(id, core.at(way), deep_hoop)
      pool.fade(id, 3200 - 600 * core.strength)
      load(edit pool, id, Air { silver: min(core.units / 4, pool.whirl(id).room()) })
    }
  }

  pool
}

// Whether two whirls pull equally hard, and their places are the same by this measure.
fn is_dead_tie(rings: [[Core; 2]], measure: fn(Vec2) -> F32) -> Bool {
  ranks = rings.flat_map(cores => cores.map(core => (core.strength, measure(core.at(1)))))
  ranks.any(rank => ranks.count(other => other == rank) > 1)
}

fn passes(rings: [[Core; 2]], way: F32) -> List<(F32, F32)> {
  var pool = pool_of(rings, way), events = List<Event>()
  step(edit pool, deep_hoop, edit events)
  events.filter_map(it => if it is :passed(at) { (at.x * way, at.y) } else { none })
}

test "mirrored rings pass the mirrored cargoes" (rings: [[Core; 2]; 3]) {
  for holder in rings.flat_map(cores => cores) {
    if is_dead_tie(rings, center => (center - holder.at(1)).length()) { return }
  }

  (seen, mirrored) = (passes(rings, 1), passes(rings, -1))
  expect seen.size == mirrored.size and seen.all(at => mirrored.has(at))
}

test "mirrored rings draw a bubble the mirrored way" (rings: [[Core; 2]; 3], x: Spot, y: Spot) {
  at = vec2(F32(x) / 11, 4 + F32(y) / 23)
  if is_dead_tie(rings, center => (center - at).length() + center.y * 4) { return }
  mirrored = draw_at(pool_of(rings, -1), vec2(-at.x, at.y))
  expect draw_at(pool_of(rings, 1), at) == mirrored.map(draw => vec2(-draw.x, draw.y))
}

test "a whirl that lets go doesn't take its twin's cargo in the same step, on either side" {
  taker = [
    Core { x: 9, y: -3, strength: 4, units: 0 },
    Core { x: -12, y: -12, strength: 1, units: 0 },
  ]
  loaded = [
    Core { x: 0, y: 0, strength: 3, units: 124 },
    Core { x: -5, y: 8, strength: 2, units: 148 },
  ]
  expect passes([taker, loaded], each(1, -1)) == [(0, 4)]
}

test "of two equal whirls, a bubble goes to the higher, or to the nearer if they're about level" {
  way = each(F32(1), -1)
  (tilt, goes_to_nearer) = each((F32(0), true), (F32(0.05), true), (F32(0.2), false))
  var pool = Pool()
  pool.flick(Flick { at: vec2(0, 4), heading: vec2(-way * tilt, 1).normalize_or_zero() })

  // The nearer whirl is the lower.
  expect draw_at(pool, vec2(way * 0.3, 4)) is some(draw) and (draw.x * way > 0) == goes_to_nearer
}
