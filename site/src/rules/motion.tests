import random
import shading { vec2 }
import ./air { Air }
import ./fixtures { add_loaded_ring, deep_hoop, down, events_in, load }
import ./pool { WhirlId }
import ./ring { Flick }

fn step_pool(edit pool: Pool, steps: Int) -> List<Event> {
  events_in(steps, (edit events) => step(edit pool, deep_hoop, edit events))
}

// A ring that's about to pass down through twenty units of air.
fn fed_ring() -> Pool {
  var pool = Pool()
  for k in 0..10 { pool.blow(2, vec2(F32(k) * 0.2 - 0.9, 2.5)) }
  pool.flick(Flick { at: vec2(0, 2.2), heading: down })
  pool
}

test "a bubble in still water rises at its own speed, and surfaces" {
  var pool = Pool()
  pool.blow(3, vec2(0, 1))
  expect step_pool(edit pool, 115).is_empty()
  expect step_pool(edit pool, 10) is [:surfaced(_, Air { silver: 3, gold: 0 })]
  expect pool.bubbles.is_empty()
}

test "bubbles that touch merge, and one that's too large splits" {
  var pool = Pool()
  pool.blow(12, vec2(0, 5))
  pool.blow(11, vec2(0.1, 5))
  _ = step_pool(edit pool, 30)
  expect pool.bubbles.map(loose => loose.air.units()) == [23]
  _ = step_pool(edit pool, 30)
  expect pool.bubbles.map(loose => loose.air.units()) == [12, 11]
}

test "bubbles gather in both cores, and travel down with the ring" {
  var pool = fed_ring()
  _ = step_pool(edit pool, 120)
  expect pool.held_units() == 20 and pool.rings[0].center().y > 4
  expect pool.rings[0].whirls.all(core => core.cargo.units() >= 8)
}

test "one ring fades before the hoop, and all of its air comes back up" {
  var pool = fed_ring()
  _ = step_pool(edit pool, 1500)
  expect pool.tally.score == 0 and pool.tally.surfaced == Air { silver: 20 }
}

test "a second ring takes the cargo from the first, and carries it through the hoop" {
  var pool = fed_ring()
  _ = step_pool(edit pool, 220)
  pool.flick(Flick { at: pool.rings[0].center() - down * 0.4, heading: down })
  expect step_pool(edit pool, 60).count(happened => happened is :passed(_)) == 2
  expect pool.rings.map(carrier => carrier.units()) == [0, 20]

  _ = step_pool(edit pool, 1800)
  expect pool.tally.score == 20 and pool.tally.surfaced == Air { gold: 20 }
}

test "a fresh ring that's flicked on top of a tired one takes over a cargo of any size" (
  size: u8,
  pause: u8,
  aside: i8,
  ahead: i8,
) {
  var pool = Pool()
  add_loaded_ring(edit pool, Flick { at: vec2(0, 2.2), heading: down }, [1 + size / 2; 2])
  _ = step_pool(edit pool, 100 + Int(pause) / 2)
  cargo = pool.held_units()

  // It's up to 20 cm off, each way.
  pool.flick(Flick {
    at: pool.rings[0].center() + vec2(F32(aside), F32(ahead)) / 640,
    heading: down,
  })

  _ = step_pool(edit pool, 60)
  expect pool.rings[1].units() >= cargo
}

test "a bubble floats out of a whirl that pulls less than it rises" {
  var pool = Pool()
  pool.flick(Flick { at: vec2(0, 6), heading: down, pull: 450 })
  pool.blow(1, pool.rings[0].whirls[0].at)
  _ = step_pool(edit pool, 180)
  expect pool.held_units() == 0 and pool.bubbles[0].at.y < pool.rings[0].center().y - 1
}

test "a whirl whose pull only ties with a bubble's rise can't keep it circling" (x: i8, y: i8) {
  units = each(1, 8, 16)
  var pool = Pool()
  pool.flick(Flick {
    at: vec2(0, 5),
    heading: each(down, -down, vec2(1, 0)),
    pull: 440 + 20 * units,
  })

  pool.blow(units, pool.rings[0].whirls[0].at + vec2(F32(x), F32(y)) / 500)
  _ = step_pool(edit pool, 180)
  expect pool.held_units() == 0
  expect pool.bubbles.any(loose => (loose.at - pool.rings[0].whirls[0].at).length() > 0.36)
}

// Five rings chase 90 units down, at a hoop that's too wide for any air to go round.
test "in busy play, no air gets below the hoop without scoring" {
  wide_hoop = Hoop { at: vec2(0, 7.4), radius: 1000 }
  var pool = Pool(), events = List<Event>(), rng = random.new(each(0..100))
  for k in 0..30 { pool.blow(3, vec2(F32(k) * 0.03 - 0.45, 2.5)) }
  for k in 0..5 {
    (x, y) = rng.float32_pair()
    pool.flick(Flick { at: vec2(x * 1.5 - 0.75, min(1.7 + F32(k) * 1.6, 5.7) + y), heading: down })
    for _ in 0..100 + rng.below(150) {
      step(edit pool, wide_hoop, edit events)
      expect pool.bubbles.all(loose => loose.at.y < 7.4 or loose.air.silver == 0)
      for carrier in pool.rings {
        expect carrier.whirls.all(core => core.at.y < 7.4 or core.cargo.silver == 0)
      }
    }
  }

  expect pool.tally.score > 0
}

// ## Too many rings

// Flicks a ring downward, too far from the others to feel them.
fn flick_apart(edit pool: Pool) {
  pool.flick(Flick { at: vec2(F32(pool.flicks) * 10 + 10, 4), heading: down })
}

// Rings that carry this much silver, oldest first.
fn rings_carrying(silvers: [Size]) -> Pool {
  var pool = Pool()
  for index, silver in silvers {
    flick_apart(edit pool)
    load(edit pool, WhirlId { ring: index, side: index % 2 }, Air { silver })
  }

  pool
}

fn numbers(pool: Pool) -> List<Int> { pool.rings.map(left => left.number) }

test "a ninth flick sends the oldest empty ring away, and leaves an older one its cargo" {
  var pool = rings_carrying([50, 0, 0, 0, 0, 0, 0, 0])
  var undisturbed = copy pool
  flick_apart(edit pool)
  _ = step_pool(edit pool, 32)
  _ = step_pool(edit undisturbed, 32)
  expect numbers(pool) == [0, 2, 3, 4, 5, 6, 7, 8] and pool.rings[0].silver() == 50
  expect pool.rings[0].whirls.map(core => core.pull)
    == undisturbed.rings[0].whirls.map(core => core.pull)
}

test "of eight loaded rings, the older of the two lightest goes, and its air comes loose" {
  var pool = rings_carrying([30, 20, 5, 40, 5, 10, 25, 15])
  flick_apart(edit pool)
  _ = step_pool(edit pool, 32)
  expect numbers(pool) == [0, 1, 3, 4, 5, 6, 7, 8]
  expect (pool.tally.blown, pool.loose_units(), pool.held_units()) == (150, 5, 145)
}

test "gold doesn't keep a ring from being sent away, and its score stays" {
  var pool = rings_carrying([1, 0, 10, 10, 10, 10, 10, 10])
  load(edit pool, WhirlId { ring: 1, side: 0 }, Air { gold: 40 })
  expect pool.rings[1].gold() == 40 and pool.tally.score == 40
  flick_apart(edit pool)
  _ = step_pool(edit pool, 32)
  expect numbers(pool) == [0, 2, 3, 4, 5, 6, 7, 8] and pool.tally.score == 40
}

test "a ring that catches a bubble as it fades still goes, and no other goes in its place" {
  catcher = each(0..3)
  var pool = Pool()
  for _ in 0..11 { flick_apart(edit pool) }
  pool.blow(3, pool.rings[catcher].whirls[0].at)
  _ = step_pool(edit pool, 2)
  expect pool.rings[catcher].silver() == 3

  _ = step_pool(edit pool, 30)
  expect numbers(pool) == [3, 4, 5, 6, 7, 8, 9, 10]
  expect pool.rings.all(left => left.pull() > 2700)
}

// There are few sizes of cargo, so that rings often tie.
type Units = Int where 0 <= it <= 3
data Turn { ring: u8, side: ring.Side, silver: Units, gold: Units, waits: Bool }

test "in any play, each flick past eight sends away just the lightest of the rings that stay" (
  turns: [Turn; 20],
) {
  var pool = Pool(), staying = List<Int>()
  for turn in turns {
    if staying.size == 8 {
      lightest =
        pool.rings.filter(it => staying.has(it.number)).sorted_by(it => (it.silver(), it.number))[0]
      staying.retain(number => number != lightest.number)
    }

    staying.push(pool.flicks)
    flick_apart(edit pool)
    id = WhirlId { ring: Int(turn.ring) % pool.rings.size, side: turn.side }
    load(edit pool, id, Air { silver: turn.silver, gold: turn.gold })
    if turn.waits { _ = step_pool(edit pool, 3) }
  }

  _ = step_pool(edit pool, 32)
  expect numbers(pool) == staying
}
