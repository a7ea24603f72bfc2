import shading { vec2 }

fn play_seconds(edit world: World, seconds: Int) {
  for _ in 0..seconds * 60 { _ = world.step() }
}

test "the dolphins wait for as long as the viewer holds on" {
  var world = World(1.6, 1)
  world.press(vec2(0.5, 0.4))
  play_seconds(edit world, 20)
  expect not world.pod.is_playing() and world.game.pool.flicks == 0
}

test "the keyboard's aim is put away when the dolphins take their turn" {
  var world = World(1.6, 1)
  world.obey(:blow)
  play_seconds(edit world, 14)
  expect world.tail.aim is not none
  play_seconds(edit world, 2)
  expect world.pod.is_playing() and world.tail.aim is none
}

// Keys pile up like this while the page has no GPU, and so takes no steps.
test "no pile of rings drives a bubble into the floor" {
  var world = World(1.6, 1)
  for _ in 0..each(1, 4, 30) {
    world.obey(:blow)
    world.obey(:flick)
  }

  for _ in 0..300 {
    _ = world.step()
    for loose in world.game.pool.bubbles { expect loose.at.y <= 9 }
  }
}

test "the score and the air outlast the seventh hoop, after which the hoops start again" {
  var world = World(1.6, 1), goals = List<Int>()
  for _ in 0..900 * 60 {
    before = copy world.game.pool.tally
    if world.step().any(happened => happened is :filled(_)) { goals.push(world.game.goal()) }
    expect world.game.pool.tally.score >= before.score
    expect world.game.pool.tally.blown >= before.blown
    if goals.size == 8 { break }
  }

  expect goals == [30, 45, 60, 75, 90, 105, 120, 30]
  expect world.game.pool.tally.score >= 555
}

test "starting over clears the score, the air and the round, and keeps the window" {
  var world = World(0.5, 1)
  play_seconds(edit world, 60)
  expect world.game.round > 0

  world.start_over(2)
  expect (world.game.pool.tally.score, world.game.pool.tally.blown) == (0, 0)
  expect (world.game.round, world.game.filled) == (0, 0)
  expect world.game.half_width == 4.25 and not world.pod.is_playing()
}

test "a full hoop makes the mother want to leap" {
  var world = World(1.6, 1)
  play_seconds(edit world, 2)
  expect not world.pod.mother.wants_to_leap
  play_seconds(edit world, 5)
  expect world.game.is_hoop_full() and world.pod.mother.wants_to_leap
}

test "a narrower window brings the jars in, and leaves the air as it was" {
  var world = World(1.6, 1)
  play_seconds(edit world, 8)
  before = copy world.game.pool
  world.resize(0.5)
  expect world.game.jars()[1].x.is_near(3.4, 0.001) and world.game.pool == before
}

test "a ring that was lined up by keyboard is flicked in view after the window narrows" {
  var world = World(1.6, 1)
  world.obey(:move(vec2(9, 0)))
  world.resize(0.5)
  world.obey(:flick)
  expect world.game.pool.rings[0].center().x == 4.25
}

// A place runs from 0 to 100 across the window, and a drag can go beyond that.
type Input =
  | press(x: i8, y: i8)
  | drag(x: i8, y: i8)
  | release
  | move(x: i8, y: i8)
  | turn(i8)
  | blow_and_flick(times: u8)
  | resize(u8)

fn give(edit world: World, input: Input) {
  match input {
    :press(x, y) => world.press(vec2(F32(x), F32(y)) / 100)
    :drag(x, y) => world.drag(vec2(F32(x), F32(y)) / 100)
    :release => world.release()
    :move(x, y) => world.obey(:move(vec2(F32(x), F32(y)) / 2))
    :turn(times) => world.obey(:turn(F32(times) * 0.26))
    :blow_and_flick(times) => for _ in 0..=times % 32 {
      world.obey(:blow)
      world.obey(:flick)
    }
    :resize(width) => world.resize(0.2 + F32(width) / 50)
  }
}

// The claims on depth say nothing of a place that isn't a number, where air would stay for good.
test "whatever the viewer does, each bubble and whirl has a real place in the pool" (
  inputs: [(Input, u8); 12],
) {
  var world = World(1.6, 1)
  for (input, pause) in inputs {
    give(edit world, input)
    for _ in 0..pause / 4 { _ = world.step() }
    pool = world.game.pool
    cores = pool.rings.flat_map(ring => ring.whirls.map(core => core.at))
    for at in pool.bubbles.map(loose => loose.at) + cores {
      expect at.x.abs() < 200 and -2 < at.y <= 9
    }
  }
}

test "whatever the viewer was doing, the tail is still in view once the window is resized" (
  inputs: [Input; 4],
  width: u8,
) {
  var world = World(1.6, 1)
  for input in inputs { give(edit world, input) }
  give(edit world, :resize(width))

  edge = world.camera.size.x / 2
  if world.tail.aim is some(aim) { expect aim.at.x.abs() <= edge }
  if world.tail.grip is some(grip) { expect grip.anchor.x.abs() <= edge }
}

// ## Trials

test "a trial that's left alone for a minute has no air and no ring" {
  var world = World(each(0.46, 1.6), 1, trial: each(Trial.all))
  expect not world.pod.is_playing()
  play_seconds(edit world, 60)
  expect world.game.pool.tally.blown == 0 and world.game.pool.flicks == 0
}

test "starting a trial over gives back its breath and its flicks" {
  var world = World(1.6, 1, trial: :second)
  for order in [Order.blow, :flick] { world.obey(order) }
  world.start_over(2)
  expect (world.game.trial, world.game.breath(), world.game.flicks_left()) == (:second, 100, 4)
}

fn flick_at(edit world: World, from: Vec2, target: Vec2) {
  world.press(framing.to_window(world.camera, from))
  world.drag(framing.to_window(world.camera, target))
  world.release()
}

// Blows the whole breath, and drags to the target from above the spot and then from the newest ring
// every 80 steps. Returns where each flick began.
pub fn play_by_pointer(edit world: World, rules: Trial, target: Vec2) -> List<Vec2> {
  world.press(vec2(0.5, 0.5))
  while world.game.breath() != 0 { _ = world.step() }
  world.release()

  var starts: List<Vec2> = [rules.spot() - vec2(0, 0.5)]
  flick_at(edit world, starts[0], target)
  for k in 1..rules.flicks {
    for _ in 0..80 { _ = world.step() }
    starts.push(world.game.pool.rings.last()?.center() else panic("the ring has gone"))
    flick_at(edit world, starts[k], target)
  }

  starts
}

test "each trial can be won by pointer, in a wide window and on a phone" {
  (rules, aspect) = (each(Trial.all), each(F32(960) / 600, F32(390) / 844))
  var world = World(aspect, each(0..10), trial: rules)
  expect rules.spot_x.abs() + 0.5 < world.game.half_width
  expect rules.hoop_x.abs() + rules.width / 2 + 0.2 < world.game.half_width

  _ = play_by_pointer(edit world, rules, rules.hoop().at)
  play_seconds(edit world, 10)
  expect world.game.pool.tally.score >= rules.goal
}
