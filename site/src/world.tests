import shading { vec2 }

fn run(edit world: World, seconds: Int) {
  for _ in 0..seconds * 60 { _ = world.step() }
}

test "the dolphins wait for as long as the viewer holds on" {
  var world = World(1.6, 1)
  world.press(vec2(0.5, 0.4))
  run(edit world, 20)
  expect not world.pod.is_playing() and world.game.pool.flicks == 0
}

test "the keyboard's aim is put away when the dolphins take their turn" {
  var world = World(1.6, 1)
  world.obey(:blow)
  run(edit world, 14)
  expect world.tail.aim is not none
  run(edit world, 2)
  expect world.pod.is_playing() and world.tail.aim is none
}

// Keys pile up like this while the page has no GPU, and so takes no steps.
test "no pile of rings drives a bubble into the floor" {
  var world = World(1.6, 1)
  for _ in 0..each(1, 4, 30) {
    world.obey(:blow)
    world.obey(:flick)
  }

  for _ in 0..300 {
    _ = world.step()
    for loose in world.game.pool.bubbles { expect loose.at.y <= 9 }
  }
}

test "the score and the air outlast the seventh hoop, after which the hoops start again" {
  var world = World(1.6, 1), goals = List<Int>()
  for _ in 0..900 * 60 {
    before = copy world.game.pool.tally
    if world.step().any(happened => happened is :filled(_)) { goals.push(world.game.goal()) }
    expect world.game.pool.tally.score >= before.score
    expect world.game.pool.tally.blown >= before.blown
    if goals.size == 8 { break }
  }

  expect goals == [30, 45, 60, 75, 90, 105, 120, 30]
  expect world.game.pool.tally.score >= 555
}

test "starting over clears the score, the air and the round, and keeps the window" {
  var world = World(0.5, 1)
  run(edit world, 60)
  expect world.game.round > 0

  world.start_over(2)
  expect (world.game.pool.tally.score, world.game.pool.tally.blown) == (0, 0)
  expect (world.game.round, world.game.filled) == (0, 0)
  expect world.game.half_width == 4.25 and not world.pod.is_playing()
}
