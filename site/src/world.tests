import shading { vec2 }

fn run(edit world: World, seconds: Int) {
  for _ in 0..seconds * 60 { _ = world.step() }
}

test "the dolphins wait for as long as the viewer holds on" {
  var world = World(1.6, 1)
  world.press(vec2(0.5, 0.4))
  run(edit world, 20)
  expect not world.pod.is_playing() and world.game.pool.flicks == 0
}

test "the keyboard's aim is put away when the dolphins take their turn" {
  var world = World(1.6, 1)
  world.obey(:blow)
  run(edit world, 14)
  expect world.tail.aim is not none
  run(edit world, 2)
  expect world.pod.is_playing() and world.tail.aim is none
}

// Keys pile up like this while the page has no GPU, and so takes no steps.
test "no pile of rings drives a bubble into the floor" {
  var world = World(1.6, 1)
  for _ in 0..each(1, 4, 30) {
    world.obey(:blow)
    world.obey(:flick)
  }

  for _ in 0..300 {
    _ = world.step()
    for loose in world.game.pool.bubbles { expect loose.at.y <= 9 }
  }
}
