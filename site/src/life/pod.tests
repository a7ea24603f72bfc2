import ../rules/event { Event }

fn swim_seconds(edit pod: Pod, edit game: Game, seconds: Int) -> List<Event> {
  var events = List<Event>()
  for _ in 0..seconds * 60 {
    pod.step(edit game)
    for happened in game.step() {
      if happened is :filled(_) { pod.celebrate() }
      events.push(happened)
    }
  }

  events
}

test "left alone, the mother passes air from ring to ring and fills hoop after hoop" {
  var pod = Pod(), game = Game(each(4.25, 9.6, 14), each(1, 2))
  events = swim_seconds(edit pod, edit game, 180)
  expect game.round >= 4
  expect events.count(happened => happened is :passed(_)) >= 16
}

test "while the viewer plays, she brings air and makes no rings, and later she starts again" {
  var pod = Pod(), game = Game(9.6, 1)
  pod.make_way()
  _ = swim_seconds(edit pod, edit game, 1)
  expect game.pool.bubbles.count(loose => loose.at.x.abs() < 4) >= 3
  _ = swim_seconds(edit pod, edit game, 13)
  expect game.pool.flicks == 0
  _ = swim_seconds(edit pod, edit game, 15)
  expect game.pool.flicks > 0
}

test "neither dolphin strays far from the window" {
  var pod = Pod(), game = Game(each(4.25, 9.6), 3)
  for _ in 0..300 {
    _ = swim_seconds(edit pod, edit game, 1)
    for swimmer in pod.bodies() {
      expect swimmer.at.x.abs() < game.half_width + 2.5 and -3 < swimmer.at.y < 9
    }
  }
}

test "the calf practices weaker rings than its mother's" {
  var pod = Pod(), game = Game(9.6, 1)
  expect swim_seconds(edit pod, edit game, 60)
      .count(it => it is :flicked(flick) and flick.pull < 3000)
    >= 5
}

test "the mother leaps clear of the water once a hoop is full" {
  var pod = Pod(), game = Game(9.6, 1), highest: F32 = 0
  _ = swim_seconds(edit pod, edit game, 8)
  expect game.pool.tally.score >= 30
  for _ in 0..600 {
    pod.step(edit game)
    highest = min(highest, pod.mother.body.at.y)
  }

  expect highest < -1
}

test "the mother leaves a cargo to a viewer who joins in while she's escorting it" {
  var pod = Pod(), game = Game(9.6, 1)
  _ = swim_seconds(edit pod, edit game, 1)
  expect game.pool.flicks == 1
  pod.make_way()
  _ = swim_seconds(edit pod, edit game, 14)
  expect game.pool.flicks == 1
}
