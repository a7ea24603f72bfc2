// The pool and all that's in it. visit.stet calls these methods, and picture.stet draws the result.
import shading { Camera2d, Vec2 }
import ./life/pod { Pod }
import ./life/shoal { Shoal }
import ./rules/event { Event }
import ./rules/game { Game }
import ./rules/trial { Trial }
import ./scene/framing
import ./scene/splashes { Splashes }
import ./tail { Doubts, Order, Tail }

pub type World {
  pub readonly camera: Camera2d,
  pub readonly game: Game,
  pub readonly tail: Tail = Tail(),
  pub readonly pod: Pod,
  pub readonly shoal: Shoal,
  pub readonly splashes: Splashes = Splashes(),
}
  // The tail and the dolphins are handed the game, but can't lose its score or its air.
  claim every method except [start_over, breathe_in] {
    @game.pool.tally.follows(old @game.pool.tally)
  }
  claim every method { @game.trial == old @game.trial }

// `aspect` is the window's width over its height.
pub fn World.new(aspect: F32, seed: Int, trial: Trial? = none) -> World {
  camera = framing.camera(aspect)
  game = Game(camera.size.x / 2, seed, trial: trial)
  var pod = Pod()
  if trial is not none { pod.make_way() }
  World { camera, pod, shoal: Shoal(game), game }
}

pub fn World.resize(edit self, aspect: F32) {
  @camera = framing.camera(aspect)
  @game.half_width = @camera.size.x / 2
  @tail.keep_within(@game.half_width)
}

// `uv` runs from (0, 0) to (1, 1) across the window.
pub fn World.press(edit self, uv: Vec2, doubts: Doubts = Doubts {}) {
  @tail.press(framing.to_pool(@camera, uv), doubts: doubts)
  @pod.make_way()
}

pub fn World.drag(edit self, uv: Vec2) { @tail.drag(framing.to_pool(@camera, uv)) }

pub fn World.release(edit self) { @tail.release(edit @game) }

pub fn World.drop_press_and_aim(edit self) {
  @tail.drop_press()
  @tail.drop_aim()
}

pub fn World.obey(edit self, order: Order) {
  @tail.obey(edit @game, order)
  @pod.make_way()
}

pub fn World.breathe_in(edit self) { @game.breathe_in() }

// Begins a new game of the same kind, in which the viewer goes first.
pub fn World.start_over(edit self, seed: Int) {
  claim @game.pool.tally.blown == 0 and @game.pool.tally.score == 0 and @game.round == 0

  self = World(@camera.size.x / @camera.size.y, seed, trial: @game.trial)
  @pod.make_way()
}

// Moves on by one step, and returns what happened in it.
pub fn World.step(edit self) -> List<Event> {
  // A second step of the game would fade its rings twice as fast.
  claim Game.step.calls.size == 1

  // Every ring in a trial is the viewer's, and so is all of the air.
  claim if @game.trial is not none { @game.pool.flicks == old @game.pool.flicks }
  claim if @game.trial is not none and old @tail.grip is none {
    @game.pool.tally.blown == old @game.pool.tally.blown
  }

  if @tail.grip is not none { @pod.make_way() }
  if @pod.is_playing() { @tail.drop_aim() }
  @tail.step(edit @game)
  @pod.step(edit @game)
  events = @game.step()
  for event in events {
    if event is :filled(_) { @pod.celebrate() }
    @splashes.answer(event)
  }

  @shoal.step(@game, @pod.bodies().map(body => body.beak()))
  @splashes.step(@pod.bodies())
  events
}
