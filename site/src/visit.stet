// One visit to the page: the open pool, and any trial that it's waiting for. Each is a world of its
// own, and only the one that's shown gets input and steps.
import shading { Vec2 }
import ./rules/event { Event }
import ./rules/game { Game }
import ./rules/outcome { Outcome, outcome_of }
import ./rules/trial { Trial }
import ./tail { Doubts, Order }
import ./world { World }

// The dialogs that the viewer can open. A trial's result has one too, while there's an `outcome`.
pub type Dialog = help | trials | question

// `attempt` is the trial's world, and `attempts` counts how many there have been.
pub type Visit {
  pub readonly open_pool: World,
  pub readonly attempt: World? = none,
  pub readonly attempts: Int = 0,
  pub readonly outcome: Outcome? = none,
  pub readonly dialog: Dialog? = none,
}
  claim @open_pool.game.trial is none
  claim if @attempt is some(world) { world.game.trial is not none }
  // A result is what was played in the trial that's shown, and it's final.
  claim if @outcome is not none {
    @attempt is some(world) and @outcome == outcome_of(world.game)
  }
  claim every method except [begin, leave] {
    if old @outcome is not none { @outcome == old @outcome }
  }
  claim every method except [step, finish] {
    if old @outcome is none { @outcome is none }
  }
  // The open pool waits during a trial, and only its own Start over loses its score or its air.
  claim every method {
    if old @attempt is not none { identical(@open_pool, old @open_pool) }
  }
  claim every method except [start_over] {
    @open_pool.game.pool.tally.follows(old @open_pool.game.pool.tally)
  }
  // Only Start over does that to a trial that hasn't ended, though breathing in takes air back.
  claim every method except [start_over, breathe_in] {
    if old @attempt is some(was) and old @outcome is none {
      @attempt is some(now) and now.game.pool.tally.follows(was.game.pool.tally)
    }
  }
  // A trial stands still behind a dialog.
  claim every method except [begin, leave, start_over] {
    if old @attempt is some(was) and (old @dialog is not none or old @outcome is not none) {
      @attempt is some(now) and identical(now.game.pool, was.game.pool)
    }
  }

pub fn Visit.new(aspect: F32, seed: Int) -> Visit { Visit { open_pool: World(aspect, seed) } }

// The world that's shown.
pub fn Visit.world(self) -> read World {
  if @attempt is some(world) { world } else { @open_pool }
}

pub fn Visit.stands_still(self) -> Bool {
  @attempt is not none and (@dialog is not none or @outcome is not none)
}

pub fn Visit.is_pressed(self) -> Bool { @world().tail.grip is not none }

// Gives an input to the world that's shown, unless it stands still.
fn Visit.play(edit self, input: fn(edit World)) {
  if @stands_still() { return }
  if edit @attempt is some(world) { input(edit world) } else { input(edit @open_pool) }
}

pub fn Visit.press(edit self, uv: Vec2, doubts: Doubts = Doubts {}) {
  @play((edit world) => world.press(uv, doubts: doubts))
}

pub fn Visit.drag(edit self, uv: Vec2) { @play((edit world) => world.drag(uv)) }

pub fn Visit.release(edit self) { @play((edit world) => world.release()) }

// Ends any press with no ring and no puff, and forgets the flick that the keys had lined up.
pub fn Visit.drop_press_and_aim(edit self) { @play((edit world) => world.drop_press_and_aim()) }

pub fn Visit.obey(edit self, order: Order) { @play((edit world) => world.obey(order)) }

pub fn Visit.breathe_in(edit self) {
  // It costs no point and no flick, brings back no air that has surfaced, and touches no ring.
  spec was = old @world().game.pool
  claim @world().game.pool.tally.score == was.tally.score
  claim @world().game.pool.tally.surfaced == was.tally.surfaced
  claim @world().game.pool.flicks == was.flicks and identical(@world().game.pool.rings, was.rings)
  claim if old @attempt is none { identical(self, old self) }
  claim if old (@attempt is not none and not @stands_still()) { Game.breathe_in.calls.size == 1 }

  if @stands_still() { return }
  if edit @attempt is some(world) { world.breathe_in() }
}

pub fn Visit.resize(edit self, aspect: F32) {
  if edit @attempt is some(world) { world.resize(aspect) } else { @open_pool.resize(aspect) }
}

// Moves on by one step, and returns what happened in it.
pub fn Visit.step(edit self) -> List<Event> {
  claim World.step.calls.size == (if old @stands_still() { 0 } else { 1 })
  claim if not old @stands_still() { (@outcome is not none) == @world().game.must_end() }

  if @stands_still() { return [] }
  events = if edit @attempt is some(world) { world.step() } else { @open_pool.step() }
  if @world().game.is_played_out() { @finish() }
  events
}

// A trial wouldn't hear a pointer that's let go behind the dialog, so its press ends now.
pub fn Visit.open(edit self, dialog: Dialog) {
  if @attempt is not none and @is_pressed() { @drop_press_and_aim() }
  @dialog = dialog
}

pub fn Visit.close_dialog(edit self) { @dialog = none }

// Begins a trial, from the open pool or from another's result.
pub fn Visit.begin(edit self, trial: Trial, seed: Int) {
  require @attempt is none or @outcome is not none
  claim identical(@open_pool.game, old @open_pool.game)
  claim @attempt is some(world) and world.game.trial == trial and is_fresh(world)

  if @is_pressed() { @drop_press_and_aim() }
  size = @world().camera.size
  @attempt = World(size.x / size.y, seed, trial: trial)
  (@attempts, @outcome, @dialog) = (@attempts + 1, none, none)
}

spec fn is_fresh(world: World) -> Bool {
  world.game.pool.tally.blown == 0
    and world.game.pool.tally.score == 0
    and world.game.pool.flicks == 0
}

// Starts the game that's shown over. A trial that has ended stays so.
pub fn Visit.start_over(edit self, seed: Int) {
  claim @outcome == old @outcome and @world().game.trial == old @world().game.trial
  claim if @outcome is none { is_fresh(@world()) }

  if edit @attempt is some(world) {
    if @outcome is not none { return }
    world.start_over(seed)
    @attempts += 1
  } else {
    @open_pool.start_over(seed)
  }
}

pub fn Visit.finish(edit self) {
  claim (@outcome is not none) == (@attempt is not none)

  @outcome = outcome_of(@world().game)
}

// Goes back to the open pool, from a trial's result.
pub fn Visit.leave(edit self) {
  require @outcome is not none

  (@attempt, @outcome) = (none, none)
}
