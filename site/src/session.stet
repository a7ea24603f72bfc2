// The page's state. It passes input to the visit, steps it 60 times a second, and has it drawn.
import browser
import gpu
import graphics
import shading { Vec2 }
import ./picture { Picture }
import ./results
import ./rules/basin { step_seconds }
import ./rules/trial { Trial }
import ./sound
import ./tail { Doubts, Order }
import ./visit { Dialog, Visit }

// A visit keeps nothing on the GPU, so a game outlasts the loss of one.
pub var visit = first_visit()
pub var has_gpu: Bool? = none

var screen: HTMLCanvasElement? = none

fn first_visit() -> Visit { Visit(1.6, new_seed()) }

fn new_seed() -> Int { Random.below(1_000_000) }

pub fn show_on(canvas: HTMLCanvasElement) { @screen = canvas }

// ## Input

// `uv` runs from (0, 0) to (1, 1) across the window.
pub fn press(uv: Vec2, doubts: Doubts) { @visit.press(uv, doubts: doubts) }

pub fn drag(uv: Vec2) { @visit.drag(uv) }

pub fn release() { @visit.release() }

pub fn drop_press_and_aim() { @visit.drop_press_and_aim() }

pub fn obey(order: Order) { @visit.obey(order) }

pub fn breathe_in() { @visit.breathe_in() }

// ## Dialogs

pub fn open(dialog: Dialog) { @visit.open(dialog) }

pub fn close_dialog() { @visit.close_dialog() }

// ## Beginning and ending a game

pub fn start_over() { @visit.start_over(new_seed()) }

pub fn begin(trial: Trial) { @visit.begin(trial, new_seed()) }

pub fn finish() {
  if @visit.stands_still() { return }
  @visit.finish()
  record_any_result()
}

pub fn leave() { @visit.leave() }

// A trial stands still once it has ended, so this meets each result only once.
fn record_any_result() {
  claim before results.record(played) { old @visit.outcome == played }

  if @visit.outcome is some(played) { results.record(played) }
}

// ## Frames

// A browser may take its GPU away, as after a long sleep, and then have none for a while.
task find_gpu {
  loop {
    @has_gpu = await gpu.start()
    if @has_gpu == true {
      await gpu.lost()
      @has_gpu = none
    }

    await sleep(2s)
  }
}

task play {
  run while @has_gpu == true and @screen is some(canvas)

  // Each attempt at a trial has a new picture, so that it doesn't share the open pool's dye.
  var pool_picture = Picture(), trial_picture = Picture(), attempts = @visit.attempts
  var last_frame = await Window.next_frame(), unspent = step_seconds / 4
  loop {
    now = await Window.next_frame()

    // Steps are all the same length. A hidden tab gets no frames, so the gap is limited.
    unspent = min(unspent + F32((now - last_frame) / 1000.0), 4.25 * step_seconds)
    last_frame = now
    @visit.resize(fit(canvas))
    if replace(edit attempts, @visit.attempts) != @visit.attempts { trial_picture = Picture() }
    edit picture = if @visit.attempt is none { pool_picture } else { trial_picture }
    while unspent >= step_seconds {
      if not @visit.stands_still() {
        for happened in @visit.step() { sound.answer(happened) }
        picture.step(@visit.world())
        record_any_result()
      }

      unspent -= step_seconds
    }

    picture.draw(@visit.world(), canvas)
  }
}

// Sizes the canvas to the window, and returns its width over its height.
fn fit(canvas: HTMLCanvasElement) -> F32 {
  graphics.resize_to_display(canvas, most_pixels: 3_000_000)
  F32(max(canvas.width, 1)) / F32(max(canvas.height, 1))
}
