// For as long as there's a GPU, this steps the visit 60 times a second, and draws it in each frame.
import browser
import gpu
import graphics
import ./picture { Picture }
import ./rules/basin { step_seconds }
import ./session

// Frames come a little early or late. With this much of a step in hand, a screen that has 60 a
// second still takes one step in each, and not none in one and two in the next.
const spare_steps: F32 = 0.25

// The game keeps its pace down to 15 frames a second. It doesn't make up for a longer gap, such as
// the time that its tab was hidden.
const most_steps_in_a_frame: F32 = 4

pub var has_gpu: Bool? = none

var screen: HTMLCanvasElement? = none

pub fn show_on(canvas: HTMLCanvasElement) { @screen = canvas }

// A browser may take its GPU away, as after a long sleep, and then have none for a while.
task find_gpu {
  loop {
    @has_gpu = await gpu.start()
    if @has_gpu == true {
      await gpu.lost()
      @has_gpu = none
    }

    await sleep(2s)
  }
}

task play {
  run while @has_gpu == true and @screen is some(canvas)

  // Each attempt at a trial has a new picture, so that it doesn't share the open pool's dye.
  var pool_picture = Picture(), trial_picture = Picture(), attempts = session.visit.attempts
  var last_frame = await Window.next_frame(), unspent = spare_steps * step_seconds
  loop {
    now = await Window.next_frame()
    elapsed = F32((now - last_frame) / 1000.0)
    unspent = min(unspent + elapsed, (most_steps_in_a_frame + spare_steps) * step_seconds)
    last_frame = now

    session.resize(fit(canvas))
    if attempts != session.visit.attempts {
      (trial_picture, attempts) = (Picture(), session.visit.attempts)
    }

    edit picture = if session.visit.attempt is none { pool_picture } else { trial_picture }
    while unspent >= step_seconds {
      if session.step() { picture.step(session.visit.world()) }
      unspent -= step_seconds
    }

    picture.draw(session.visit.world(), canvas)
  }
}

// Sizes the canvas to the window, and returns its width over its height.
fn fit(canvas: HTMLCanvasElement) -> F32 {
  graphics.resize_to_display(canvas, most_pixels: 3_000_000)
  F32(max(canvas.width, 1)) / F32(max(canvas.height, 1))
}
