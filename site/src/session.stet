// The page's state. It passes input to the visit, steps it 60 times a second, and has it drawn.
import browser
import gpu
import graphics
import shading { Vec2, vec2 }
import ./picture { Picture }
import ./results
import ./rules/basin { step_seconds }
import ./rules/trial { Trial }
import ./sound
import ./tail { Doubts, Order }
import ./visit { Dialog, Visit }

// A press this soon after a click, and this near it, may be the second half of a double click.
const double_click_ms = 500.0
const double_click_pixels = 30.0

// Where in the window a click was, in pixels, and when it was carried out.
data Click { x: F64, y: F64, ms: F64 }

// A visit keeps nothing on the GPU, so a game outlasts the loss of one.
pub var visit = first_visit()
pub var has_gpu: Bool? = none
pub var is_zoomed_in = false

var screen: HTMLCanvasElement? = none

// There's one tail, so it follows only the pointer that was pressed last.
var pointer_id: Int? = none

// The latest click on a dialog's button. Each of those closes its dialog, and uncovers the pool.
var closing_click: Click? = none

fn first_visit() -> Visit { Visit(1.6, new_seed()) }

fn new_seed() -> Int { Random.below(1_000_000) }

pub fn show_on(canvas: HTMLCanvasElement) { @screen = canvas }

// ## Input

pub fn press(event: PointerEvent) {
  if event.button != 0 { return }
  @pointer_id = event.id
  may_be_pinch = event.touch and @is_zoomed_in
  if may_be_pinch and is_second_finger(event) {
    if @visit.is_pressed() { @visit.drop_press_and_aim() }
    return
  }

  may_be_double_click = @closing_click is some(click) and click.may_be_doubled_by(event)
  @visit.press(in_window(event), doubts: Doubts { may_be_pinch, may_be_double_click })
}

// This hears each click before its button does. One that a key made has no count, and no place.
pub fn note_closing_clicks(page: HTMLElement) {
  page.on_click(event => {
    button = event.target?.as<Element>()?.closest("dialog button")
    if button is not none and event.detail > 0 {
      @closing_click = Click { x: event.client_x, y: event.client_y, ms: window.performance.now() }
    }
  }, capture: true)
}

fn Click.may_be_doubled_by(self, later: PointerEvent) -> Bool {
  later.time_stamp - @ms <= double_click_ms
    and (later.client_x - @x).hypot(later.client_y - @y) <= double_click_pixels
}

fn is_second_finger(event: PointerEvent) -> Bool {
  browser.event_of(event.handle)?.as<browser.PointerEvent>()?.is_primary == false
}

pub fn drag(event: PointerEvent) {
  if @pointer_id == event.id { @visit.drag(in_window(event)) }
}

pub fn release(event: PointerEvent) {
  if @pointer_id == event.id { @visit.release() }
}

pub fn cancel_press(event: PointerEvent) {
  if @pointer_id == event.id { @visit.drop_press_and_aim() }
}

// A pointer that's let go in another tab is never reported.
task drop_press_when_hidden {
  loop {
    await Window.wait_for(["visibilitychange"])
    if @visit.is_pressed() { @visit.drop_press_and_aim() }
  }
}

// A page may be zoomed in as it loads. Its scale needn't be 1 when all of it shows, so this goes by
// its width, which is rounded to a pixel.
task watch_zoom {
  shown = window.visual_viewport else return
  loop {
    @is_zoomed_in = shown.width < F64(document.document_element.client_width - 1)
    _ = await shown.next_resize()
  }
}

pub fn obey(order: Order) { @visit.obey(order) }

pub fn breathe_in() { @visit.breathe_in() }

pub fn start_over() { @visit.start_over(new_seed()) }

pub fn open(dialog: Dialog) { @visit.open(dialog) }

pub fn close_dialog() { @visit.close_dialog() }

fn in_window(event: PointerEvent) -> Vec2 {
  vec2(F32(event.x / max(event.width, 1.0)), F32(event.y / max(event.height, 1.0)))
}

// ## Trials

pub fn begin(trial: Trial) { @visit.begin(trial, new_seed()) }

pub fn finish() {
  if @visit.stands_still() { return }
  @visit.finish()
  record_any_result()
}

pub fn leave() { @visit.leave() }

// A trial stands still once it has ended, so this meets each result only once.
fn record_any_result() {
  claim before results.record(played) { old @visit.outcome == played }

  if @visit.outcome is some(played) { results.record(played) }
}

// ## Frames

// A browser may take its GPU away, as after a long sleep, and then have none for a while.
task find_gpu {
  loop {
    @has_gpu = await gpu.start()
    if @has_gpu == true {
      await gpu.lost()
      @has_gpu = none
    }

    await sleep(2s)
  }
}

task play {
  run while @has_gpu == true and @screen is some(canvas)

  // Each attempt at a trial has a new picture, so that it doesn't share the open pool's dye.
  var pool_picture = Picture(), trial_picture = Picture(), attempts = @visit.attempts
  var last_frame = await Window.next_frame(), unspent = step_seconds / 4
  loop {
    now = await Window.next_frame()

    // Steps are all the same length. A hidden tab gets no frames, so the gap is limited.
    unspent = min(unspent + F32((now - last_frame) / 1000.0), 4.25 * step_seconds)
    last_frame = now
    @visit.resize(fit(canvas))
    if replace(edit attempts, @visit.attempts) != @visit.attempts { trial_picture = Picture() }
    edit picture = if @visit.attempt is none { pool_picture } else { trial_picture }
    while unspent >= step_seconds {
      if not @visit.stands_still() {
        for happened in @visit.step() { sound.answer(happened) }
        picture.step(@visit.world())
        record_any_result()
      }

      unspent -= step_seconds
    }

    picture.draw(@visit.world(), canvas)
  }
}

// Sizes the canvas to the window, and returns its width over its height.
fn fit(canvas: HTMLCanvasElement) -> F32 {
  graphics.resize_to_display(canvas, most_pixels: 3_000_000)
  F32(max(canvas.width, 1)) / F32(max(canvas.height, 1))
}
