// The page's state, which is one visit. Only this file can change it, so the pointer, the keys, the
// buttons and the frames all go through these functions.
import shading { Vec2 }
import ./results
import ./rules/trial { Trial }
import ./sound
import ./tail { Doubts, Order }
import ./visit { Dialog, Visit }

// The visit begins before there's a canvas to measure, so until the first frame it takes the window
// to be a laptop's, at 16 by 10.
const guessed_aspect: F32 = 1.6

// A visit keeps nothing on the GPU, so a game outlasts the loss of one.
pub var visit = first_visit()

fn first_visit() -> Visit { Visit(guessed_aspect, new_seed()) }

fn new_seed() -> Int { Random.below(1_000_000) }

// ## Frames

// `aspect` is the window's width over its height.
pub fn resize(aspect: F32) { @visit.resize(aspect) }

// Moves on by one step, with its sounds. Returns false if the visit stands still.
pub fn step() -> Bool {
  if @visit.stands_still() { return false }
  for happened in @visit.step() { sound.answer(happened) }
  record_any_result()
  true
}

// ## Input

// `uv` runs from (0, 0) to (1, 1) across the window.
pub fn press(uv: Vec2, doubts: Doubts) { @visit.press(uv, doubts: doubts) }

pub fn drag(uv: Vec2) { @visit.drag(uv) }

pub fn release() { @visit.release() }

pub fn drop_press_and_aim() { @visit.drop_press_and_aim() }

pub fn obey(order: Order) { @visit.obey(order) }

pub fn breathe_in() { @visit.breathe_in() }

// ## Dialogs

pub fn open(dialog: Dialog) { @visit.open(dialog) }

pub fn close_dialog() { @visit.close_dialog() }

// ## Beginning and ending a game

pub fn start_over() { @visit.start_over(new_seed()) }

pub fn begin(trial: Trial) { @visit.begin(trial, new_seed()) }

pub fn finish() {
  if @visit.stands_still() { return }
  @visit.finish()
  record_any_result()
}

pub fn leave() { @visit.leave() }

// A trial stands still once it has ended, so this meets each result only once.
fn record_any_result() {
  claim before results.record(played) { old @visit.outcome == played }

  if @visit.outcome is some(played) { results.record(played) }
}
