// Decides which of the mouse's and the fingers' events are meant for the tail.
import shading { Vec2, vec2 }
import ./double_click
import ./session
import ./tail { Doubts }
import ./zoom

const main_button = 0

// There's one tail, so it follows only the pointer that was pressed last.
var pointer_id: Int? = none

pub fn press(event: PointerEvent) {
  if event.button != main_button { return }
  @pointer_id = event.id
  if not zoom.is_pinch(event) {
    session.press(in_window(event), doubts_about(event))
  } else if session.visit.is_pressed() {
    session.drop_press_and_aim()
  }
}

pub fn drag(event: PointerEvent) {
  if @pointer_id == event.id { session.drag(in_window(event)) }
}

pub fn release(event: PointerEvent) {
  if @pointer_id == event.id { session.release() }
}

pub fn cancel(event: PointerEvent) {
  if @pointer_id == event.id { session.drop_press_and_aim() }
}

// A pointer that's let go in another tab is never reported.
task drop_press_when_hidden {
  loop {
    await Window.wait_for(["visibilitychange"])
    if session.visit.is_pressed() { session.drop_press_and_aim() }
  }
}

fn doubts_about(event: PointerEvent) -> Doubts {
  Doubts {
    may_be_pinch: zoom.may_be_pinch(event),
    may_be_double_click: double_click.may_be_second_half(event),
  }
}

fn in_window(event: PointerEvent) -> Vec2 {
  vec2(F32(event.x / max(event.width, 1.0)), F32(event.y / max(event.height, 1.0)))
}
