// Each of a dialog's buttons closes it, so the second half of a double click lands on the pool.
import browser

// A press this soon after a click, and this near it, may be that second half.
const most_ms = 500.0
const most_pixels = 30.0

// Where in the window a click was, in pixels, and when it was carried out.
data Click { x: F64, y: F64, ms: F64 }

// The latest click on a dialog's button.
var closing_click: Click? = none

// This hears each click before its button does. One that a key made has no count, and no place.
pub fn note_closing_clicks(page: HTMLElement) {
  page.on_click(event => {
    button = event.target?.as<Element>()?.closest("dialog button")
    if button is not none and event.detail > 0 {
      @closing_click = Click { x: event.client_x, y: event.client_y, ms: window.performance.now() }
    }
  }, capture: true)
}

pub fn may_be_second_half(press: PointerEvent) -> Bool {
  click = @closing_click else return false
  press.time_stamp - click.ms <= most_ms
    and (press.client_x - click.x).hypot(press.client_y - click.y) <= most_pixels
}
