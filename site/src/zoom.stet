// Whether the browser has zoomed the page in. Only then can a touch on the pool be a pinch.
import browser

pub var is_zoomed_in = false

// A page may be zoomed in as it loads. Its scale needn't be 1 when all of it shows, so this goes by
// its width, which is rounded to a pixel.
task watch_zoom {
  shown = window.visual_viewport else return
  loop {
    @is_zoomed_in = shown.width < F64(document.document_element.client_width - 1)
    _ = await shown.next_resize()
  }
}

pub fn may_be_pinch(press: PointerEvent) -> Bool { press.touch and @is_zoomed_in }

// A second finger leaves no doubt.
pub fn is_pinch(press: PointerEvent) -> Bool {
  may_be_pinch(press)
    and browser.event_of(press.handle)?.as<browser.PointerEvent>()?.is_primary == false
}
