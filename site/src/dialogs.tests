import test_tabs { BrowserTab, css }
import ./viewing { open_pool }

with test_tabs

// ## Opening at the top

// Whether the first line of this part of the open dialog shows.
fn starts_in_view(tab: BrowserTab, part: Str) -> Bool {
  (frame, box) = (tab.bounding_box(css("dialog")), tab.bounding_box(css("dialog {part}")))
  0 <= frame.y <= box.y and box.y + 20 <= frame.y + frame.height
}

test "in a short window, the help opens with its title and step 1 in view, each time" {
  set_time_limit(600s)
  tab = open_pool()
  for (width, height) in [(844, 390), (375, 553), (320, 568), (640, 400)] {
    tab.resize(width, height)
    for _ in 0..2 {
      tab.click("How to play")
      expect starts_in_view(tab, "h2") and starts_in_view(tab, "li:first-child")
      tab.scroll_by(css("dialog"), 0.0, 2000.0)
      expect not starts_in_view(tab, "h2")
      tab.click("Dive in")
    }
  }
}
