import test_tabs { BrowserTab, becomes_true, css }
import ./viewing { open_pool, points, start_over_button }

with test_tabs

// ## Opening at the top

// Whether the first line of this part of the open dialog shows.
fn starts_in_view(tab: BrowserTab, part: Str) -> Bool {
  (frame, box) = (tab.bounding_box(css("dialog")), tab.bounding_box(css("dialog {part}")))
  0 <= frame.y <= box.y and box.y + 20 <= frame.y + frame.height
}

test "in a short window, the help opens with its title and step 1 in view, each time" {
  set_time_limit(600s)
  tab = open_pool()
  for (width, height) in [(844, 390), (375, 553), (320, 568), (640, 400)] {
    tab.resize(width, height)
    for _ in 0..2 {
      tab.click("How to play")
      expect starts_in_view(tab, "h2") and starts_in_view(tab, "li:first-child")
      tab.scroll_by(css("dialog"), 0.0, 2000.0)
      expect not starts_in_view(tab, "h2")
      tab.click("Dive in")
    }
  }
}

type Kind = help | trials | result | question

fn opener_of(kind: Kind) -> Text {
  match kind {
    :help => "How to play"
    :trials => "Trials"
    :result => "Finish"
    :question => start_over_button()
  }
}

// The last window is too short for any of them.
test "every dialog opens at its top, by pointer or by keyboard, wherever it was last left" {
  set_time_limit(900s)
  kind = each(Kind.all)
  tab = open_pool()
  if kind is :question { expect becomes_true(10s, () => points(tab) > 0) }
  for (width, height) in [(844, 390), (375, 553), (320, 568), (640, 400), (568, 110)] {
    tab.resize(width, height)
    for is_key in [false, true] {
      if kind is :result {
        tab.click("Trials")
        tab.press("enter")
      }

      if is_key { tab.press_in(opener_of(kind), "enter") } else { tab.click(opener_of(kind)) }
      title = tab.bounding_box(css("dialog h2"))
      expect starts_in_view(tab, "h2")
      tab.scroll_by(css("dialog"), 0.0, -2000.0)
      expect tab.bounding_box(css("dialog h2")) == title

      tab.scroll_by(css("dialog"), 0.0, 2000.0)
      tab.press("escape")
      expect tab.count(css("dialog[open]")) == 0
    }
  }
}
