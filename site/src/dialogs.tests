import test_tabs { BrowserTab, becomes_true, css, wait }
import ./viewing { numbers, open_pool, points, start_over_button }

with test_tabs

// ## Opening at the top

// Whether the first line of this part of the open dialog shows.
fn starts_in_view(tab: BrowserTab, part: Str) -> Bool {
  (frame, box) = (tab.bounding_box(css("dialog")), tab.bounding_box(css("dialog {part}")))
  0 <= frame.y <= box.y and box.y + 20 <= frame.y + frame.height
}

test "in a short window, the help opens with its title and step 1 in view, each time" {
  set_time_limit(600s)
  tab = open_pool()
  for (width, height) in [(844, 390), (375, 553), (320, 568), (640, 400)] {
    tab.resize(width, height)
    for _ in 0..2 {
      tab.click("How to play")
      expect starts_in_view(tab, "h2") and starts_in_view(tab, "li:first-child")
      tab.scroll_by(css("dialog"), 0.0, 2000.0)
      expect not starts_in_view(tab, "h2")
      tab.click("Dive in")
    }
  }
}

type Kind = help | trials | result | question

fn opener_of(kind: Kind) -> Text {
  match kind {
    :help => "How to play"
    :trials => "Trials"
    :result => "Finish"
    :question => start_over_button()
  }
}

// The last window is too short for any of them.
test "every dialog opens at its top, by pointer or by keyboard, wherever it was last left" {
  set_time_limit(900s)
  kind = each(Kind.all)
  tab = open_pool()
  if kind is :question { expect becomes_true(10s, () => points(tab) > 0) }
  for (width, height) in [(844, 390), (375, 553), (320, 568), (640, 400), (568, 110)] {
    tab.resize(width, height)
    for is_key in [false, true] {
      if kind is :result {
        tab.click("Trials")
        tab.press("enter")
      }

      if is_key { tab.press_in(opener_of(kind), "enter") } else { tab.click(opener_of(kind)) }
      title = tab.bounding_box(css("dialog h2"))
      expect starts_in_view(tab, "h2")
      tab.scroll_by(css("dialog"), 0.0, -2000.0)
      expect tab.bounding_box(css("dialog h2")) == title

      tab.scroll_by(css("dialog"), 0.0, 2000.0)
      tab.press("escape")
      expect tab.count(css("dialog[open]")) == 0
    }
  }
}

// ## The second half of a double click

// A place in the window, in pixels.
data Place { x: F64, y: F64 }

fn middle_of(tab: BrowserTab, target: Str) -> Place {
  box = tab.bounding_box(target)
  Place { x: box.x + box.width / 2, y: box.y + box.height / 2 }
}

fn tap_pool(tab: BrowserTab, at: Place, is_touch: Bool = false) {
  if is_touch {
    tab.finger_down(css("canvas"), at.x, at.y)
    tab.finger_up()
  } else {
    tab.point_at(css("canvas"), at.x, at.y)
    tab.pointer_down()
    tab.pointer_up()
  }
}

// Returns where the button was.
fn close_with(tab: BrowserTab, button: Str, is_touch: Bool = false) -> Place {
  at = middle_of(tab, button)
  if is_touch { tab.tap(button) } else { tab.click(button) }
  at
}

fn breath(tab: BrowserTab) -> Int { numbers(tab, ".ledger")[1] }

test "a double click on Trial 1 and a double tap on Try again leave the whole breath" {
  set_time_limit(600s)
  tab = open_pool()
  tab.resize(390, 844)
  tab.click("Trials")
  chosen = close_with(tab, "Trial 1")
  wait(100ms)
  tap_pool(tab, chosen)
  expect breath(tab) == 100

  tab.click("Finish")
  again = close_with(tab, "Try again", is_touch: true)
  wait(300ms)
  tap_pool(tab, again, is_touch: true)
  expect breath(tab) == 100
  wait(1s)
  tap_pool(tab, again, is_touch: true)
  expect 84 <= breath(tab) <= 92
}
