// How dialogs open and close.
import test_tabs { BrowserTab, becomes_true, css, wait }
import ./helpers/playing { choose, open_every_trial, open_pool, start_over_button }
import ./helpers/reading { air, count_of_air, points, supplies }
import ./helpers/screens { Pixel, phone }

with test_tabs

test "the help opens and closes" {
  set_time_limit(300s)
  tab = open_pool()
  tab.click("How to play")
  tab.click("Playing by keyboard")
  expect tab.is_visible("Flick a ring")
  tab.click("Dive in")
  expect not tab.is_visible("Flick a ring")
}

// ## Opening at the top

// Whether the first line of this part of the open dialog shows.
fn starts_in_view(tab: BrowserTab, part: Str) -> Bool {
  (frame, box) = (tab.bounding_box(css("dialog")), tab.bounding_box(css("dialog {part}")))
  0 <= frame.y <= box.y and box.y + 20 <= frame.y + frame.height
}

test "in a short window, the help opens with its title and step 1 in view, each time" {
  set_time_limit(600s)
  tab = open_pool()
  for (width, height) in [(844, 390), (375, 553), (320, 568), (640, 400)] {
    tab.resize(width, height)
    for _ in 0..2 {
      tab.click("How to play")
      expect starts_in_view(tab, "h2") and starts_in_view(tab, "li:first-child")
      tab.scroll_by(css("dialog"), 0.0, 2000.0)
      expect not starts_in_view(tab, "h2")
      tab.click("Dive in")
    }
  }
}

type Kind = help | trials | result | question

fn opener_of(kind: Kind) -> Text {
  match kind {
    :help => "How to play"
    :trials => "Trials"
    :result => "Finish"
    :question => start_over_button()
  }
}

// The last window is too short for any of them.
test "every dialog opens at its top, by pointer or by keyboard, wherever it was last left" {
  set_time_limit(900s)
  kind = each(Kind.all)
  tab = open_pool()
  if kind is :question { expect becomes_true(10s, () => points(tab) > 0) }
  for (width, height) in [(844, 390), (375, 553), (320, 568), (640, 400), (568, 110)] {
    tab.resize(width, height)
    for is_key in [false, true] {
      if kind is :result {
        tab.click("Trials")
        tab.press("enter")
      }

      if is_key { tab.press_in(opener_of(kind), "enter") } else { tab.click(opener_of(kind)) }
      title = tab.bounding_box(css("dialog h2"))
      expect starts_in_view(tab, "h2")
      tab.scroll_by(css("dialog"), 0.0, -2000.0)
      expect tab.bounding_box(css("dialog h2")) == title

      tab.scroll_by(css("dialog"), 0.0, 2000.0)
      tab.press("escape")
      expect tab.count(css("dialog[open]")) == 0
    }
  }
}

// ## The second half of a double click

fn middle_of(tab: BrowserTab, target: Str) -> Pixel {
  box = tab.bounding_box(target)
  Pixel { x: box.x + box.width / 2, y: box.y + box.height / 2 }
}

fn tap_pool(tab: BrowserTab, at: Pixel, is_touch: Bool = false) {
  if is_touch {
    tab.finger_down(css("canvas"), at.x, at.y)
    tab.finger_up()
  } else {
    tab.point_at(css("canvas"), at.x, at.y)
    tab.pointer_down()
    tab.pointer_up()
  }
}

// Returns where the button was.
fn close_with(tab: BrowserTab, button: Str, is_touch: Bool = false) -> Pixel {
  at = middle_of(tab, button)
  if is_touch { tab.tap(button) } else { tab.click(button) }
  at
}

test "a double click on Trial 1 and a double tap on Try again leave the whole breath" {
  set_time_limit(600s)
  tab = open_pool(screen: phone)
  tab.click("Trials")
  chosen = close_with(tab, "Trial 1")
  wait(100ms)
  tap_pool(tab, chosen)
  expect air(tab, :breath) == 100

  tab.click("Finish")
  again = close_with(tab, "Try again", is_touch: true)
  wait(300ms)
  tap_pool(tab, again, is_touch: true)
  expect air(tab, :breath) == 100
  wait(1s)
  tap_pool(tab, again, is_touch: true)
  expect 84 <= air(tab, :breath) <= 92
}

// No time passes in a tap, so neither a jar nor a dolphin can add to this.
fn does_tap_blow(tab: BrowserTab, at: Pixel, is_touch: Bool = false) -> Bool {
  before = count_of_air(tab)
  tap_pool(tab, at, is_touch: is_touch)
  count_of_air(tab) != before
}

test "a double click on any dialog's button blows no air, in either game" {
  set_time_limit(900s)
  is_touch = each(false, true)
  tab = open_pool(screen: phone)
  open_every_trial(tab)
  expect becomes_true(10s, () => points(tab) > 0)
  for (kind, label) in [
    (Kind.question, "Keep playing"), (:question, "Start over"), (:help, "Dive in"),
    (:trials, "Close"), (:trials, "Trial 2"), (:help, "Dive in"), (:result, "Try again"),
    (:result, "Next trial"), (:result, "Open pool"),
  ] {
    tab.click(opener_of(kind))
    at = close_with(tab, css("dialog button", text: label), is_touch: is_touch)
    wait(100ms)
    expect not does_tap_blow(tab, at, is_touch: is_touch)
    wait(450ms)
    expect does_tap_blow(tab, at, is_touch: is_touch)
  }
}

fn try_again(tab: BrowserTab) -> Pixel {
  tab.click("Finish")
  close_with(tab, "Try again")
}

test "only taps within 30 pixels and half a second of that click blow nothing, however many" {
  set_time_limit(600s)
  tab = open_pool()
  choose(tab, 1)
  for (right, down, pause, blows) in [
    (28.0, 0.0, 0ms, false), (-20.0, 20.0, 480ms, false), (0.0, -28.0, 250ms, false),
    (32.0, 0.0, 0ms, true), (-23.0, -23.0, 0ms, true), (100.0, 0.0, 0ms, true),
    (0.0, 0.0, 520ms, true),
  ] {
    at = try_again(tab)
    wait(pause)
    for _ in 0..2 {
      expect does_tap_blow(tab, Pixel { x: at.x + right, y: at.y + down }) == blows
    }
  }
}

test "a hold, a drag and the keys work at once after a dialog's button" {
  set_time_limit(600s)
  tab = open_pool()
  choose(tab, 1)
  _ = try_again(tab)
  wait(200ms)
  tab.pointer_down()
  wait(1s)
  tab.pointer_up()

  // From the 14th step of 60, a hold blows a unit or two in every other.
  expect 52 <= air(tab, :breath) <= 76

  from = try_again(tab)
  tab.pointer_down()
  tab.point_at(css("canvas"), from.x, from.y + 60)
  tab.pointer_up()
  expect supplies(tab) == ["100 breath", "2 flicks left"]

  _ = try_again(tab)
  tab.press("b")
  expect 84 <= air(tab, :breath) <= 92
}

test "a tap blows at once if a key or a click beside the dialog closed it" {
  set_time_limit(600s)
  tab = open_pool()
  choose(tab, 1)
  wait(1s)
  tab.click("Finish")
  button = middle_of(tab, "Try again")
  tab.press("enter")
  expect does_tap_blow(tab, button) and does_tap_blow(tab, Pixel { x: 2, y: 2 })

  tab.click("How to play")
  frame = tab.bounding_box(css("dialog"))
  tab.point_at(css("dialog"), -10.0, 150.0)
  tab.pointer_down()
  tab.pointer_up()
  expect does_tap_blow(tab, Pixel { x: frame.x - 10, y: frame.y + 150 })
}
