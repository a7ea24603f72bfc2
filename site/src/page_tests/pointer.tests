// Which presses on the pool count, and what ends them.
import test_tabs { BrowserTab, css, wait }
import ./helpers/playing { choose, flick_down, leave_and_come_back, open_pool, point }
import ./helpers/reading { advice, air, expect_fresh_first_trial, result }
import ./helpers/screens { small_screen }

with test_tabs

test "a drag still flicks its ring if the browser cancels the touch of a resting palm" {
  set_time_limit(300s)
  tab = open_pool()
  tab.finger_down(css("canvas"), 100.0, 250.0)
  point(tab, 4, 2.4)
  tab.pointer_down()
  wait(1s)
  point(tab, 4, 4.4)
  tab.cancel_touch()
  tab.pointer_up()
  wait(1s)
  expect advice(tab).starts_with("The ring has the air.")
}

type Stray = slide | lift | cancel

test "a hold goes on blowing, whatever a finger that came down before it does" {
  set_time_limit(300s)
  stray = each(Stray.all)
  tab = open_pool()
  tab.finger_down(css("canvas"), 100.0, 250.0)
  point(tab, 4, 2.4)
  tab.pointer_down()
  match stray {
    :slide => tab.finger_move(css("canvas"), 100.0, 150.0)
    :lift => tab.finger_up()
    :cancel => tab.cancel_touch()
  }

  expect is_blowing(tab)
}

test "a hold stops blowing when its own touch is canceled" {
  set_time_limit(300s)
  tab = open_pool()
  tab.finger_down(css("canvas"), 100.0, 150.0)
  expect is_blowing(tab)
  tab.cancel_touch()
  expect not is_blowing(tab)
}

// A hold blows at least 30 units a second. The first wait lets the mother's first breath go by.
fn is_blowing(tab: BrowserTab) -> Bool {
  wait(1s)
  before = air(tab, :blown)
  wait(1s)
  air(tab, :blown) - before >= 30
}

test "a long touch goes on blowing when the browser asks for its menu" {
  set_time_limit(300s)
  tab = open_pool()
  tab.finger_down(css("canvas"), 100.0, 150.0)
  wait(500ms)
  tab.fire_event(css("canvas"), "contextmenu")
  expect is_blowing(tab)
}

test "a drag that's let go after Finish makes no ring, in that attempt or the next" {
  set_time_limit(300s)
  tab = open_pool()
  choose(tab, 1)
  (from, to) = (small_screen.pixel(0, 2.5), small_screen.pixel(0, 4.5))
  tab.finger_down(css("canvas"), from.x, from.y)
  tab.finger_move(css("canvas"), to.x, to.y)
  tab.click("Finish")
  tab.finger_up()
  expect result(tab) == ["0 scored in 0 flicks", "No best yet"]

  tab.click("Try again")
  wait(1s)
  expect_fresh_first_trial(tab)
}

// ## Leaving the page

test "hiding the page ends a hold, and a new press blows as usual" {
  set_time_limit(300s)
  tab = open_pool()
  point(tab, 4, 2.4)
  tab.pointer_down()
  wait(1s)
  leave_and_come_back(tab)
  expect not is_blowing(tab)

  tab.pointer_up()
  tab.pointer_down()
  expect is_blowing(tab)
}

test "hiding the page ends a drag with no ring, and a new drag flicks as usual" {
  set_time_limit(300s)
  tab = open_pool()
  point(tab, 4, 2.4)
  tab.pointer_down()
  wait(1s)
  point(tab, 4, 4.4)
  leave_and_come_back(tab)
  tab.pointer_up()
  wait(1s)
  expect advice(tab).starts_with("Hold in the shallows")

  flick_down(tab, 4, 2.4, hold: 1s)
  wait(1s)
  expect advice(tab).starts_with("The ring has the air.")
}

type Gesture = tap | hold | drag

test "a press of any kind is over once the page has been hidden, though it's dragged or let go" {
  set_time_limit(600s)
  (gesture, is_touch) = (each(Gesture.all), each(false, true))
  tab = open_pool()
  for key in ["b", "b"] { tab.press(key) }
  point(tab, 0, 2.4)
  if is_touch { tab.finger_down(css("canvas"), 288.0, 138.0) } else { tab.pointer_down() }
  if gesture is :hold { wait(500ms) }
  if gesture is :drag { drag_down(tab, is_touch) }
  leave_and_come_back(tab)

  blown = air(tab, :blown)
  if gesture is :hold { drag_down(tab, is_touch) }
  if is_touch { tab.finger_up() } else { tab.pointer_up() }
  expect air(tab, :blown) == blown

  // A ring would have gathered the air that the keys blew.
  wait(1s)
  expect advice(tab).starts_with("Hold in the shallows")
}

fn drag_down(tab: BrowserTab, is_touch: Bool) {
  if is_touch { tab.finger_move(css("canvas"), 288.0, 198.0) } else { point(tab, 0, 4.4) }
}
