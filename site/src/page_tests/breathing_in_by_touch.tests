// Pressing Breathe in with a finger, while another may be on the pool.
import test_tabs { BrowserTab, becomes_true, css, wait }
import ./helpers/playing { choose, open_pool, start_over_button }
import ./helpers/reading { air, count_of_air, full_count, supplies }
import ./helpers/screens { phone }
import ./helpers/viewing { colors_below, look }

with test_tabs

test "a second finger on Breathe in takes a hold's air back, and the hold goes on" {
  set_time_limit(600s)
  tab = open_pool(screen: phone)
  choose(tab, 1)
  tab.finger_down(css("canvas"), 195.0, 420.0)
  wait(1s)
  expect air(tab, :loose) >= 24
  tab.finger_down("Breathe in", 20.0, 10.0, finger: 2)
  tab.finger_up(finger: 2)
  expect count_of_air(tab) == full_count
  wait(500ms)
  expect air(tab, :loose) >= 14
}

type Touch = hold | drag | lift | button_down | button_up

fn perform(tab: BrowserTab, touch: Touch) {
  match touch {
    :hold => tab.finger_down(css("canvas"), 195.0, 400.0)
    :drag => tab.finger_move(css("canvas"), 195.0, 700.0)
    :lift => tab.finger_up()
    :button_down => tab.finger_down("Breathe in", 20.0, 10.0, finger: 2)
    :button_up => tab.finger_up(finger: 2)
  }
}

test "a tap on Breathe in and a drag each do just their own job, however they overlap" {
  set_time_limit(900s)
  tab = open_pool(screen: phone)
  choose(tab, 1)
  for down in 0..=3 {
    for up in down..=3 {
      var touches: List<Touch> = [:hold, :drag, :lift]
      touches.insert(up, :button_up)
      touches.insert(down, :button_down)
      tab.click(start_over_button())
      tab.press("b")
      for index, touch in touches {
        perform(tab, touch)
        done = touches[..=index]
        expect (count_of_air(tab) == full_count) == done.has(:button_up)
        expect supplies(tab).has(if done.has(:lift) { "2 flicks left" } else { "3 flicks left" })
      }

      // Only a ring from where the drag began would gather air from the spot.
      tab.press("b")
      expect becomes_true(1s, () => air(tab, :held) > 0)
    }
  }
}

test "a hold goes on through a press on Breathe in that began before it" {
  set_time_limit(600s)
  tab = open_pool(screen: phone)
  choose(tab, 1)
  for touch in [Touch.button_down, :hold] { perform(tab, touch) }
  wait(1s)
  expect air(tab, :loose) >= 24
  perform(tab, :button_up)
  expect count_of_air(tab) == full_count
  wait(500ms)
  expect air(tab, :loose) >= 14
}

test "the mouse and the keyboard still press Breathe in after a second finger has" {
  set_time_limit(600s)
  tab = open_pool(screen: phone)
  choose(tab, 1)
  for is_key in [false, true] {
    for touch in [Touch.hold, :button_down, :button_up, :lift] { perform(tab, touch) }
    expect count_of_air(tab) != full_count
    if is_key { tab.press_in("Breathe in", "space") } else { tab.click("Breathe in") }
    expect count_of_air(tab) == full_count
  }
}

test "a finger that slides off Breathe in, or whose touch is canceled, takes no air back" {
  set_time_limit(600s)
  tab = open_pool(screen: phone)
  choose(tab, 1)
  tab.press("b")
  before = count_of_air(tab)
  perform(tab, :button_down)
  tab.finger_move(css("canvas"), 100.0, 600.0, finger: 2)
  perform(tab, :button_up)
  perform(tab, :button_down)
  tab.cancel_touch()
  expect count_of_air(tab) == before and before != full_count
}

// Two ripples at once would lie on top of each other, and show only as a brighter one. This then
// starts over, so that the next is seen against the same water.
fn light_of_ripple(tab: BrowserTab) -> Int {
  look(tab)
  light = colors_below(tab, 0, 4.1, 24).sum(it => it.r)
  tab.click(start_over_button())
  light
}

test "a tap on Breathe in has one ripple, as a click has, with or without another finger down" {
  set_time_limit(1200s)
  tab = open_pool()
  choose(tab, 1)
  tab.click("Breathe in")
  one = light_of_ripple(tab)
  for _ in 0..2 { tab.click("Breathe in") }
  two = light_of_ripple(tab)
  expect two > one + 200

  tab.tap("Breathe in")
  expect (light_of_ripple(tab) - one).abs() < (two - one) / 3
  tab.finger_down(css("canvas"), 500.0, 200.0)
  tab.finger_move(css("canvas"), 500.0, 260.0)
  for touch in [Touch.button_down, :button_up] { perform(tab, touch) }
  expect (light_of_ripple(tab) - one).abs() < (two - one) / 3
}
