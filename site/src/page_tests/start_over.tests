// Start over, and its question.
import test_tabs { becomes_true, css }
import ./helpers/playing { choose, confirm_start_over, deliver, open_pool, start_over_button }
import ./helpers/reading { advice, air, is_asking, points, scoreboard }

with test_tabs

test "Start over asks before it wipes a score, and Space, Enter and Escape all keep playing" {
  set_time_limit(300s)
  tab = open_pool()
  expect becomes_true(10s, () => points(tab) >= 32)
  for key in ["space", "enter", "escape"] {
    tab.click(start_over_button())
    expect points(tab) >= 32
    expect tab.texts(css("dialog button")) == ["Keep playing", "Start over"]
    expect is_asking(tab) and tab.is_focused("Keep playing")
    tab.press(key)
    expect not is_asking(tab) and points(tab) >= 32
  }

  tab.click(start_over_button())
  confirm_start_over(tab)
  expect not is_asking(tab)
  expect scoreboard(tab) == ["0 scored", "Hoop 1: 0 of 30"]
}

test "with no score, one click starts over, and Space doesn't do it again" {
  set_time_limit(300s)
  tab = open_pool()
  tab.press("b")
  expect air(tab, :blown) >= 8
  tab.click(start_over_button())
  expect not is_asking(tab) and air(tab, :blown) == 0

  for key in ["b", "space", "enter"] { tab.press(key) }
  expect air(tab, :blown) >= 8
}

test "the game's keys do nothing while Start over asks, even after a click beside the question" {
  set_time_limit(300s)
  tab = open_pool()
  expect becomes_true(10s, () => points(tab) > 0)
  tab.click(start_over_button())
  blown = air(tab, :blown)
  for key in ["b", "f"] { tab.press(key) }
  tab.point_at(css("dialog"), -20.0, 20.0)
  tab.pointer_down()
  tab.pointer_up()
  for key in "b f left right up down a d w s".split(' ') { tab.press(key) }
  expect is_asking(tab) and air(tab, :blown) == blown

  // Any of those keys would have made the dolphins give way.
  tab.click("Keep playing")
  expect becomes_true(5s, () => advice(tab).starts_with("The dolphins are playing."))
  blown_since = air(tab, :blown)
  tab.press("b")
  expect air(tab, :blown) >= blown_since + 8 and points(tab) > 0
}

test "the question says what will be lost, in the open pool and in a trial" {
  set_time_limit(600s)
  tab = open_pool()
  expect becomes_true(10s, () => points(tab) > 0)
  tab.click(start_over_button())
  expect tab.is_visible("Your score and all of the air will be lost.")
  tab.click("Keep playing")

  choose(tab, 1)
  deliver(tab, 1)
  expect points(tab) > 0
  tab.click(start_over_button())
  expect tab.is_visible("This trial will begin again, and its score won't be recorded.")
}
