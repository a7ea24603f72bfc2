// Playing by keyboard.
import test_tabs { becomes_true, wait }
import ./helpers/playing { confirm_start_over, leave_and_come_back, open_pool, start_over_button }
import ./helpers/reading { advice, points, scoreboard }

with test_tabs

test "the game can be won by keyboard, and started over" {
  set_time_limit(300s)
  tab = open_pool()
  for key in ["left", "right", "a", "d", "b", "b", "f"] { tab.press(key) }
  wait(3s)
  for key in ["down", "down", "down", "down", "f"] { tab.press(key) }
  expect becomes_true(5s, () => points(tab) >= 16)

  tab.click(start_over_button())
  confirm_start_over(tab)
  expect scoreboard(tab) == ["0 scored", "Hoop 1: 0 of 30"]
  expect advice(tab).starts_with("Hold in the shallows")
}

test "the keyboard can flick a gentle ring, which tires at once" {
  set_time_limit(300s)
  tab = open_pool()
  for key in ["s", "s", "s", "b", "f"] { tab.press(key) }
  wait(1s)
  expect advice(tab).starts_with("It's tiring!")
}

test "the keyboard's aim outlasts a hidden page" {
  set_time_limit(300s)
  tab = open_pool()
  for key in ["s", "s", "s"] { tab.press(key) }
  leave_and_come_back(tab)
  for key in ["b", "f"] { tab.press(key) }
  wait(1s)
  expect advice(tab).starts_with("It's tiring!")
}
