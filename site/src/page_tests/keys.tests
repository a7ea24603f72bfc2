// Playing by keyboard.
import test_tabs { BrowserTab, becomes_true, wait }
import ./helpers/playing {
  choose, confirm_start_over, leave_and_come_back, open_pool, start_over_button,
}
import ./helpers/reading { advice, air, is_asking, points, result, scoreboard, stars, supplies }

with test_tabs

test "the game can be won by keyboard, and started over" {
  set_time_limit(300s)
  tab = open_pool()
  for key in ["left", "right", "a", "d", "b", "b", "f"] { tab.press(key) }
  wait(3s)
  for key in ["down", "down", "down", "down", "f"] { tab.press(key) }
  expect becomes_true(5s, () => points(tab) >= 16)

  tab.click(start_over_button())
  confirm_start_over(tab)
  expect scoreboard(tab) == ["0 scored", "Hoop 1: 0 of 30"]
  expect advice(tab).starts_with("Hold in the shallows")
}

fn hold_key(tab: BrowserTab, key: Str, repeats: Int) {
  tab.key_down(key)
  for _ in 0..repeats { tab.key_repeat(key) }
  tab.key_up(key)
}

test "holding F makes just one ring, and holding B goes on blowing" {
  set_time_limit(300s)
  tab = open_pool()
  choose(tab, 1)
  hold_key(tab, "f", 5)
  expect supplies(tab) == ["100 breath", "2 flicks left"]
  hold_key(tab, "b", 12)
  expect supplies(tab) == ["0 breath", "2 flicks left"]
}

// The pauses are a person's, who is slow to react.
test "README.md's example wins trial 1" {
  set_time_limit(600s)
  tab = open_pool()
  for key in ["tab", "enter", "enter", "up", "up"] { tab.press(key) }
  tab.key_down("b")
  wait(500ms)
  while air(tab, :breath) > 0 {
    tab.key_repeat("b")
    wait(40ms)
  }

  tab.key_up("b")
  wait(600ms)
  tab.press("f")
  for _ in 0..2 {
    for _ in 0..4 {
      wait(250ms)
      tab.press("down")
    }

    expect becomes_true(2s, () => advice(tab).starts_with("It's tiring!"))
    wait(400ms)
    tab.press("f")
  }

  expect becomes_true(5s, () => result(tab) == ["100 scored in 3 flicks", "A new best!"])
  expect stars(tab) == "3 of 3 stars"
}

// ## What the aim outlasts

fn aim_gently(tab: BrowserTab) {
  for key in ["s", "s", "s"] { tab.press(key) }
}

// This shows how strong the aim is, since a gentle ring tires at once.
fn advice_on_next_ring(tab: BrowserTab) -> Text {
  for key in ["b", "f"] { tab.press(key) }
  wait(1s)
  advice(tab)
}

test "the keyboard can flick a gentle ring, which tires at once" {
  set_time_limit(300s)
  tab = open_pool()
  aim_gently(tab)
  expect advice_on_next_ring(tab).starts_with("It's tiring!")
}

test "the keyboard's aim outlasts a hidden page" {
  set_time_limit(300s)
  tab = open_pool()
  aim_gently(tab)
  leave_and_come_back(tab)
  expect advice_on_next_ring(tab).starts_with("It's tiring!")
}

test "a trial has an aim of its own, and the open pool's outlasts it" {
  set_time_limit(300s)
  tab = open_pool()
  aim_gently(tab)
  choose(tab, 1)
  expect advice_on_next_ring(tab) == "The ring has the air. Follow it down…"
  for label in ["Finish", "Open pool"] { tab.click(label) }
  expect advice_on_next_ring(tab).starts_with("It's tiring!")
}

test "a trial's aim outlasts the help, but not Start over" {
  set_time_limit(300s)
  tab = open_pool()
  choose(tab, 1)
  aim_gently(tab)
  for label in ["How to play", "Dive in"] { tab.click(label) }
  expect advice_on_next_ring(tab).starts_with("It's tiring!")
  tab.click(start_over_button())
  expect not is_asking(tab)
  expect advice_on_next_ring(tab).starts_with("The ring has the air.")
}
