// Choosing, playing and ending a trial.
import shading { vec2 }
import test_tabs { BrowserTab, becomes_true, css, wait }
import ../rules/trial { Trial }
import ../world { World, play_by_pointer }
import ./helpers/playing {
  choose, confirm_start_over, deliver, flick_down, open_pool, point, start_over_button,
}
import ./helpers/reading {
  advice, air, count_of_air, expect_fresh_first_trial, is_asking, open_trials, points, result,
  stars, supplies,
}
import ./helpers/screens { laptop, phone }

with test_tabs

fn offers(tab: BrowserTab) -> List<Text> { tab.texts(css(".result button")) }

test "the list gives each trial's goal, flicks and current, and a result says what earns stars" {
  set_time_limit(300s)
  tab = open_pool()
  tab.click("Trials")
  expect tab.texts(css(".trials .best + small")) == [
    "Goal 40, 3 flicks",
    "Goal 50, 4 flicks",
    "Goal 60, 4 flicks, a current",
    "Goal 70, 4 flicks",
    "Goal 80, 5 flicks, a current",
  ]

  for label in ["Trial 1", "Finish"] { tab.click(label) }
  expect tab.texts(css("#result small")) == ["40 earns one star, 90 two and 100 three."]
}

test "trial 1 starts with a full breath and three flicks, and is the same a minute later" {
  set_time_limit(600s)
  tab = open_pool()
  tab.set_frame_rate(15)
  choose(tab, 1)
  expect_fresh_first_trial(tab)
  wait(1m)
  expect_fresh_first_trial(tab)
  expect result(tab).is_empty() and advice(tab).starts_with("Hold to blow bubbles at the marked")
}

test "a hidden drag costs no flick, and the trial ends when the third of three rings is gone" {
  set_time_limit(300s)
  tab = open_pool()
  choose(tab, 1)
  point(tab, 4, 2.4)
  tab.pointer_down()
  point(tab, 4, 4.4)
  tab.hide()
  wait(1s)
  tab.show()
  tab.pointer_up()
  expect_fresh_first_trial(tab)

  for k, left in ["2 flicks left", "1 flick left", "0 flicks left", "0 flicks left"] {
    flick_down(tab, F64(k) * 3.0 - 5.0, 3)
    expect supplies(tab) == ["100 breath", left]
    wait(200ms)
  }

  // The strongest ring lasts a little over eleven seconds.
  wait(10s)
  expect result(tab).is_empty() and advice(tab).starts_with("That was your last ring.")
  expect becomes_true(2s, () => result(tab) == ["0 scored in 3 flicks", "No best yet"])
}

test "a trial stands still while the help is open, whatever keys are pressed" {
  set_time_limit(1200s)
  tab = open_pool()
  choose(tab, 1)
  for key in ["b", "b", "f"] { tab.press(key) }
  wait(1s)
  before = shown(tab)
  (breath, loose, held) = (air(tab, :breath), air(tab, :loose), air(tab, :held))
  expect count_of_air(tab) == "100 = {breath} breath + {loose} loose + {held} in rings + 0 surfaced"
  expect held >= 16 and breath + loose + held == 100

  tab.click("How to play")
  for key in ["b", "f"] { tab.press(key) }
  wait(20s)
  tab.click("Dive in")
  expect shown(tab) == before and advice(tab).starts_with("The ring has the air.")
  wait(1s)
  expect advice(tab).starts_with("It's tiring!")
}

test "a breath that's blown and left to surface ends the trial with nothing" {
  set_time_limit(300s)
  tab = open_pool()
  tab.click("Trials")
  expect open_trials(tab) == ["Trial 1"] and tab.count(css(".trials button")) == 5
  tab.click("Trial 1")
  expect tab.is_visible("Finish") and not tab.is_visible("Trials")

  point(tab, -3, 2)
  tab.pointer_down()
  wait(4s)
  tab.pointer_up()
  tab.press("b")
  expect supplies(tab) == ["0 breath", "3 flicks left"]
  expect becomes_true(10s, () => tab.is_visible("Trial 1 is over"))
  expect result(tab) == ["0 scored in 0 flicks", "No best yet"] and stars(tab) == "0 of 3 stars"
  expect offers(tab) == ["Try again", "Open pool"] and tab.count(css(".advice")) == 0

  tab.click("Open pool")
  expect tab.is_visible(css(".advice"))
  tab.click("Trials")
  expect open_trials(tab) == ["Trial 1"]
}

test "a trial can be chosen, won, tried again, finished and left by keyboard" {
  set_time_limit(300s)
  tab = open_pool()
  for key in ["tab", "enter", "enter"] { tab.press(key) }
  expect tab.is_visible("Finish") and tab.is_focused(css("canvas"))
  deliver(tab, 13)
  expect result(tab) == ["100 scored in 3 flicks", "A new best!"] and stars(tab) == "3 of 3 stars"
  expect offers(tab) == ["Try again", "Next trial", "Open pool"] and tab.is_focused("Try again")

  tab.press("enter")
  expect points(tab) == 0 and tab.is_focused(css("canvas"))
  for key in ["f", "tab", "enter"] { tab.press(key) }
  expect result(tab) == ["0 scored in 1 flick", "Best: 100 scored in 3 flicks"]

  for key in ["tab", "enter", "space", "enter"] { tab.press(key) }
  expect tab.is_focused(css("canvas"))
  for key in ["tab", "space"] { tab.press(key) }
  expect tab.is_visible("Trial 2 is over") and offers(tab) == ["Try again", "Open pool"]
  tab.press("escape")
  expect tab.is_visible("Trials") and tab.is_focused(css("canvas"))
}

fn shown(tab: BrowserTab) -> List<Text> { tab.texts(css(".scoreboard p, .ledger, .advice")) }

test "the open pool waits while a trial is played, started over and finished" {
  set_time_limit(600s)
  tab = open_pool()
  expect becomes_true(10s, () => points(tab) >= 32)
  flick_down(tab, 4, 2.4, hold: 1s)
  wait(1s)
  left = shown(tab)
  expect air(tab, :held) >= 20

  choose(tab, 1)
  deliver(tab, 2)
  expect points(tab) >= 16
  tab.click(start_over_button())

  // The last ring would have faded by now, and that would have ended the trial.
  wait(8s)
  expect is_asking(tab) and result(tab).is_empty()
  confirm_start_over(tab)
  expect_fresh_first_trial(tab)

  deliver(tab, 1)
  score = points(tab)
  tab.click("Finish")
  expect 8 <= score <= 16 and result(tab) == ["{score} scored in 3 flicks", "A new best!"]
  tab.click("Open pool")
  expect shown(tab) == left
}

test "all five trials can be won in turn by pointer alone, in a wide window and on a phone" {
  set_time_limit(1200s)
  screen = each(laptop, phone)
  tab = open_pool(screen: screen)
  tab.set_frame_rate(30)
  choose(tab, 1)
  for trial in Trial.all {
    point(tab, F64(trial.spot_x), 2.5, screen: screen)
    tab.pointer_down()
    expect becomes_true(4s, () => supplies(tab).has("0 breath"))
    tab.pointer_up()

    // The page doesn't say where its rings are, so a rehearsal does. That's only roughly right, so
    // this allows for trial 3's current, which would otherwise carry a whirl to the very rim.
    target = trial.hoop().at - vec2(if trial == :third { 0.5 } else { 0 }, 0)
    var rehearsal = World(1.6, 1, trial: trial)
    for start in play_by_pointer(edit rehearsal, trial, target) {
      // The whole breath may have scored with a flick to spare.
      if points(tab) == 100 { break }
      point(tab, F64(start.x), F64(start.y), screen: screen)
      tab.pointer_down()
      point(tab, F64(target.x), F64(target.y), screen: screen)
      tab.pointer_up()
      wait(1333ms)
    }

    expect becomes_true(5s, () => points(tab) >= trial.goal)
    if result(tab).is_empty() { tab.click("Finish") }
    expect result(tab)[1] == "A new best!" and offers(tab).has("Next trial") == (trial != :fifth)
    if trial != :fifth { tab.click("Next trial") }
  }
}
