// The open pool's game, from the first advice to a full hoop, and what it outlasts.
import test_tabs { BrowserTab, becomes_true, css, open_tab, wait }
import ./helpers/playing { flick_down, open_pool }
import ./helpers/reading { advice, air, count_of_air, points, scoreboard }
import ./helpers/viewing { color, colors_below, look }

with test_tabs

fn expect_count_to_add_up(tab: BrowserTab) {
  (loose, held, surfaced) = (air(tab, :loose), air(tab, :held), air(tab, :surfaced))
  expect count_of_air(tab)
    == "{loose + held + surfaced} blown = {loose} loose + {held} in rings + {surfaced} surfaced"
}

test "a viewer who follows the advice passes a cargo through the hoop, where it turns gold" {
  set_time_limit(1200s)
  tab = open_pool()
  expect advice(tab).starts_with("The dolphins are playing.")
  expect scoreboard(tab) == ["0 scored", "Hoop 1: 0 of 30"]

  flick_down(tab, 0, 2.4, hold: 1500ms)
  wait(1s)
  expect advice(tab).starts_with("The ring has the air.")
  wait(1500ms)
  expect advice(tab).starts_with("It's tiring!")
  expect air(tab, :held) >= 30
  expect_count_to_add_up(tab)

  flick_down(tab, 0, 4.3)
  expect becomes_true(5s, () => advice(tab) == "The hoop is full!")
  expect tab.texts(css(".round")) == ["Hoop 1: 30 of 30"]
  wait(300ms)
  look(tab)
  expect colors_below(tab, -2.3, 6.3, 24).any(it => it.is_gold())  // Glitter.
  expect color(tab, 0, 7.76).is_gold()                             // The nearest bead.

  wait(1s)
  look(tab)
  expect colors_below(tab, -0.85, 8.1, 15).count(it => it.is_gold()) >= 5  // The cargo.

  wait(2s)
  expect points(tab) >= 30 and tab.has_text(css(".round"), "Hoop 2: 0 of 45")
}

test "the count of air adds up all along, and still does once gold has surfaced" {
  set_time_limit(300s)
  tab = open_pool()
  tab.set_frame_rate(15)
  var has_gold_surfaced = false
  for _ in 0..90 {
    wait(1s)
    expect_count_to_add_up(tab)

    // There's more gold than all of the air that's still under water.
    has_gold_surfaced = points(tab) > air(tab, :loose) + air(tab, :held)
    if has_gold_surfaced { break }
  }

  expect has_gold_surfaced
}

test "sound is off at first, and the dolphins play on once it's turned on" {
  set_time_limit(300s)
  tab = open_pool()
  expect tab.attribute("Sound", "aria-pressed") == "false"
  tab.click("Sound")
  expect tab.attribute("Sound", "aria-pressed") == "true"
  expect becomes_true(12s, () => tab.has_text(css(".round"), "Hoop 2"))
}

test "a browser with no GPU is told what it lacks" {
  tab = open_tab("/")
  wait(100ms)
  expect tab.is_visible("This pool needs a browser that has WebGPU.")
}

test "a game outlasts the loss of the GPU, and is drawn again" {
  set_time_limit(300s)
  tab = open_pool()
  wait(7s)
  score = points(tab)
  tab.lose_gpu(missing_for: 1s)
  wait(2500ms)
  look(tab)
  expect points(tab) >= score >= 30
  expect color(tab, -7.6, 3.45).is_clay()
}

test "a game outlasts the help, the sound and a new size of window" {
  set_time_limit(300s)
  tab = open_pool()
  wait(7s)
  (score, blown) = (points(tab), air(tab, :blown))
  for label in ["How to play", "Dive in", "Sound"] { tab.click(label) }
  tab.resize(320, 600)
  wait(100ms)
  expect points(tab) >= score >= 30 and air(tab, :blown) >= blown
}

test "a game outlasts every key, each way of pressing, and a hidden tab" {
  set_time_limit(300s)
  tab = open_pool()
  wait(7s)
  (score, blown) = (points(tab), air(tab, :blown))
  for key in "b f left right up down a d w s space enter escape".split(' ') { tab.press(key) }
  flick_down(tab, 4, 2.4)
  tab.double_click(css("canvas"))
  tab.right_click(css("canvas"))
  tab.finger_down(css("canvas"), 100.0, 150.0)
  tab.cancel_touch()
  tab.hide()
  wait(1m)
  tab.show()
  wait(100ms)
  expect points(tab) >= score >= 30 and air(tab, :blown) > blown
}
