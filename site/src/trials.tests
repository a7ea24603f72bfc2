import shading { vec2 }
import test_tabs { BrowserTab, becomes_true, css, wait }
import ./playing {
  choose, confirm_start_over, flick_down, open_every_trial, open_pool, point, save_elsewhere,
  start_over_button,
}
import ./reading {
  advice, air, count_of_air, expect_fresh_first_trial, full_count, is_asking, points, result,
  scoreboard, supplies,
}
import ./screens { laptop, phone, phone_on_its_side }
import ./viewing { color, colors_below, colors_beside, look }
import ./world { World, play_by_pointer }

with test_tabs

fn open_trials(tab: BrowserTab) -> List<Text> { tab.texts(css(".trials button:enabled")) }

fn stars(tab: BrowserTab) -> Text? { tab.attribute(css("#result .stars"), "aria-label") }

fn offers(tab: BrowserTab) -> List<Text> { tab.texts(css(".result button")) }

// Takes this many puffs down through a hoop in the middle, with three flicks and by keyboard alone.
fn deliver(tab: BrowserTab, puffs: Int) {
  for _ in 0..puffs { tab.press("b") }
  for key in ["up", "f"] { tab.press(key) }
  for downs in [3, 3] {
    wait(1400ms)
    for _ in 0..downs { tab.press("down") }
    tab.press("f")
  }

  wait(3s)
}

test "trial 1 starts with a full breath and three flicks, and is the same a minute later" {
  set_time_limit(600s)
  tab = open_pool()
  tab.set_frame_rate(15)
  choose(tab, 1)
  expect_fresh_first_trial(tab)
  wait(1m)
  expect_fresh_first_trial(tab)
  expect result(tab).is_empty() and advice(tab).starts_with("Hold to blow bubbles at the marked")
}

test "a hidden drag costs no flick, and the trial ends when the third of three rings is gone" {
  set_time_limit(300s)
  tab = open_pool()
  choose(tab, 1)
  point(tab, 4, 2.4)
  tab.pointer_down()
  point(tab, 4, 4.4)
  tab.hide()
  wait(1s)
  tab.show()
  tab.pointer_up()
  expect_fresh_first_trial(tab)

  for k, left in ["2 flicks left", "1 flick left", "0 flicks left", "0 flicks left"] {
    flick_down(tab, F64(k) * 3.0 - 5.0, 3)
    expect supplies(tab) == ["100 breath", left]
    wait(200ms)
  }

  // The strongest ring lasts a little over eleven seconds.
  wait(10s)
  expect result(tab).is_empty() and advice(tab).starts_with("That was your last ring.")
  expect becomes_true(2s, () => result(tab) == ["0 scored in 3 flicks", "No best yet"])
}

test "a trial stands still while the help is open, whatever keys are pressed" {
  set_time_limit(1200s)
  tab = open_pool()
  choose(tab, 1)
  for key in ["b", "b", "f"] { tab.press(key) }
  wait(1s)
  before = shown(tab)
  (breath, loose, held) = (air(tab, :breath), air(tab, :loose), air(tab, :held))
  expect count_of_air(tab) == "100 = {breath} breath + {loose} loose + {held} in rings + 0 surfaced"
  expect held >= 16 and breath + loose + held == 100

  tab.click("How to play")
  for key in ["b", "f"] { tab.press(key) }
  wait(20s)
  tab.click("Dive in")
  expect shown(tab) == before and advice(tab).starts_with("The ring has the air.")
  wait(1s)
  expect advice(tab).starts_with("It's tiring!")
}

test "a breath that's blown and left to surface ends the trial with nothing" {
  set_time_limit(300s)
  tab = open_pool()
  tab.click("Trials")
  expect open_trials(tab) == ["Trial 1"] and tab.count(css(".trials button")) == 5
  tab.click("Trial 1")
  expect tab.is_visible("Finish") and not tab.is_visible("Trials")

  point(tab, -3, 2)
  tab.pointer_down()
  wait(4s)
  tab.pointer_up()
  tab.press("b")
  expect supplies(tab) == ["0 breath", "3 flicks left"]
  expect becomes_true(10s, () => tab.is_visible("Trial 1 is over"))
  expect result(tab) == ["0 scored in 0 flicks", "No best yet"] and stars(tab) == "0 of 3 stars"
  expect offers(tab) == ["Try again", "Open pool"] and tab.count(css(".advice")) == 0

  tab.click("Open pool")
  expect tab.is_visible(css(".advice"))
  tab.click("Trials")
  expect open_trials(tab) == ["Trial 1"]
}

test "a trial can be chosen, won, tried again, finished and left by keyboard" {
  set_time_limit(300s)
  tab = open_pool()
  for key in ["tab", "enter", "enter"] { tab.press(key) }
  expect tab.is_visible("Finish") and tab.is_focused(css("canvas"))
  deliver(tab, 13)
  expect result(tab) == ["100 scored in 3 flicks", "A new best!"] and stars(tab) == "3 of 3 stars"
  expect offers(tab) == ["Try again", "Next trial", "Open pool"] and tab.is_focused("Try again")

  tab.press("enter")
  expect points(tab) == 0 and tab.is_focused(css("canvas"))
  for key in ["f", "tab", "enter"] { tab.press(key) }
  expect result(tab) == ["0 scored in 1 flick", "Best: 100 scored in 3 flicks"]

  for key in ["tab", "enter", "space", "enter"] { tab.press(key) }
  expect tab.is_focused(css("canvas"))
  for key in ["tab", "space"] { tab.press(key) }
  expect tab.is_visible("Trial 2 is over") and offers(tab) == ["Try again", "Open pool"]
  tab.press("escape")
  expect tab.is_visible("Trials") and tab.is_focused(css("canvas"))
}

fn shown(tab: BrowserTab) -> List<Text> { tab.texts(css(".scoreboard p, .ledger, .advice")) }

test "the open pool waits while a trial is played, started over and finished" {
  set_time_limit(600s)
  tab = open_pool()
  expect becomes_true(10s, () => points(tab) >= 32)
  flick_down(tab, 4, 2.4, hold: 1s)
  wait(1s)
  left = shown(tab)
  expect air(tab, :held) >= 20

  choose(tab, 1)
  deliver(tab, 2)
  expect points(tab) >= 16
  tab.click(start_over_button())

  // The last ring would have faded by now, and that would have ended the trial.
  wait(8s)
  expect is_asking(tab) and result(tab).is_empty()
  confirm_start_over(tab)
  expect_fresh_first_trial(tab)

  deliver(tab, 1)
  score = points(tab)
  tab.click("Finish")
  expect 8 <= score <= 16 and result(tab) == ["{score} scored in 3 flicks", "A new best!"]
  tab.click("Open pool")
  expect shown(tab) == left
}

test "all five trials can be won in turn by pointer alone, in a wide window and on a phone" {
  set_time_limit(1200s)
  screen = each(laptop, phone)
  tab = open_pool(screen: screen)
  tab.set_frame_rate(30)
  choose(tab, 1)
  for trial in Trial.all {
    point(tab, F64(trial.spot_x), 2.5, screen: screen)
    tab.pointer_down()
    expect becomes_true(4s, () => supplies(tab).has("0 breath"))
    tab.pointer_up()

    // The page doesn't say where its rings are, so a rehearsal does. That's only roughly right, so
    // this allows for trial 3's current, which would otherwise carry a whirl to the very rim.
    target = trial.hoop().at - vec2(if trial == :third { 0.5 } else { 0 }, 0)
    var rehearsal = World(1.6, 1, trial: trial)
    for start in play_by_pointer(edit rehearsal, trial, target) {
      // The whole breath may have scored with a flick to spare.
      if points(tab) == 100 { break }
      point(tab, F64(start.x), F64(start.y), screen: screen)
      tab.pointer_down()
      point(tab, F64(target.x), F64(target.y), screen: screen)
      tab.pointer_up()
      wait(1333ms)
    }

    expect becomes_true(5s, () => points(tab) >= trial.goal)
    if result(tab).is_empty() { tab.click("Finish") }
    expect result(tab)[1] == "A new best!" and offers(tab).has("Next trial") == (trial != :fifth)
    if trial != :fifth { tab.click("Next trial") }
  }
}

// ## Bests

fn listed_bests(tab: BrowserTab) -> List<Text> {
  tab.click("Trials")
  listed = tab.texts(css(".trials .best"))
  tab.click("Close")
  listed
}

fn reload(tab: BrowserTab) {
  tab.reload()
  tab.set_gpu_drawing(false)
  wait(100ms)
}

test "a best outlasts a reload, with its stars and the trial that it opened" {
  set_time_limit(300s)
  tab = open_pool()
  save_elsewhere(tab, 90, 2)
  choose(tab, 1)
  deliver(tab, 13)
  expect result(tab) == ["100 scored in 3 flicks", "A new best!"]
    and not tab.is_visible(css(".result .alert"))

  reload(tab)
  expect listed_bests(tab) == ["Best: 100 scored in 3 flicks"] + List<Text>.filled(4, "No best yet")
  tab.click("Trials")
  expect open_trials(tab) == ["Trial 1", "Trial 2"]
  expect tab.attribute(css(".trials li:first-child .stars"), "aria-label") == "3 of 3 stars"
  expect tab.count(css(".trials .earned")) == 3
}

test "a second tab's worse result leaves the first's best, and nonsense counts as no best" {
  set_time_limit(900s)
  (first, second) = (open_pool(), open_pool())
  for tab in [first, second] { choose(tab, 1) }
  deliver(first, 7)
  first.click("Finish")
  deliver(second, 5)
  second.click("Finish")
  higher = points(first)
  expect higher > points(second) >= 40
  expect result(first)[1] == "A new best!"
    and result(second)[1] == "Best: {higher} scored in 3 flicks"

  for tab in [first, second] {
    reload(tab)
    expect listed_bests(tab)[0] == "Best: {higher} scored in 3 flicks"
  }

  first.store_file("bests/1-{higher}-3", "nonsense".bytes)
  second.close()
  reload(first)
  expect listed_bests(first) == List<Text>.filled(5, "No best yet")
  choose(first, 1)
  expect_fresh_first_trial(first)
  deliver(first, 1)
  first.click("Finish")
  expect result(first)[1] == "A new best!"
}

test "if saving fails, the result says so, and the best lasts until the page closes" {
  set_time_limit(600s)
  tab = open_pool()
  tab.set_storage_full(true)
  choose(tab, 1)
  deliver(tab, 13)
  expect result(tab) == ["100 scored in 3 flicks", "A new best!"]
  expect tab.has_text(css(".result .alert"), "Saving failed")

  // Another tab's save makes this one read what's stored again.
  tab.click("Open pool")
  tab.set_storage_full(false)
  save_elsewhere(tab, 50, 3)
  tab.set_storage_full(true)
  wait(1s)
  expect listed_bests(tab)[0] == "Best: 100 scored in 3 flicks"
  choose(tab, 2)
  expect scoreboard(tab) == ["0 scored", "Trial 2: goal 50", "100 breath", "4 flicks left"]

  reload(tab)
  expect listed_bests(tab)[0] == "Best: 50 scored in 3 flicks"
}

test "a best that couldn't be saved is saved with the next, once there's room" {
  set_time_limit(600s)
  tab = open_pool()
  tab.set_storage_full(true)
  choose(tab, 1)
  deliver(tab, 1)
  tab.click("Finish")
  unsaved = points(tab)
  expect tab.is_visible(css(".result .alert"))

  tab.set_storage_full(false)
  tab.click("Try again")
  deliver(tab, 13)
  expect not tab.is_visible(css(".result .alert"))
  expect tab.stored_file("bests/1-{unsaved}-3") is not none
}

test "two tabs that end a trial at the same moment both keep the better result" {
  set_time_limit(900s)
  (first, second) = (open_pool(), open_pool())
  for tab in [first, second] { choose(tab, 1) }
  for (tab, puffs) in [(first, 7), (second, 5)] {
    for _ in 0..puffs { tab.press("b") }
  }

  for keys in ["up f", "down down down f", "down down down f"] {
    for tab in [first, second] {
      for key in keys.split(' ') { tab.press(key) }
    }

    wait(1400ms)
  }

  expect becomes_true(12s, () => not result(first).is_empty())
  higher = points(first)
  expect higher > points(second) >= 40 and not result(second).is_empty()
  for tab in [first, second] {
    reload(tab)
    expect listed_bests(tab)[0] == "Best: {higher} scored in 3 flicks"
  }
}

// ## Breathing in

test "a whole breath can be taken back by the key I, and the trial goes on" {
  set_time_limit(600s)
  tab = open_pool()
  choose(tab, 1)
  for _ in 0..13 { tab.press("b") }
  wait(500ms)
  expect count_of_air(tab) == "100 = 0 breath + 100 loose + 0 in rings + 0 surfaced"
  tab.press("i")
  expect_fresh_first_trial(tab)

  tab.set_frame_rate(15)
  wait(1m)
  expect_fresh_first_trial(tab)
  expect result(tab).is_empty()
}

test "the key I does nothing behind the help or a result, and a result has no advice behind it" {
  set_time_limit(300s)
  tab = open_pool()
  choose(tab, 1)
  tab.press("b")
  before = count_of_air(tab)
  expect air(tab, :loose) >= 8

  tab.click("How to play")
  expect tab.has_text(css("dialog"), "press “Breathe in” or the key I")
  tab.press("i")
  tab.click("Playing by keyboard")
  expect tab.is_visible("Breathe in, during a trial")
  tab.click("Dive in")
  expect count_of_air(tab) == before

  expect tab.is_visible(css(".advice"))
  tab.click("Finish")
  tab.press("i")
  expect count_of_air(tab) == before and tab.count(css(".advice")) == 0
  tab.click("Try again")
  expect advice(tab).starts_with("Hold to blow bubbles at the marked")
}

test "the open pool has no Breathe in, and the key I takes no air from it" {
  set_time_limit(300s)
  tab = open_pool()
  tab.press("b")
  before = count_of_air(tab)
  expect air(tab, :loose) >= 8 and not tab.is_visible("Breathe in")
  tab.press("i")
  expect count_of_air(tab) == before

  choose(tab, 1)
  expect tab.is_visible("Breathe in")
  for label in ["Finish", "Open pool"] { tab.click(label) }
  expect not tab.is_visible("Breathe in")
}

test "Breathe in covers nothing that matters, and a press on it blows no bubble" {
  set_time_limit(600s)
  screen = each(laptop, phone, phone_on_its_side)
  tab = open_pool(screen: screen)
  open_every_trial(tab)
  for trial in Trial.all {
    choose(tab, trial.number())
    button = tab.bounding_box(css(".breathe"))
    expect 0 < button.x < F64(screen.width) - button.width
    expect 0 < button.y < F64(screen.height) - button.height
    spot = screen.box_around(F64(trial.spot_x), 2.5, 0.7, 0.7)
    hoop = screen.box_around(F64(trial.hoop_x), F64(trial.depth), F64(trial.width) / 2 + 0.2, 0.6)
    panels = tab.bounding_boxes(css(".scoreboard, .advice, .tools, .ledger"))
    expect panels.size == 4 and not (panels + [spot, hoop]).any(other => button.overlaps(other))

    for is_finger in [false, true] {
      tab.press("b")
      expect air(tab, :breath) < 100
      if is_finger { tab.tap("Breathe in") } else { tab.click("Breathe in") }
      wait(400ms)
      expect count_of_air(tab) == full_count
    }

    for label in ["Finish", "Open pool"] { tab.click(label) }
  }
}

test "a drag that's let go over Breathe in flicks its ring, and takes no air back" {
  set_time_limit(300s)
  tab = open_pool()
  choose(tab, 1)
  tab.press("b")
  breath = air(tab, :breath)
  point(tab, 4, 3)
  tab.pointer_down()
  tab.point_at("Breathe in", 20.0, 10.0)
  tab.pointer_up()
  expect supplies(tab) == ["{breath} breath", "2 flicks left"]
}

test "a second finger on Breathe in takes a hold's air back, and the hold goes on" {
  set_time_limit(600s)
  tab = open_pool(screen: phone)
  choose(tab, 1)
  tab.finger_down(css("canvas"), 195.0, 420.0)
  wait(1s)
  expect air(tab, :loose) >= 24
  tab.finger_down("Breathe in", 20.0, 10.0, finger: 2)
  tab.finger_up(finger: 2)
  expect count_of_air(tab) == full_count
  wait(500ms)
  expect air(tab, :loose) >= 14
}

type Touch = hold | drag | lift | button_down | button_up

fn perform(tab: BrowserTab, touch: Touch) {
  match touch {
    :hold => tab.finger_down(css("canvas"), 195.0, 400.0)
    :drag => tab.finger_move(css("canvas"), 195.0, 700.0)
    :lift => tab.finger_up()
    :button_down => tab.finger_down("Breathe in", 20.0, 10.0, finger: 2)
    :button_up => tab.finger_up(finger: 2)
  }
}

test "a tap on Breathe in and a drag each do just their own job, however they overlap" {
  set_time_limit(900s)
  tab = open_pool(screen: phone)
  choose(tab, 1)
  for down in 0..=3 {
    for up in down..=3 {
      var touches: List<Touch> = [:hold, :drag, :lift]
      touches.insert(up, :button_up)
      touches.insert(down, :button_down)
      tab.click(start_over_button())
      tab.press("b")
      for index, touch in touches {
        perform(tab, touch)
        done = touches[..=index]
        expect (count_of_air(tab) == full_count) == done.has(:button_up)
        expect supplies(tab).has(if done.has(:lift) { "2 flicks left" } else { "3 flicks left" })
      }

      // Only a ring from where the drag began would gather air from the spot.
      tab.press("b")
      expect becomes_true(1s, () => air(tab, :held) > 0)
    }
  }
}

test "a hold goes on through a press on Breathe in that began before it" {
  set_time_limit(600s)
  tab = open_pool(screen: phone)
  choose(tab, 1)
  for touch in [Touch.button_down, :hold] { perform(tab, touch) }
  wait(1s)
  expect air(tab, :loose) >= 24
  perform(tab, :button_up)
  expect count_of_air(tab) == full_count
  wait(500ms)
  expect air(tab, :loose) >= 14
}

test "the mouse and the keyboard still press Breathe in after a second finger has" {
  set_time_limit(600s)
  tab = open_pool(screen: phone)
  choose(tab, 1)
  for is_key in [false, true] {
    for touch in [Touch.hold, :button_down, :button_up, :lift] { perform(tab, touch) }
    expect count_of_air(tab) != full_count
    if is_key { tab.press_in("Breathe in", "space") } else { tab.click("Breathe in") }
    expect count_of_air(tab) == full_count
  }
}

test "a finger that slides off Breathe in, or whose touch is canceled, takes no air back" {
  set_time_limit(600s)
  tab = open_pool(screen: phone)
  choose(tab, 1)
  tab.press("b")
  before = count_of_air(tab)
  perform(tab, :button_down)
  tab.finger_move(css("canvas"), 100.0, 600.0, finger: 2)
  perform(tab, :button_up)
  perform(tab, :button_down)
  tab.cancel_touch()
  expect count_of_air(tab) == before and before != full_count
}

// ## The picture

// How much green the water has, along two meters at this depth.
fn green_at(tab: BrowserTab, depth: F64) -> Int {
  colors_beside(tab, -3, depth, 60).sum(it => it.g) / 60
}

test "a trial shows its air spot and its hoop, and a current only if it has one" {
  set_time_limit(1200s)
  (trial, hoop_x, hoop_y) = each((Trial.fourth, -2.5, 7.0), (Trial.fifth, -2.0, 7.8))
  tab = open_pool()
  open_every_trial(tab)
  choose(tab, trial.number())
  look(tab)
  expect color(tab, 3, 2.5).is_silver() and not color(tab, 0, 2.5).is_silver()
  expect colors_below(tab, hoop_x + 0.2, hoop_y + 0.1, 9).any(it => it.is_coral())
  expect (green_at(tab, 4.1) > green_at(tab, 3.85) + 8) == (trial == :fifth)
  expect (green_at(tab, 5.9) > green_at(tab, 6.15) + 16) == (trial == :fifth)
}

// Whether there's a bright line at about this distance to the left of trial 4's spot, and below it.
fn has_ripple(tab: BrowserTab, radius: F64) -> Bool {
  look(tab)
  colors_beside(tab, 3.0 - radius - 0.2, 2.5, 12).any(it => it.is_silver())
    and colors_below(tab, 3, 2.5 + radius - 0.2, 12).any(it => it.is_silver())
}

test "breathing in shows a ripple 2 m from the spot, which closes and is gone" {
  set_time_limit(1200s)
  tab = open_pool()
  open_every_trial(tab)
  choose(tab, 4)
  expect not has_ripple(tab, 2)
  tab.click("Breathe in")
  expect has_ripple(tab, 2)
  wait(270ms)
  expect has_ripple(tab, 1)
  wait(200ms)
  expect not has_ripple(tab, 1) and not has_ripple(tab, 2)
}

// Two ripples at once would lie on top of each other, and show only as a brighter one. This then
// starts over, so that the next is seen against the same water.
fn light_of_ripple(tab: BrowserTab) -> Int {
  look(tab)
  light = colors_below(tab, 0, 4.1, 24).sum(it => it.r)
  tab.click(start_over_button())
  light
}

test "a tap on Breathe in has one ripple, as a click has, with or without another finger down" {
  set_time_limit(1200s)
  tab = open_pool()
  choose(tab, 1)
  tab.click("Breathe in")
  one = light_of_ripple(tab)
  for _ in 0..2 { tab.click("Breathe in") }
  two = light_of_ripple(tab)
  expect two > one + 200

  tab.tap("Breathe in")
  expect (light_of_ripple(tab) - one).abs() < (two - one) / 3
  tab.finger_down(css("canvas"), 500.0, 200.0)
  tab.finger_move(css("canvas"), 500.0, 260.0)
  for touch in [Touch.button_down, :button_up] { perform(tab, touch) }
  expect (light_of_ripple(tab) - one).abs() < (two - one) / 3
}

fn has_dye(tab: BrowserTab) -> Bool {
  look(tab)
  colors_below(tab, 4, 7.3, 18).any(it => it.r > 90 and it.b > it.g + 30)
}

test "the open pool's dye isn't in a trial's water, and is still there afterward" {
  set_time_limit(1200s)
  tab = open_pool()
  flick_down(tab, 4, 5)
  wait(1s)
  choose(tab, 1)
  expect not has_dye(tab)
  wait(10s)
  for label in ["Finish", "Open pool"] { tab.click(label) }
  expect has_dye(tab)
}

fn is_warning(tab: BrowserTab, x: F64) -> Bool {
  look(tab)
  (colors_below(tab, x - 0.75, 3, 75) + colors_below(tab, x + 0.75, 3, 75)).any(it => it.is_red())
}

test "a cargo is circled in red before it leaks, in the open pool and in a trial" {
  set_time_limit(1200s)

  // In the open pool, this keeps clear of the air that the mother brings.
  (is_trial, x) = each((false, 4.0), (true, 0.0))
  tab = open_pool()
  if is_trial { choose(tab, 1) }
  flick_down(tab, x, 2.4, hold: 1500ms)
  wait(1600ms)
  expect not is_warning(tab, x)
  held = air(tab, :held)

  // The two whirls share the air unevenly, and the fuller starts to leak after some 3.1 seconds.
  wait(1200ms)
  expect is_warning(tab, x) and air(tab, :held) >= held >= 40
}

test "the page advises the pass as soon as a strong ring's cargo is circled" {
  set_time_limit(1200s)
  tab = open_pool()
  choose(tab, 1)
  for _ in 0..13 { tab.press("b") }

  // One whirl starts on the spot and takes nearly all. A ring tires only after a second and a half.
  flick_down(tab, 0.75, 2.2)
  expect becomes_true(1s, () => advice(tab).starts_with("It's tiring!"))
  look(tab)
  expect colors_below(tab, 0, 1.5, 75).any(it => it.is_red())
}
