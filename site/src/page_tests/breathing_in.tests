// Breathing in by key and by mouse, and its ripple.
import test_tabs { BrowserTab, css, wait }
import ../rules/trial { Trial }
import ./helpers/playing { choose, open_every_trial, open_pool, point }
import ./helpers/reading {
  advice, air, count_of_air, expect_fresh_first_trial, full_count, result, supplies,
}
import ./helpers/screens { laptop, phone, phone_on_its_side }
import ./helpers/viewing { colors_below, colors_beside, look }

with test_tabs

test "a whole breath can be taken back by the key I, and the trial goes on" {
  set_time_limit(600s)
  tab = open_pool()
  choose(tab, 1)
  for _ in 0..13 { tab.press("b") }
  wait(500ms)
  expect count_of_air(tab) == "100 = 0 breath + 100 loose + 0 in rings + 0 surfaced"
  tab.press("i")
  expect_fresh_first_trial(tab)

  tab.set_frame_rate(15)
  wait(1m)
  expect_fresh_first_trial(tab)
  expect result(tab).is_empty()
}

test "the key I does nothing behind the help or a result, and a result has no advice behind it" {
  set_time_limit(300s)
  tab = open_pool()
  choose(tab, 1)
  tab.press("b")
  before = count_of_air(tab)
  expect air(tab, :loose) >= 8

  tab.click("How to play")
  expect tab.has_text(css("dialog"), "press “Breathe in” or the key I")
  tab.press("i")
  tab.click("Playing by keyboard")
  expect tab.is_visible("Breathe in, during a trial")
  tab.click("Dive in")
  expect count_of_air(tab) == before

  expect tab.is_visible(css(".advice"))
  tab.click("Finish")
  tab.press("i")
  expect count_of_air(tab) == before and tab.count(css(".advice")) == 0
  tab.click("Try again")
  expect advice(tab).starts_with("Hold to blow bubbles at the marked")
}

test "the open pool has no Breathe in, and the key I takes no air from it" {
  set_time_limit(300s)
  tab = open_pool()
  tab.press("b")
  before = count_of_air(tab)
  expect air(tab, :loose) >= 8 and not tab.is_visible("Breathe in")
  tab.press("i")
  expect count_of_air(tab) == before

  choose(tab, 1)
  expect tab.is_visible("Breathe in")
  for label in ["Finish", "Open pool"] { tab.click(label) }
  expect not tab.is_visible("Breathe in")
}

test "Breathe in covers nothing that matters, and a press on it blows no bubble" {
  set_time_limit(600s)
  screen = each(laptop, phone, phone_on_its_side)
  tab = open_pool(screen: screen)
  open_every_trial(tab)
  for trial in Trial.all {
    choose(tab, trial.number())
    button = tab.bounding_box(css(".breathe"))
    expect 0 < button.x < F64(screen.width) - button.width
    expect 0 < button.y < F64(screen.height) - button.height
    spot = screen.box_around(F64(trial.spot_x), 2.5, 0.7, 0.7)
    hoop = screen.box_around(F64(trial.hoop_x), F64(trial.depth), F64(trial.width) / 2 + 0.2, 0.6)
    panels = tab.bounding_boxes(css(".scoreboard, .advice, .tools, .ledger"))
    expect panels.size == 4 and not (panels + [spot, hoop]).any(other => button.overlaps(other))

    for is_finger in [false, true] {
      tab.press("b")
      expect air(tab, :breath) < 100
      if is_finger { tab.tap("Breathe in") } else { tab.click("Breathe in") }
      wait(400ms)
      expect count_of_air(tab) == full_count
    }

    for label in ["Finish", "Open pool"] { tab.click(label) }
  }
}

test "a drag that's let go over Breathe in flicks its ring, and takes no air back" {
  set_time_limit(300s)
  tab = open_pool()
  choose(tab, 1)
  tab.press("b")
  breath = air(tab, :breath)
  point(tab, 4, 3)
  tab.pointer_down()
  tab.point_at("Breathe in", 20.0, 10.0)
  tab.pointer_up()
  expect supplies(tab) == ["{breath} breath", "2 flicks left"]
}

// Whether there's a bright line at about this distance to the left of trial 4's spot, and below it.
fn has_ripple(tab: BrowserTab, radius: F64) -> Bool {
  look(tab)
  colors_beside(tab, 3.0 - radius - 0.2, 2.5, 12).any(it => it.is_silver())
    and colors_below(tab, 3, 2.5 + radius - 0.2, 12).any(it => it.is_silver())
}

test "breathing in shows a ripple 2 m from the spot, which closes and is gone" {
  set_time_limit(1200s)
  tab = open_pool()
  open_every_trial(tab)
  choose(tab, 4)
  expect not has_ripple(tab, 2)
  tab.click("Breathe in")
  expect has_ripple(tab, 2)
  wait(270ms)
  expect has_ripple(tab, 1)
  wait(200ms)
  expect not has_ripple(tab, 1) and not has_ripple(tab, 2)
}
