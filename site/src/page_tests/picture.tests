// What the canvas shows.
import test_tabs { BrowserTab, becomes_true, wait }
import ../rules/trial { Trial }
import ./helpers/playing { choose, flick_down, open_every_trial, open_pool, point }
import ./helpers/reading { advice, air }
import ./helpers/viewing { color, colors_below, colors_beside, look }

with test_tabs

test "the sky is above water that darkens with depth, and there are fish, plants and sand" {
  set_time_limit(300s)
  tab = open_pool()
  look(tab)
  (sky, shallow, deep, sand) =
    (color(tab, 0, -0.9), color(tab, 0, 1.2), color(tab, 3, 6.5), color(tab, 3, 9.6))
  expect sky.brightness() > shallow.brightness() > deep.brightness() + 80
  expect deep.b > deep.g > deep.r
  expect sand.r > deep.r + 10

  expect colors_beside(tab, -5.6, 8.1, 15).any(it => it.r > it.g + 15)  // A pink sea fan.
  expect colors_beside(tab, -9.2, 9, 15).any(it => it.g > it.b + 15)    // Sea grass.
  expect colors_below(tab, -7.1, 4.8, 48).any(it => it.is_clay())       // The shoal.
}

test "bubbles rise from jars that stand on columns, and the hoop waits in the deep" {
  set_time_limit(300s)
  tab = open_pool()
  wait(2s)
  look(tab)
  expect colors_below(tab, -7.68, 1.3, 33).any(it => it.is_silver())
  expect not colors_below(tab, 9, 1.3, 33).any(it => it.is_silver())
  for side in [-1.0, 1.0] {
    expect color(tab, side * 7.6, 3.45).is_clay()
    expect color(tab, side * 7.5, 3.87).r > color(tab, side * 6.7, 3.87).r + 25
  }

  expect colors_below(tab, 0, 6.9, 9).any(it => it.is_coral())
  expect colors_below(tab, 0.4, 7.6, 9).any(it => it.is_coral())
  expect not color(tab, 0.8, 7.4).is_coral()
}

test "a drag shows the tail, and letting go sends two whirls on their way" {
  set_time_limit(1200s)
  tab = open_pool()
  point(tab, 4, 5)
  tab.pointer_down()
  point(tab, 4, 7)
  look(tab)
  expect color(tab, 4.25, 4.2).is_silver() and not color(tab, 4.25, 5.8).is_silver()

  tab.pointer_up()
  wait(1s)
  look(tab)
  expect not color(tab, 4.25, 4.9).is_silver()
  for x in [3.25, 4.75] { expect colors_below(tab, x, 5.9, 20).any(it => it.is_pink()) }

  // Each spiral has a white-hot center.
  for x in [3.25, 4.75] { expect color(tab, x, 6.2).brightness() > 700 }

  // The ring pushes an arc of dye ahead of it.
  expect colors_below(tab, 4, 7.3, 18).any(it => it.r > 90 and it.b > it.g + 30)
}

test "bubbles that were blown gather in a ring's cores, and go down with it" {
  set_time_limit(300s)
  tab = open_pool()
  flick_down(tab, 4, 2.4, hold: 2s)
  wait(2s)
  look(tab)
  for x in [3.25, 4.75] {
    expect colors_below(tab, x, 3.8, 30).count(it => it.is_silver()) >= 8
  }

  // Each cargo is a solid disc, and the two halves of the ring's tube have water between them.
  for x in [3.05, 4.55] {
    expect colors_beside(tab, x, 4.3, 12).all(it => it.is_silver() and it.g > it.r)
  }

  for y in [3.95, 4.55] {
    expect color(tab, 4, y).is_silver() and color(tab, 4, y).g > 170
  }

  expect not color(tab, 4, 4.3).is_silver()
}

test "a loaded ring keeps its cargo and its dye through ten flicks elsewhere" {
  set_time_limit(1200s)
  tab = open_pool()
  flick_down(tab, 0, 2.4, hold: 1500ms)
  wait(700ms)
  for k in 0..10 { flick_down(tab, 7, 1.0 + F64(k) * 0.6) }
  wait(700ms)
  expect advice(tab).starts_with("The ring has the air.") and air(tab, :held) >= 50
  look(tab)
  expect colors_below(tab, 0, 4.7, 24).any(it => it.r > 90 and it.b > it.g + 30)
}

test "the mother and her calf each have a dark back and a pale belly" {
  set_time_limit(300s)
  tab = open_pool()
  look(tab)
  for (x, y) in [(-3.1, 1.4), (2.6, 3.25)] {
    expect colors_below(tab, x, y - 0.3, 8).any(it => it.r > 25 and it.g < 110)
    expect colors_below(tab, x, y, 9).any(it => it.is_silver())
  }
}

test "at night the moon is up, and the hoop still shines in the dark" {
  set_time_limit(1200s)
  tab = open_pool()
  tab.set_frame_rate(15)

  // This drag is never let go, so the dolphins leave the hoop where it is.
  point(tab, 9, 1)
  tab.pointer_down()
  point(tab, 9, 3)
  wait(90s)
  look(tab, time: 140ms)
  expect color(tab, 3.42, -1).brightness() > 700 and color(tab, -4, -0.9).brightness() < 300
  expect color(tab, -4, 6.5).brightness() < 130
  expect colors_below(tab, 0, 6.9, 9).any(it => it.is_coral())
}

// ## In trials

// How much green the water has, along two meters at this depth.
fn green_at(tab: BrowserTab, depth: F64) -> Int {
  colors_beside(tab, -3, depth, 60).sum(it => it.g) / 60
}

test "a trial shows its air spot and its hoop, and a current only if it has one" {
  set_time_limit(1200s)
  (trial, hoop_x, hoop_y) = each((Trial.fourth, -2.5, 7.0), (Trial.fifth, -2.0, 7.8))
  tab = open_pool()
  open_every_trial(tab)
  choose(tab, trial.number())
  look(tab)
  expect color(tab, 3, 2.5).is_silver() and not color(tab, 0, 2.5).is_silver()
  expect colors_below(tab, hoop_x + 0.2, hoop_y + 0.1, 9).any(it => it.is_coral())
  expect (green_at(tab, 4.1) > green_at(tab, 3.85) + 8) == (trial == :fifth)
  expect (green_at(tab, 5.9) > green_at(tab, 6.15) + 16) == (trial == :fifth)
}

fn has_dye(tab: BrowserTab) -> Bool {
  look(tab)
  colors_below(tab, 4, 7.3, 18).any(it => it.r > 90 and it.b > it.g + 30)
}

test "the open pool's dye isn't in a trial's water, and is still there afterward" {
  set_time_limit(1200s)
  tab = open_pool()
  flick_down(tab, 4, 5)
  wait(1s)
  choose(tab, 1)
  expect not has_dye(tab)
  wait(10s)
  for label in ["Finish", "Open pool"] { tab.click(label) }
  expect has_dye(tab)
}

// ## Warnings

fn is_warning(tab: BrowserTab, x: F64) -> Bool {
  look(tab)
  (colors_below(tab, x - 0.75, 3, 75) + colors_below(tab, x + 0.75, 3, 75)).any(it => it.is_red())
}

test "a cargo is circled in red before it leaks, in the open pool and in a trial" {
  set_time_limit(1200s)

  // In the open pool, this keeps clear of the air that the mother brings.
  (is_trial, x) = each((false, 4.0), (true, 0.0))
  tab = open_pool()
  if is_trial { choose(tab, 1) }
  flick_down(tab, x, 2.4, hold: 1500ms)
  wait(1600ms)
  expect not is_warning(tab, x)
  held = air(tab, :held)

  // The two whirls share the air unevenly, and the fuller starts to leak after some 3.1 seconds.
  wait(1200ms)
  expect is_warning(tab, x) and air(tab, :held) >= held >= 40
}

test "the page advises the pass as soon as a strong ring's cargo is circled" {
  set_time_limit(1200s)
  tab = open_pool()
  choose(tab, 1)
  for _ in 0..13 { tab.press("b") }

  // One whirl starts on the spot and takes nearly all. A ring tires only after a second and a half.
  flick_down(tab, 0.75, 2.2)
  expect becomes_true(1s, () => advice(tab).starts_with("It's tiring!"))
  look(tab)
  expect colors_below(tab, 0, 1.5, 75).any(it => it.is_red())
}
