import test_tabs { BrowserTab, becomes_true, css, open_tab, wait }
import ./playing { choose, confirm_start_over, flick_down, open_pool, point, start_over_button }
import ./reading { advice, air, count_of_air, is_asking, points, scoreboard }
import ./screens { Screen }
import ./viewing { color, colors_below, colors_beside, look }

with test_tabs

test "the sky is above water that darkens with depth, and there are fish, plants and sand" {
  set_time_limit(300s)
  tab = open_pool()
  look(tab)
  (sky, shallow, deep, sand) =
    (color(tab, 0, -0.9), color(tab, 0, 1.2), color(tab, 3, 6.5), color(tab, 3, 9.6))
  expect sky.brightness() > shallow.brightness() > deep.brightness() + 80
  expect deep.b > deep.g > deep.r
  expect sand.r > deep.r + 10

  expect colors_beside(tab, -5.6, 8.1, 15).any(it => it.r > it.g + 15)  // A pink sea fan.
  expect colors_beside(tab, -9.2, 9, 15).any(it => it.g > it.b + 15)    // Sea grass.
  expect colors_below(tab, -7.1, 4.8, 48).any(it => it.is_clay())       // The shoal.
}

test "a browser with no GPU is told what it lacks" {
  tab = open_tab("/")
  wait(100ms)
  expect tab.is_visible("This pool needs a browser that has WebGPU.")
}

test "bubbles rise from jars that stand on columns, and the hoop waits in the deep" {
  set_time_limit(300s)
  tab = open_pool()
  wait(2s)
  look(tab)
  expect colors_below(tab, -7.68, 1.3, 33).any(it => it.is_silver())
  expect not colors_below(tab, 9, 1.3, 33).any(it => it.is_silver())
  for side in [-1.0, 1.0] {
    expect color(tab, side * 7.6, 3.45).is_clay()
    expect color(tab, side * 7.5, 3.87).r > color(tab, side * 6.7, 3.87).r + 25
  }

  expect colors_below(tab, 0, 6.9, 9).any(it => it.is_coral())
  expect colors_below(tab, 0.4, 7.6, 9).any(it => it.is_coral())
  expect not color(tab, 0.8, 7.4).is_coral()
}

test "a drag shows the tail, and letting go sends two whirls on their way" {
  set_time_limit(1200s)
  tab = open_pool()
  point(tab, 4, 5)
  tab.pointer_down()
  point(tab, 4, 7)
  look(tab)
  expect color(tab, 4.25, 4.2).is_silver() and not color(tab, 4.25, 5.8).is_silver()

  tab.pointer_up()
  wait(1s)
  look(tab)
  expect not color(tab, 4.25, 4.9).is_silver()
  for x in [3.25, 4.75] { expect colors_below(tab, x, 5.9, 20).any(it => it.is_pink()) }

  // Each spiral has a white-hot center.
  for x in [3.25, 4.75] { expect color(tab, x, 6.2).brightness() > 700 }

  // The ring pushes an arc of dye ahead of it.
  expect colors_below(tab, 4, 7.3, 18).any(it => it.r > 90 and it.b > it.g + 30)
}

test "bubbles that were blown gather in a ring's cores, and go down with it" {
  set_time_limit(300s)
  tab = open_pool()
  flick_down(tab, 4, 2.4, hold: 2s)
  wait(2s)
  look(tab)
  for x in [3.25, 4.75] {
    expect colors_below(tab, x, 3.8, 30).count(it => it.is_silver()) >= 8
  }

  // Each cargo is a solid disc, and the two halves of the ring's tube have water between them.
  for x in [3.05, 4.55] {
    expect colors_beside(tab, x, 4.3, 12).all(it => it.is_silver() and it.g > it.r)
  }

  for y in [3.95, 4.55] {
    expect color(tab, 4, y).is_silver() and color(tab, 4, y).g > 170
  }

  expect not color(tab, 4, 4.3).is_silver()
}

test "a loaded ring keeps its cargo and its dye through ten flicks elsewhere" {
  set_time_limit(1200s)
  tab = open_pool()
  flick_down(tab, 0, 2.4, hold: 1500ms)
  wait(700ms)
  for k in 0..10 { flick_down(tab, 7, 1.0 + F64(k) * 0.6) }
  wait(700ms)
  expect advice(tab).starts_with("The ring has the air.") and air(tab, :held) >= 50
  look(tab)
  expect colors_below(tab, 0, 4.7, 24).any(it => it.r > 90 and it.b > it.g + 30)
}

test "the mother and her calf each have a dark back and a pale belly" {
  set_time_limit(300s)
  tab = open_pool()
  look(tab)
  for (x, y) in [(-3.1, 1.4), (2.6, 3.25)] {
    expect colors_below(tab, x, y - 0.3, 8).any(it => it.r > 25 and it.g < 110)
    expect colors_below(tab, x, y, 9).any(it => it.is_silver())
  }
}

fn expect_count_to_add_up(tab: BrowserTab) {
  (loose, held, surfaced) = (air(tab, :loose), air(tab, :held), air(tab, :surfaced))
  expect count_of_air(tab)
    == "{loose + held + surfaced} blown = {loose} loose + {held} in rings + {surfaced} surfaced"
}

test "a viewer who follows the advice passes a cargo through the hoop, where it turns gold" {
  set_time_limit(1200s)
  tab = open_pool()
  expect advice(tab).starts_with("The dolphins are playing.")
  expect scoreboard(tab) == ["0 scored", "Hoop 1: 0 of 30"]

  flick_down(tab, 0, 2.4, hold: 1500ms)
  wait(1s)
  expect advice(tab).starts_with("The ring has the air.")
  wait(1500ms)
  expect advice(tab).starts_with("It's tiring!")
  expect air(tab, :held) >= 30
  expect_count_to_add_up(tab)

  flick_down(tab, 0, 4.3)
  expect becomes_true(5s, () => advice(tab) == "The hoop is full!")
  expect tab.texts(css(".round")) == ["Hoop 1: 30 of 30"]
  wait(300ms)
  look(tab)
  expect colors_below(tab, -2.3, 6.3, 24).any(it => it.is_gold())  // Glitter.
  expect color(tab, 0, 7.76).is_gold()                             // The nearest bead.

  wait(1s)
  look(tab)
  expect colors_below(tab, -0.85, 8.1, 15).count(it => it.is_gold()) >= 5  // The cargo.

  wait(2s)
  expect points(tab) >= 30 and tab.has_text(css(".round"), "Hoop 2: 0 of 45")
}

test "the count of air adds up all along, and still does once gold has surfaced" {
  set_time_limit(300s)
  tab = open_pool()
  tab.set_frame_rate(15)
  var has_gold_surfaced = false
  for _ in 0..90 {
    wait(1s)
    expect_count_to_add_up(tab)

    // There's more gold than all of the air that's still under water.
    has_gold_surfaced = points(tab) > air(tab, :loose) + air(tab, :held)
    if has_gold_surfaced { break }
  }

  expect has_gold_surfaced
}

test "the game can be won by keyboard, and started over" {
  set_time_limit(300s)
  tab = open_pool()
  for key in ["left", "right", "a", "d", "b", "b", "f"] { tab.press(key) }
  wait(3s)
  for key in ["down", "down", "down", "down", "f"] { tab.press(key) }
  expect becomes_true(5s, () => points(tab) >= 16)

  tab.click(start_over_button())
  confirm_start_over(tab)
  expect scoreboard(tab) == ["0 scored", "Hoop 1: 0 of 30"]
  expect advice(tab).starts_with("Hold in the shallows")
}

test "the keyboard can flick a gentle ring, which tires at once" {
  set_time_limit(300s)
  tab = open_pool()
  for key in ["s", "s", "s", "b", "f"] { tab.press(key) }
  wait(1s)
  expect advice(tab).starts_with("It's tiring!")
}

test "the help opens and closes" {
  set_time_limit(300s)
  tab = open_pool()
  tab.click("How to play")
  tab.click("Playing by keyboard")
  expect tab.is_visible("Flick a ring")
  tab.click("Dive in")
  expect not tab.is_visible("Flick a ring")
}

test "sound is off at first, and the dolphins play on once it's turned on" {
  set_time_limit(300s)
  tab = open_pool()
  expect tab.attribute("Sound", "aria-pressed") == "false"
  tab.click("Sound")
  expect tab.attribute("Sound", "aria-pressed") == "true"
  expect becomes_true(12s, () => tab.has_text(css(".round"), "Hoop 2"))
}

test "a game outlasts the loss of the GPU, and is drawn again" {
  set_time_limit(300s)
  tab = open_pool()
  wait(7s)
  score = points(tab)
  tab.lose_gpu(missing_for: 1s)
  wait(2500ms)
  look(tab)
  expect points(tab) >= score >= 30
  expect color(tab, -7.6, 3.45).is_clay()
}

test "at night the moon is up, and the hoop still shines in the dark" {
  set_time_limit(1200s)
  tab = open_pool()
  tab.set_frame_rate(15)

  // This drag is never let go, so the dolphins leave the hoop where it is.
  point(tab, 9, 1)
  tab.pointer_down()
  point(tab, 9, 3)
  wait(90s)
  look(tab, time: 140ms)
  expect color(tab, 3.42, -1).brightness() > 700 and color(tab, -4, -0.9).brightness() < 300
  expect color(tab, -4, 6.5).brightness() < 130
  expect colors_below(tab, 0, 6.9, 9).any(it => it.is_coral())
}

test "on a phone, a finger blows bubbles, and nothing overlaps" {
  set_time_limit(300s)
  tab = open_pool()
  tab.resize(320, 600)
  tab.tap(css("canvas"))
  wait(100ms)
  expect advice(tab).starts_with("Hold in the shallows") and air(tab, :blown) >= 8

  (score, tools) = (tab.bounding_box(css(".scoreboard")), tab.bounding_box(css(".tools")))
  expect score.x + score.width < tools.x and tools.x + tools.width <= 320.0
}

test "a game outlasts the help, the sound and a new size of window" {
  set_time_limit(300s)
  tab = open_pool()
  wait(7s)
  (score, blown) = (points(tab), air(tab, :blown))
  for label in ["How to play", "Dive in", "Sound"] { tab.click(label) }
  tab.resize(320, 600)
  wait(100ms)
  expect points(tab) >= score >= 30 and air(tab, :blown) >= blown
}

test "a game outlasts every key, each way of pressing, and a hidden tab" {
  set_time_limit(300s)
  tab = open_pool()
  wait(7s)
  (score, blown) = (points(tab), air(tab, :blown))
  for key in "b f left right up down a d w s space enter escape".split(' ') { tab.press(key) }
  flick_down(tab, 4, 2.4)
  tab.double_click(css("canvas"))
  tab.right_click(css("canvas"))
  tab.finger_down(css("canvas"), 100.0, 150.0)
  tab.cancel_touch()
  tab.hide()
  wait(1m)
  tab.show()
  wait(100ms)
  expect points(tab) >= score >= 30 and air(tab, :blown) > blown
}

test "a drag still flicks its ring if the browser cancels the touch of a resting palm" {
  set_time_limit(300s)
  tab = open_pool()
  tab.finger_down(css("canvas"), 100.0, 250.0)
  point(tab, 4, 2.4)
  tab.pointer_down()
  wait(1s)
  point(tab, 4, 4.4)
  tab.cancel_touch()
  tab.pointer_up()
  wait(1s)
  expect advice(tab).starts_with("The ring has the air.")
}

type Stray = slide | lift | cancel

test "a hold goes on blowing, whatever a finger that came down before it does" {
  set_time_limit(300s)
  stray = each(Stray.all)
  tab = open_pool()
  tab.finger_down(css("canvas"), 100.0, 250.0)
  point(tab, 4, 2.4)
  tab.pointer_down()
  match stray {
    :slide => tab.finger_move(css("canvas"), 100.0, 150.0)
    :lift => tab.finger_up()
    :cancel => tab.cancel_touch()
  }

  expect is_blowing(tab)
}

test "a hold stops blowing when its own touch is canceled" {
  set_time_limit(300s)
  tab = open_pool()
  tab.finger_down(css("canvas"), 100.0, 150.0)
  expect is_blowing(tab)
  tab.cancel_touch()
  expect not is_blowing(tab)
}

// A hold blows at least 30 units a second. The first wait lets the mother's first breath go by.
fn is_blowing(tab: BrowserTab) -> Bool {
  wait(1s)
  before = air(tab, :blown)
  wait(1s)
  air(tab, :blown) - before >= 30
}

// ## Starting over

test "Start over asks before it wipes a score, and Space, Enter and Escape all keep playing" {
  set_time_limit(300s)
  tab = open_pool()
  expect becomes_true(10s, () => points(tab) >= 32)
  for key in ["space", "enter", "escape"] {
    tab.click(start_over_button())
    expect points(tab) >= 32
    expect tab.texts(css("dialog button")) == ["Keep playing", "Start over"]
    expect is_asking(tab) and tab.is_focused("Keep playing")
    tab.press(key)
    expect not is_asking(tab) and points(tab) >= 32
  }

  tab.click(start_over_button())
  confirm_start_over(tab)
  expect not is_asking(tab)
  expect scoreboard(tab) == ["0 scored", "Hoop 1: 0 of 30"]
}

test "with no score, one click starts over, and Space doesn't do it again" {
  set_time_limit(300s)
  tab = open_pool()
  tab.press("b")
  expect air(tab, :blown) >= 8
  tab.click(start_over_button())
  expect not is_asking(tab) and air(tab, :blown) == 0

  for key in ["b", "space", "enter"] { tab.press(key) }
  expect air(tab, :blown) >= 8
}

test "the game's keys do nothing while Start over asks, even after a click beside the question" {
  set_time_limit(300s)
  tab = open_pool()
  expect becomes_true(10s, () => points(tab) > 0)
  tab.click(start_over_button())
  blown = air(tab, :blown)
  for key in ["b", "f"] { tab.press(key) }
  tab.point_at(css("dialog"), -20.0, 20.0)
  tab.pointer_down()
  tab.pointer_up()
  for key in "b f left right up down a d w s".split(' ') { tab.press(key) }
  expect is_asking(tab) and air(tab, :blown) == blown

  // Any of those keys would have made the dolphins give way.
  tab.click("Keep playing")
  expect becomes_true(5s, () => advice(tab).starts_with("The dolphins are playing."))
  blown_since = air(tab, :blown)
  tab.press("b")
  expect air(tab, :blown) >= blown_since + 8 and points(tab) > 0
}

// ## Leaving the page

fn leave_and_come_back(tab: BrowserTab) {
  tab.hide()
  wait(1s)
  tab.show()
}

test "hiding the page ends a hold, and a new press blows as usual" {
  set_time_limit(300s)
  tab = open_pool()
  point(tab, 4, 2.4)
  tab.pointer_down()
  wait(1s)
  leave_and_come_back(tab)
  expect not is_blowing(tab)

  tab.pointer_up()
  tab.pointer_down()
  expect is_blowing(tab)
}

test "hiding the page ends a drag with no ring, and a new drag flicks as usual" {
  set_time_limit(300s)
  tab = open_pool()
  point(tab, 4, 2.4)
  tab.pointer_down()
  wait(1s)
  point(tab, 4, 4.4)
  leave_and_come_back(tab)
  tab.pointer_up()
  wait(1s)
  expect advice(tab).starts_with("Hold in the shallows")

  flick_down(tab, 4, 2.4, hold: 1s)
  wait(1s)
  expect advice(tab).starts_with("The ring has the air.")
}

test "a long touch goes on blowing when the browser asks for its menu" {
  set_time_limit(300s)
  tab = open_pool()
  tab.finger_down(css("canvas"), 100.0, 150.0)
  wait(500ms)
  tab.fire_event(css("canvas"), "contextmenu")
  expect is_blowing(tab)
}

type Gesture = tap | hold | drag

test "a press of any kind is over once the page has been hidden, though it's dragged or let go" {
  set_time_limit(600s)
  (gesture, is_touch) = (each(Gesture.all), each(false, true))
  tab = open_pool()
  for key in ["b", "b"] { tab.press(key) }
  point(tab, 0, 2.4)
  if is_touch { tab.finger_down(css("canvas"), 288.0, 138.0) } else { tab.pointer_down() }
  if gesture is :hold { wait(500ms) }
  if gesture is :drag { drag_down(tab, is_touch) }
  leave_and_come_back(tab)

  blown = air(tab, :blown)
  if gesture is :hold { drag_down(tab, is_touch) }
  if is_touch { tab.finger_up() } else { tab.pointer_up() }
  expect air(tab, :blown) == blown

  // A ring would have gathered the air that the keys blew.
  wait(1s)
  expect advice(tab).starts_with("Hold in the shallows")
}

fn drag_down(tab: BrowserTab, is_touch: Bool) {
  if is_touch { tab.finger_move(css("canvas"), 288.0, 198.0) } else { point(tab, 0, 4.4) }
}

test "the keyboard's aim outlasts a hidden page" {
  set_time_limit(300s)
  tab = open_pool()
  for key in ["s", "s", "s"] { tab.press(key) }
  leave_and_come_back(tab)
  for key in ["b", "f"] { tab.press(key) }
  wait(1s)
  expect advice(tab).starts_with("It's tiring!")
}

// ## Where the advice is

test "the advice is at the top, clear of the other panels and of where the air is blown" {
  set_time_limit(600s)
  tab = open_pool()
  if each(false, true) { choose(tab, 1) }

  // Each window comes with the depth in meters that the advice stays above.
  for (width, height, depth) in [
    (960, 600, 0.0), (390, 844, 0.0), (320, 600, 0.0), (844, 390, 0.0), (568, 320, 1.5),
    (600, 800, 0.5), (440, 440, 3.0),
  ] {
    tab.resize(width, height)
    line = Screen { width, height }.pixel(0, depth).y
    words = tab.bounding_box(css(".advice"))
    (score, tools) = (tab.bounding_box(css(".scoreboard")), tab.bounding_box(css(".tools")))
    expect words.y + words.height <= line
    expect not (words.overlaps(score) or words.overlaps(tools) or score.overlaps(tools))
    expect tools.x + tools.width <= F64(width)
  }
}
