// Where the panels are, in windows of several sizes.
import test_tabs { css, wait }
import ./helpers/playing { choose, open_pool }
import ./helpers/reading { advice, air }
import ./helpers/screens { Screen }

with test_tabs

test "on a phone, a finger blows bubbles, and nothing overlaps" {
  set_time_limit(300s)
  tab = open_pool()
  tab.resize(320, 600)
  tab.tap(css("canvas"))
  wait(100ms)
  expect advice(tab).starts_with("Hold in the shallows") and air(tab, :blown) >= 8

  (score, tools) = (tab.bounding_box(css(".scoreboard")), tab.bounding_box(css(".tools")))
  expect score.x + score.width < tools.x and tools.x + tools.width <= 320.0
}

test "the advice is at the top, clear of the other panels and of where the air is blown" {
  set_time_limit(600s)
  tab = open_pool()
  if each(false, true) { choose(tab, 1) }

  // Each window comes with the depth in meters that the advice stays above.
  for (width, height, depth) in [
    (960, 600, 0.0), (390, 844, 0.0), (320, 600, 0.0), (844, 390, 0.0), (568, 320, 1.5),
    (600, 800, 0.5), (440, 440, 3.0),
  ] {
    tab.resize(width, height)
    line = Screen { width, height }.pixel(0, depth).y
    words = tab.bounding_box(css(".advice"))
    (score, tools) = (tab.bounding_box(css(".scoreboard")), tab.bounding_box(css(".tools")))
    expect words.y + words.height <= line
    expect not (words.overlaps(score) or words.overlaps(tools) or score.overlaps(tools))
    expect tools.x + tools.width <= F64(width)
  }
}
