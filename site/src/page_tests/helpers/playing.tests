// Helpers for page tests, which open the page and play it.
import test_tabs { BrowserTab, css, open_blank_tab, wait }
import ../../rules/trial { Trial }
import ./screens { Screen, small_screen }

// Drawing in software is slow, so it's off until a test calls `look`.
pub fn open_pool(screen: Screen = small_screen) -> BrowserTab {
  tab = open_blank_tab()
  tab.add_gpu()
  tab.add_touch_screen()
  tab.resize(screen.width, screen.height)
  tab.visit("/")
  tab.set_gpu_drawing(false)
  wait(100ms)
  tab
}

// Goes from the open pool to the trial with this number.
pub fn choose(tab: BrowserTab, number: Int) {
  tab.click("Trials")
  tab.click("Trial {number}")
}

// Saves a result as another tab would.
pub fn save_elsewhere(tab: BrowserTab, score: Int, flicks: Int, trial: Trial = :first) {
  text = "\{\"trial\":\"{trial.name}\",\"score\":{score},\"flicks\":{flicks}}"
  tab.store_file("bests/{trial.number()}-{score}-{flicks}", text.bytes)
}

pub fn open_every_trial(tab: BrowserTab) {
  for trial in Trial.all { save_elsewhere(tab, trial.goal, 3, trial: trial) }
}

// Moves the mouse to a place in the pool, in meters.
pub fn point(tab: BrowserTab, x: F64, y: F64, screen: Screen = small_screen) {
  at = screen.pixel(x, y)
  tab.point_at(css("canvas"), at.x, at.y)
}

// Presses at this place, holds still for a time, and then flicks straight down.
pub fn flick_down(tab: BrowserTab, x: F64, y: F64, hold: Duration = 0s) {
  point(tab, x, y)
  tab.pointer_down()
  wait(hold)
  point(tab, x, y + 2.0)
  tab.pointer_up()
}

// Takes this many puffs down through a hoop in the middle, with three flicks and by keyboard alone.
pub fn deliver(tab: BrowserTab, puffs: Int) {
  for _ in 0..puffs { tab.press("b") }
  for key in ["up", "f"] { tab.press(key) }
  for downs in [3, 3] {
    wait(1400ms)
    for _ in 0..downs { tab.press("down") }
    tab.press("f")
  }

  wait(3s)
}

pub fn leave_and_come_back(tab: BrowserTab) {
  tab.hide()
  wait(1s)
  tab.show()
}

pub fn start_over_button() -> Text { css(".tools [aria-label='Start over']") }

pub fn confirm_start_over(tab: BrowserTab) { tab.click(css("dialog button", text: "Start over")) }
