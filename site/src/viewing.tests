// Helpers for tests that look at the pool in a tab.
import test_tabs { BrowserTab, css, open_blank_tab, wait }

// The window shows 12 meters from top to bottom, of which 2.2 are sky.
const pixels_a_meter = 30.0

pub data Color { r: Int, g: Int, b: Int }

pub fn Color.brightness(self) -> Int { @r + @g + @b }

// Drawing in software is slow, so it's off until a test calls `look`.
pub fn open_pool() -> BrowserTab {
  tab = open_blank_tab()
  tab.add_gpu()
  tab.add_touch_screen()
  tab.resize(576, 360)
  tab.visit("/")
  tab.set_gpu_drawing(false)
  wait(100ms)
  tab
}

pub fn look(tab: BrowserTab, time: Duration = 40ms) {
  tab.set_gpu_drawing(true)
  wait(time)
  tab.set_gpu_drawing(false)
}

// x and y are a place in the pool, in meters.
pub fn color(tab: BrowserTab, x: F64, y: F64) -> Color {
  seen = tab.color_at(css("canvas"), 288.0 + x * pixels_a_meter, (y + 2.2) * pixels_a_meter)
  Color { r: seen.r, g: seen.g, b: seen.b }
}

// The colors at each pixel of a line that runs down from this place.
pub fn colors_below(tab: BrowserTab, x: F64, y: F64, pixels: Int) -> List<Color> {
  var colors = List<Color>()
  for k in 0..pixels { colors.push(color(tab, x, y + F64(k) / pixels_a_meter)) }
  colors
}

// The same for a line that runs to the right.
pub fn colors_beside(tab: BrowserTab, x: F64, y: F64, pixels: Int) -> List<Color> {
  var colors = List<Color>()
  for k in 0..pixels { colors.push(color(tab, x + F64(k) / pixels_a_meter, y)) }
  colors
}

// The water has almost no red in it, so these stand out from it.
pub fn Color.is_silver(self) -> Bool { @r > 110 and @b >= @r }

pub fn Color.is_coral(self) -> Bool { @r > 150 and @r > @g + 30 and @r > @b + 50 }

pub fn Color.is_red(self) -> Bool { @r > 210 and @g < 110 and @b < 110 }

pub fn Color.is_clay(self) -> Bool { @r > @g + 25 and @g > @b + 10 }

pub fn Color.is_pink(self) -> Bool { @r > 130 and @r > @g + 15 and @b > @g }

pub fn Color.is_gold(self) -> Bool { @r > 190 and @g > 170 and @r > @b + 25 }

pub fn point(tab: BrowserTab, x: F64, y: F64) {
  tab.point_at(css("canvas"), 288.0 + x * pixels_a_meter, (y + 2.2) * pixels_a_meter)
}

// Presses at this place, holds still for a time, and then flicks straight down.
pub fn flick_down(tab: BrowserTab, x: F64, y: F64, hold: Duration = 0s) {
  point(tab, x, y)
  tab.pointer_down()
  wait(hold)
  point(tab, x, y + 2.0)
  tab.pointer_up()
}

pub fn start_over_button() -> Text { css(".tools [aria-label='Start over']") }

pub fn confirm_start_over(tab: BrowserTab) { tab.click(css("dialog button", text: "Start over")) }
