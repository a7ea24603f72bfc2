// Helpers for tests that look at the pool in a tab.
import test_tabs { BrowserTab, css, open_blank_tab, wait }

// The window shows 12 meters from top to bottom, of which 2.2 are sky.
const pixels_a_meter = 30.0

pub data Color { r: Int, g: Int, b: Int }

pub fn Color.brightness(self) -> Int { @r + @g + @b }

// Drawing in software is slow, so it's off until a test calls `look`.
pub fn open_pool() -> BrowserTab {
  tab = open_blank_tab()
  tab.add_gpu()
  tab.resize(576, 360)
  tab.visit("/")
  tab.set_gpu_drawing(false)
  wait(100ms)
  tab
}

pub fn look(tab: BrowserTab, time: Duration = 40ms) {
  tab.set_gpu_drawing(true)
  wait(time)
  tab.set_gpu_drawing(false)
}

// x and y are a place in the pool, in meters.
pub fn color(tab: BrowserTab, x: F64, y: F64) -> Color {
  seen = tab.color_at(css("canvas"), 288.0 + x * pixels_a_meter, (y + 2.2) * pixels_a_meter)
  Color { r: seen.r, g: seen.g, b: seen.b }
}
