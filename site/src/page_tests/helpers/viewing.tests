// Helpers for page tests, which look at the picture on the small screen.
import test_tabs { BrowserTab, css, wait }
import ./screens { small_screen }

const pixels_a_meter = small_screen.pixels_a_meter()

pub data Color { r: Int, g: Int, b: Int }

pub fn Color.brightness(self) -> Int { @r + @g + @b }

pub fn look(tab: BrowserTab, time: Duration = 40ms) {
  tab.set_gpu_drawing(true)
  wait(time)
  tab.set_gpu_drawing(false)
}

// x and y are a place in the pool, in meters.
pub fn color(tab: BrowserTab, x: F64, y: F64) -> Color {
  at = small_screen.pixel(x, y)
  seen = tab.color_at(css("canvas"), at.x, at.y)
  Color { r: seen.r, g: seen.g, b: seen.b }
}

// The colors at each pixel of a line that runs down from this place.
pub fn colors_below(tab: BrowserTab, x: F64, y: F64, pixels: Int) -> List<Color> {
  var colors = List<Color>()
  for k in 0..pixels { colors.push(color(tab, x, y + F64(k) / pixels_a_meter)) }
  colors
}

// The same for a line that runs to the right.
pub fn colors_beside(tab: BrowserTab, x: F64, y: F64, pixels: Int) -> List<Color> {
  var colors = List<Color>()
  for k in 0..pixels { colors.push(color(tab, x + F64(k) / pixels_a_meter, y)) }
  colors
}

// The water has almost no red in it, so these stand out from it.
pub fn Color.is_silver(self) -> Bool { @r > 110 and @b >= @r }

pub fn Color.is_coral(self) -> Bool { @r > 150 and @r > @g + 30 and @r > @b + 50 }

pub fn Color.is_red(self) -> Bool { @r > 210 and @g < 110 and @b < 110 }

pub fn Color.is_clay(self) -> Bool { @r > @g + 25 and @g > @b + 10 }

pub fn Color.is_pink(self) -> Bool { @r > 130 and @r > @g + 15 and @b > @g }

pub fn Color.is_gold(self) -> Bool { @r > 190 and @g > 170 and @r > @b + 25 }
