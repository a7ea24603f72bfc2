// Where a place in the pool is in a window. This is worked out apart from scene/framing.stet, so
// that the page tests check that too.
import test_tabs { BoundingBox }

// A window's size, in pixels.
pub data Screen { width: Int, height: Int }

// This is quick to draw in software, and has 30 pixels to a meter.
pub const small_screen = Screen { width: 576, height: 360 }
pub const laptop = Screen { width: 960, height: 600 }
pub const phone = Screen { width: 390, height: 844 }
pub const phone_on_its_side = Screen { width: 844, height: 390 }

// A place in the window, from its top left corner.
pub data Pixel { x: F64, y: F64 }

// A window shows at least 8.5 meters across, and 12 from top to bottom.
pub fn Screen.pixels_a_meter(self) -> F64 { min(F64(@width) / 8.5, F64(@height) / 12) }

// x and y are a place in the pool, in meters. The sky takes 2.2 of those 12, and 70% of any more.
pub fn Screen.pixel(self, x: F64, y: F64) -> Pixel {
  scale = @pixels_a_meter()
  sky = 2.2 + (F64(@height) / scale - 12) * 0.7
  Pixel { x: F64(@width) / 2 + x * scale, y: (y + sky) * scale }
}

// The rectangle of the pool that reaches this many meters each way from a place.
pub fn Screen.box_around(self, x: F64, y: F64, across: F64, down: F64) -> BoundingBox {
  (from, to) = (@pixel(x - across, y - down), @pixel(x + across, y + down))
  BoundingBox { x: from.x, y: from.y, width: to.x - from.x, height: to.y - from.y }
}
