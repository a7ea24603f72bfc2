import test_tabs { open_tab, wait }
import ./viewing { color, look, open_pool }

with test_tabs

test "the sky is above water that darkens with depth, and the sand is below" {
  tab = open_pool()
  look(tab)
  (sky, shallow, deep, sand) =
    (color(tab, 0, -0.9), color(tab, 0, 1.2), color(tab, 3, 6.5), color(tab, 3, 9.6))
  expect sky.brightness() > shallow.brightness() > deep.brightness() + 80
  expect deep.b > deep.g > deep.r
  expect sand.r > deep.r + 10
}

test "a browser with no GPU is told what it lacks" {
  tab = open_tab("/")
  wait(100ms)
  expect tab.is_visible("This pool needs a browser that has WebGPU.")
}
