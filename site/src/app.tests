import test_tabs { open_tab, wait }
import ./viewing { color, colors_below, look, open_pool }

with test_tabs

test "the sky is above water that darkens with depth, and the sand is below" {
  tab = open_pool()
  look(tab)
  (sky, shallow, deep, sand) =
    (color(tab, 0, -0.9), color(tab, 0, 1.2), color(tab, 3, 6.5), color(tab, 3, 9.6))
  expect sky.brightness() > shallow.brightness() > deep.brightness() + 80
  expect deep.b > deep.g > deep.r
  expect sand.r > deep.r + 10
}

test "a browser with no GPU is told what it lacks" {
  tab = open_tab("/")
  wait(100ms)
  expect tab.is_visible("This pool needs a browser that has WebGPU.")
}

test "bubbles rise from a jar, and the hoop waits in the deep" {
  tab = open_pool()
  wait(2s)
  look(tab)
  expect colors_below(tab, -7.68, 1.3, 33).any(it => it.is_silver())
  expect not colors_below(tab, 9, 1.3, 33).any(it => it.is_silver())
  expect colors_below(tab, 0, 6.9, 9).any(it => it.is_coral())
  expect colors_below(tab, 0.4, 7.6, 9).any(it => it.is_coral())
  expect not color(tab, 0.8, 7.4).is_coral()
}
