import test_tabs { BrowserTab, TestColor, css, open_blank_tab, open_tab, wait }

with test_tabs

test "the steppe is green, around a pale circle" {
  tab = open_blank_tab()
  tab.add_gpu()
  tab.resize(480, 300)
  tab.visit("/")
  wait(50ms)
  (home, steppe) =
    (tab.color_at(css("canvas"), 240.0, 150.0), tab.color_at(css("canvas"), 100.0, 80.0))
  expect home.b > 200
  expect steppe.g > steppe.b + 15 and steppe.b < 160
}

test "a browser without WebGPU is told so" {
  expect open_tab("/").is_visible("This page needs WebGPU.")
}
