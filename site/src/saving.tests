// Looks at the files that Save gives.
import shading { Vec2 }
import test_tabs { css, wait }
import ./looking { colours_near, open_steppe, save, skip_to_the_rain, wait_unseen }

with test_tabs

test "leaning in on a finished painting changes nothing in the file, and saving leaves the view" {
  set_time_limit(12m)
  tab = open_steppe()
  skip_to_the_rain(tab)
  wait_unseen(tab, 31s)
  tab.click("Pause")
  expect tab.is_visible("The rain has passed")
  (whole_view, whole_file) = (colours_near(tab, Vec2.zero(), 14), save(tab))

  tab.focus(css(".stage"))
  tab.set_gpu_drawing(false)
  for _ in 0..20 {
    for key in ["left", "up"] { tab.press(key) }
  }

  for _ in 0..6 { tab.press("+") }
  tab.set_gpu_drawing(true)
  wait(250ms)
  corner = colours_near(tab, Vec2.zero(), 14)
  expect corner != whole_view

  is_the_same_file = save(tab) == whole_file
  expect is_the_same_file and colours_near(tab, Vec2.zero(), 14) == corner
}
