// Looks at the files that Save gives.
import shading { Vec2, vec2 }
import test_tabs { BrowserTab, css, wait }
import ./looking {
  Sight, colours_near, difference, open_phone, open_steppe, save, skip_to_the_rain, wait_unseen,
}
import ./png_file { Png }

with test_tabs

fn lean_in_on_a_corner(tab: BrowserTab) {
  tab.focus(css(".stage"))
  tab.set_gpu_drawing(false)
  for _ in 0..20 {
    for key in ["left", "up"] { tab.press(key) }
  }

  for _ in 0..6 { tab.press("+") }
  tab.set_gpu_drawing(true)
  wait(250ms)
}

test "leaning in on a finished painting changes nothing in the file, and saving leaves the view" {
  set_time_limit(12m)
  tab = open_steppe()
  skip_to_the_rain(tab)
  wait_unseen(tab, 31s)
  tab.click("Pause")
  expect tab.is_visible("The rain has passed")
  (whole_view, whole_file) = (colours_near(tab, Vec2.zero(), 14), save(tab))

  lean_in_on_a_corner(tab)
  corner = colours_near(tab, Vec2.zero(), 14)
  expect corner != whole_view

  is_the_same_file = save(tab) == whole_file
  expect is_the_same_file and colours_near(tab, Vec2.zero(), 14) == corner

  tab.resize(390, 800)
  wait(250ms)
  is_still_the_same_file = save(tab) == whole_file
  expect is_still_the_same_file
}

test "in any window and any view, the file is the whole sheet, in its own shape and no less sharp" {
  set_time_limit(15m)
  (tab, size) = if each(true, false) {
    (open_steppe(), vec2(48, 30))
  } else {
    (open_phone(), vec2(30, 660.0 / 13))
  }

  tab.click("Pause")
  skip_to_the_rain(tab)

  // Each sheet is left as it is, turned, stretched a little, and painted again for a sharper
  // screen.
  (width, height, ratio) = each((576, 500, 1.0), (390, 800, 1.0), (700, 580, 1.0), (440, 900, 1.5))
  tab.resize(width, height, pixel_ratio: ratio)
  wait(750ms)
  sight = Sight(tab, size)
  shares = List.filled_by(400, k => (vec2(F32(k % 20), F32(k / 20)) * 1.04 + 0.13) / 20)
  seen = shares.map(share => (share, sight.colour_at((share - 0.5) * size)))

  lean_in_on_a_corner(tab)
  file = Png(save(tab))
  pixels = vec2(F32(file.width), F32(file.height))
  expect (pixels.x / size.x * size.y - pixels.y).abs() < 1.5
  expect pixels.x + 0.5 >= size.x * sight.scale * F32(ratio)

  // Where the scales differ, a point at the edge of a stroke may fall on either side of it.
  unlike = seen.count(((share, colour)) => {
    at = share * pixels
    difference(file.colour_at(at.x.to_int_clamped(), at.y.to_int_clamped()), colour) > 40
  })

  expect unlike < 40
}
