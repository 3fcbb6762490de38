// Follows the steps that README.md gives a newcomer.
import shading { vec2 }
import test_tabs
import ./helpers/page { open_steppe, save, skip_to_the_rain, wait_unseen }
import ./helpers/png_file { Png }
import ./helpers/sight { Sight, is_like, shows }

with test_tabs

test "the five steps of a first painting end in a saved watercolour" {
  set_time_limit(10m)
  tab = open_steppe()
  expect tab.is_visible("Taking a last look")
  tab.type("Carts", "west")
  tab.type("Storm", "south")
  skip_to_the_rain(tab)
  expect shows(Sight(tab).colours_along(vec2(-13, -6), vec2(-13, 6)), 0xfbf3dc)

  wait_unseen(tab, 31s)
  expect tab.is_visible("The rain has passed")
  file = Png(save(tab))
  expect tab.downloads().map(download => download.name) == ["footsteps-before-the-rain.png"]

  // The circle is pale, and the grey-green steppe beyond the flower has turned blue.
  (middle, beyond) = (file.colour_at(288, 180), file.colour_at(468, 180))
  expect is_like(middle, 0xf4ecda, slack: 10) and beyond.b > beyond.r + 20
}
