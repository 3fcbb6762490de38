// Moving on, and what the next camp starts with.
import shading { vec2 }
import test_tabs { css, role, wait }
import ./helpers/page { ask_and_answer, open_steppe, skip_to_the_rain }
import ./helpers/sight { Sight, shows }

with test_tabs

test "the seasons come round, and each camp starts with its carts and its storm somewhere new" {
  set_time_limit(8m)
  tab = open_steppe()
  tab.set_gpu_drawing(false)
  for (season, carts, storm) in [
    ("Autumn", "south_west", "north_east"),
    ("Spring", "north", "south"),
    ("Late summer", "south", "north_west"),
  ] {
    skip_to_the_rain(tab)
    ask_and_answer(tab, "Next camp", "Move on")
    expect tab.texts(css("small")) == [season]
    expect tab.value("Carts") == carts and tab.value("Storm") == storm
  }
}

test "the bar follows the day, and leads on to the next camp" {
  set_time_limit(5m)
  tab = open_steppe()
  sight = Sight(tab)
  expect tab.texts(css("h1, hgroup span"))
    == ["Footsteps Before the Rain Late summer", "Taking a last look", "0 of 84 loaded"]
  expect tab.value("Carts") == "east" and tab.value("Storm") == "north_west"
  tab.type("Storm", "south")
  wait(250ms)
  expect shows(sight.colours_near(vec2(0, 12.2), 1), 0x8494b8, slack: 12)

  skip_to_the_rain(tab)
  expect tab.is_visible("84 of 84 loaded") and tab.is_disabled("Carts") and tab.is_disabled("Storm")

  tab.click("Next camp")
  tab.click("Move on")
  wait(1s)
  expect tab.texts(css("small, hgroup span")) == ["Autumn", "Taking a last look", "0 of 84 loaded"]
  expect sight.colours_near(vec2(12, 0), 2)
    .all(colour => colour.r > colour.g + 10 and colour.r < 215)
}

test "whatever the pace was, the next camp starts at 1×, with all of its last look to come" {
  set_time_limit(8m)
  tab = open_steppe()
  tab.set_gpu_drawing(false)
  skip_to_the_rain(tab)
  tab.click(each("8×", "3×", "Pause"))
  tab.click("Next camp")
  tab.click("Move on")
  wait(14s)
  expect tab.texts(css("small, [role=status]")) == ["Autumn", "Taking a last look"]
  expect tab.texts(css("[aria-pressed=true]")) == ["1×"]
  wait(2s)
  expect tab.texts(role(:status)) == ["Unwinding the ropes"]
}
