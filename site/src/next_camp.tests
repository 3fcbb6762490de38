// Moving on, and what the next camp starts with.
import test_tabs { css }
import ./helpers/page { ask_and_answer, open_steppe, skip_to_the_rain }

with test_tabs

test "the seasons come round, and each camp starts with its carts and its storm somewhere new" {
  set_time_limit(8m)
  tab = open_steppe()
  tab.set_gpu_drawing(false)
  for (season, carts, storm) in [
    ("Autumn", "south_west", "north_east"),
    ("Spring", "north", "south"),
    ("Late summer", "south", "north_west"),
  ] {
    skip_to_the_rain(tab)
    ask_and_answer(tab, "Next camp", "Move on")
    expect tab.texts(css("small")) == [season]
    expect tab.value("Carts") == carts and tab.value("Storm") == storm
  }
}
