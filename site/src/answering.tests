// Answers the page's questions with a double click, whose second half finds the question gone.
import shading { vec2 }
import test_tabs { BrowserTab, wait }
import ./looking { finish_the_day, open_steppe, save, skip_to_the_rain, slide_to, tap, times }

with test_tabs

fn ask_and_double_click(tab: BrowserTab, button: Str, answer: Str) {
  tab.click(button)
  wait(750ms)
  tab.double_click(answer)
  wait(1s)
}

test "a double click on a no leaves the painting as it was, and a click a second later adds a drop" {
  set_time_limit(15m)
  tab = open_steppe()
  skip_to_the_rain(tab)
  finish_the_day(tab)
  tab.click("8×")
  painting = save(tab)
  ask_and_double_click(tab, "Rain again", "Keep it")
  ask_and_double_click(tab, "Next camp", "Stay")
  expect times(tab) == "5:01 / 5:01"

  // This is where the answer was.
  is_the_painting = save(tab) == painting
  tap(tab, vec2(6, 11.5))
  expect is_the_painting and times(tab) > "5:01 / 5:01"
}

test "a double click on a yes calls no cart" {
  set_time_limit(5m)
  tab = open_steppe()
  tab.set_gpu_drawing(false)
  wait(8s)
  slide_to(tab, 5)
  ask_and_double_click(tab, "Change it from here", "Change it")
  expect times(tab) == "0:05 / 0:05" and tab.attribute("Pause", "aria-pressed") == "true"
  expect tab.value("Carts") == "east"
}
