// Answering the page's questions. The second half of a double click finds its question gone.
import shading { vec2 }
import test_tabs { BrowserTab, css, wait }
import ./helpers/page {
  finish_the_day, is_paused, open_steppe, open_window, save, skip_to_the_rain, slide_to, times,
}
import ./helpers/sight { Sight }

with test_tabs

fn ask_and_double_click(tab: BrowserTab, button: Str, answer: Str) {
  tab.click(button)
  wait(750ms)
  tab.double_click(answer)
  wait(1s)
}

test "a double click on a no leaves the painting as it was, and a click a second later adds a drop" {
  set_time_limit(15m)
  tab = open_steppe()
  skip_to_the_rain(tab)
  finish_the_day(tab)
  tab.click("8×")
  painting = save(tab)
  ask_and_double_click(tab, "Rain again", "Keep it")
  ask_and_double_click(tab, "Next camp", "Stay")
  expect times(tab) == "5:01 / 5:01"

  // This is where the answer was.
  is_the_painting = save(tab) == painting
  Sight(tab).tap(vec2(6, 11.5))
  expect is_the_painting and times(tab) > "5:01 / 5:01"
}

test "a double click on a yes calls no cart" {
  set_time_limit(5m)
  tab = open_steppe()
  tab.set_gpu_drawing(false)
  wait(8s)
  slide_to(tab, 5)
  ask_and_double_click(tab, "Change it from here", "Change it")
  expect times(tab) == "0:05 / 0:05" and is_paused(tab)
  expect tab.value("Carts") == "east"
}

// The hand strays a little before its second press.
fn answer(tab: BrowserTab, label: Str, by_finger: Bool, again_after: Duration?) {
  box = tab.bounding_box(label)
  (x, y) = (box.x + box.width / 2.0 - 12.0, box.y + box.height / 2.0 - 3.0)
  if by_finger { tab.tap(label) } else { tab.click(label) }
  wait(again_after else 0s)
  if again_after is not none and by_finger {
    tab.finger_down(css("main"), x, y)
    tab.finger_up()
  } else if again_after is not none {
    tab.point_at(css("main"), x, y)
    tab.pointer_down()
    tab.pointer_up()
  }

  wait(1s - (again_after else 0s))
}

// Gives each answer to each question. After each, it notes what the page shows and has in focus.
fn all_answers(height: Int, by_finger: Bool, gaps: [Duration]) -> List<(Text, List<Text>)> {
  tab = open_window(576, height, 1.0)
  tab.set_gpu_drawing(false)
  var pages = List<(Text, List<Text>)>()
  for k, (button, label) in [
    ("Change it from here", "Keep it"),
    ("Change it from here", "Change it"),
    ("Rain again", "Keep it"),
    ("Rain again", "Go back"),
    ("Next camp", "Stay"),
    ("Next camp", "Move on"),
  ] {
    if k == 0 {
      wait(8s)
      slide_to(tab, 2)
    } else if k % 2 == 0 {
      skip_to_the_rain(tab)
    }

    tab.click(button)
    wait(750ms)
    answer(tab, label, by_finger, gaps.get(k))
    pages.push((tab.screen(), tab.texts(css(":focus"))))
  }

  tab.close()
  pages
}

// The answers lie over the picture in the taller window, and over the slider in the shorter.
test "on any answer, whatever is behind it, a double click or tap does just what a single one does" {
  set_time_limit(10m)
  (height, by_finger) = (each(570, 440), each(false, true))
  singles = all_answers(height, by_finger, [])
  doubles = all_answers(height, by_finger, [150ms, 450ms, 0ms, 300ms, 450ms, 150ms])
  for k, page in doubles { expect page == singles[k] }
}

test "Escape closes a question, and counts as a no" {
  set_time_limit(10m)
  tab = open_steppe()
  tab.set_gpu_drawing(false)
  skip_to_the_rain(tab)
  finish_the_day(tab)
  for (button, no) in [("Next camp", "Stay"), ("Rain again", "Keep it")] {
    tab.click(button)
    wait(750ms)
    expect tab.is_visible(no)
    tab.press("escape")
    wait(750ms)
    expect not tab.is_visible(no)
    expect tab.texts(css("small")) == ["Late summer"] and times(tab) == "5:01 / 5:01"
  }
}

test "a second click on the way to the rain doesn't throw the painting away" {
  set_time_limit(8m)
  tab = open_steppe()
  skip_to_the_rain(tab)
  tab.click(css(".onward"))
  wait(1s)
  expect tab.texts(css("small, .count")) == ["Late summer", "84 of 84 loaded"]

  // Nor does one Enter too many.
  expect tab.is_focused("Stay")
  tab.press("enter")
  wait(500ms)
  expect tab.texts(css("small, .count")) == ["Late summer", "84 of 84 loaded"]
}
