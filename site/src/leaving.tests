// Whether the browser asks before the page is left.
import shading { vec2 }
import test_tabs { BrowserTab, wait }
import ./helpers/days { packed_camp }
import ./helpers/page {
  ask_and_answer, open_steppe, save, skip_to_the_rain, slide_to, wait_until_painted,
}
import ./helpers/sight { Sight }

with test_tabs

// Nothing here looks at the picture.
fn open_undrawn() -> BrowserTab {
  tab = open_steppe()
  tab.set_gpu_drawing(false)
  tab
}

fn asks_at_a_reload(tab: BrowserTab) -> Bool {
  tab.reload()
  tab.browser_messages() == ["Leave site?"]
}

test "a reload at 5 seconds doesn't ask" {
  set_time_limit(3m)
  tab = open_undrawn()
  wait(5s)
  expect not asks_at_a_reload(tab)
}

test "a reload at 30 seconds asks, even just after a save" {
  set_time_limit(5m)
  tab = open_undrawn()
  wait(30s)
  if each(false, true) { _ = save(tab) }
  expect asks_at_a_reload(tab)
}

test "once the rain has passed, a reload doesn't ask after a save, until a drop is added" {
  set_time_limit(12m)
  tab = open_undrawn()
  skip_to_the_rain(tab)
  tab.click("8×")
  wait(4s)
  tab.click("Pause")
  expect tab.is_visible("The rain has passed")

  _ = save(tab)
  adds_a_drop = each(false, true)
  if adds_a_drop { Sight(tab).tap(vec2(9, 0)) }
  expect asks_at_a_reload(tab) == adds_a_drop
}

test "after raining again, a reload asks until the new painting is saved" {
  set_time_limit(20m)
  tab = open_undrawn()
  saves_again = each(false, true)
  for is_first in [true, false] {
    skip_to_the_rain(tab)
    Sight(tab).tap(vec2(9, 0))
    tab.click("8×")
    wait(4s)
    if is_first or saves_again { _ = save(tab) }
    if is_first { ask_and_answer(tab, "Rain again", "Go back") }
  }

  expect asks_at_a_reload(tab) != saves_again
}

test "a reload goes by the latest moment, and a save made while looking back counts neither way" {
  set_time_limit(15m)
  tab = open_undrawn()
  skip_to_the_rain(tab)
  tab.click("8×")
  wait(4s)
  slide_to(tab, packed_camp().ticks / 60)
  _ = save(tab)
  slide_to(tab, 5)

  saves_the_painting = each(false, true)
  if saves_the_painting {
    tab.click("Back to now")
    wait_until_painted(tab)
    _ = save(tab)
    slide_to(tab, 120)
    _ = save(tab)
  }

  expect asks_at_a_reload(tab) != saves_the_painting
}
