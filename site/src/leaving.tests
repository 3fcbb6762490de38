// Whether there's a painting to lose, so that the browser asks before the page is left.
import shading { vec2 }
import test_tabs { BrowserTab, wait }
import ./day { Change }
import ./helpers/days { grant, packed_camp }
import ./helpers/page {
  ask_and_answer, open_steppe, save, skip_to_the_rain, slide_to, wait_until_painted,
}
import ./helpers/sight { Sight }
import ./report { Report }

// Nothing here looks at the picture.
fn open_undrawn() -> BrowserTab {
  tab = open_steppe()
  tab.set_gpu_drawing(false)
  tab
}

fn asks_at_a_reload(tab: BrowserTab) -> Bool {
  tab.reload()
  tab.browser_messages() == ["Leave site?"]
}

test "a reload at 5 seconds doesn't ask" with test_tabs {
  set_time_limit(3m)
  tab = open_undrawn()
  wait(5s)
  expect not asks_at_a_reload(tab)
}

test "a reload at 30 seconds asks, even just after a save" with test_tabs {
  set_time_limit(5m)
  tab = open_undrawn()
  wait(30s)
  if each(false, true) { _ = save(tab) }
  expect asks_at_a_reload(tab)
}

test "once the rain has passed, a reload doesn't ask after a save, until a drop is added"
    with test_tabs {
  set_time_limit(12m)
  tab = open_undrawn()
  skip_to_the_rain(tab)
  tab.click("8×")
  wait(4s)
  tab.click("Pause")
  expect tab.is_visible("The rain has passed")

  _ = save(tab)
  adds_a_drop = each(false, true)
  if adds_a_drop { Sight(tab).tap(vec2(9, 0)) }
  expect asks_at_a_reload(tab) == adds_a_drop
}

test "after raining again, a reload asks until the new painting is saved" with test_tabs {
  set_time_limit(20m)
  tab = open_undrawn()
  saves_again = each(false, true)
  for is_first in [true, false] {
    skip_to_the_rain(tab)
    Sight(tab).tap(vec2(9, 0))
    tab.click("8×")
    wait(4s)
    if is_first or saves_again { _ = save(tab) }
    if is_first { ask_and_answer(tab, "Rain again", "Go back") }
  }

  expect asks_at_a_reload(tab) != saves_again
}

test "a reload goes by the latest moment, and a save made while looking back counts neither way"
    with test_tabs {
  set_time_limit(15m)
  tab = open_undrawn()
  skip_to_the_rain(tab)
  tab.click("8×")
  wait(4s)
  slide_to(tab, packed_camp().ticks / 60)
  _ = save(tab)
  slide_to(tab, 5)

  saves_the_painting = each(false, true)
  if saves_the_painting {
    tab.click("Back to now")
    wait_until_painted(tab)
    _ = save(tab)
    slide_to(tab, 120)
    _ = save(tab)
  }

  expect asks_at_a_reload(tab) != saves_the_painting
}

type Move =
  | wait(seconds: u8)
  | skip
  | touch
  | save
  | finish_and_save
  | move_on
  | look_back(second: u8)
  | back_to_now
  | change

test "there's something to lose from the first work on, unless the finished painting is saved" (
  moves: [Move; 10],
) {
  set_time_limit(5m)
  var day = Day(1.6), saved: Finished? = none, is_safe = false, last_drop = -10
  for move in moves {
    if move is :back_to_now | :finish_and_save { day.grant(:look_at(10_000), 1.6) }
    if move is :skip | :finish_and_save {
      day.grant(:skip_to_rain, 1.6)
      day.pass(if day.shown().is_packed() { 0.0 } else { 60.0 }, 1)
    }

    if move == :finish_and_save { day.pass(31.0, 1) }
    match move {
      :wait(seconds) => day.pass(F64(seconds) / 4, 1)
      :skip | :back_to_now => {}
      :touch => {
        grant(edit day, [:press(vec2(0.7, 0.5)), :lift(false)])
        if not day.is_looking_back() { (is_safe, last_drop) = (false, day.camp.ticks) }
      }
      :save | :finish_and_save => {
        if kept_by_a_save(day) is some(painting) { saved = painting }
        is_finished = Report(day).doing == "The rain has passed" and last_drop < day.camp.ticks
        if is_finished and not day.is_looking_back() { is_safe = true }
      }
      :change => {
        change = Report(day).past_tick.map(tick => Change.from_tick(tick)) else Change.rain_again
        if day.is_looking_back() or day.camp.is_packed() {
          day.change(change)
          (is_safe, last_drop) = (false, -10)
        }
      }
      :move_on => (day, is_safe, last_drop) = (day.next(1.6), false, -10)
      :look_back(second) => day.grant(:look_at(Int(second) * 2), 1.6)
    }

    has_begun = day.camp.ticks >= 15 * 60
    expect painting_of(day).would_be_lost(saved) == (has_begun and not is_safe)
  }
}

test "saving one camp's painting doesn't make the next one's safe" {
  var day = Day(1.6), saved: Finished? = none
  for _ in 0..2 {
    day.grant(:skip_to_rain, 1.6)
    for _ in 0..2 { day.pass(60.0, 1) }
    expect painting_of(day).would_be_lost(saved)
    saved = kept_by_a_save(day)
    day = day.next(1.6)
  }
}

test "a save doesn't keep the painting while looking back, or until the last drop has landed" {
  var day = Day(1.6)
  day.grant(:skip_to_rain, 1.6)
  for _ in 0..2 { day.pass(60.0, 1) }
  day.grant(:look_at(day.camp.ticks / 60 - 1), 1.6)
  expect Report(day).doing == "The rain has passed" and kept_by_a_save(day) is none

  grant(edit day, [:look_at(10_000), :press(vec2(0.7, 0.5)), :lift(false)])
  expect kept_by_a_save(day) is none
  day.pass(0.05, 1)
  expect not painting_of(day).would_be_lost(kept_by_a_save(day))
}

test "a save from before a change doesn't make the new painting safe, even with as many drops" {
  var day = Day(1.6), saved: Finished? = none
  for _ in 0..2 {
    day.grant(:skip_to_rain, 1.6)
    day.pass(60.0, 1)
    grant(edit day, [:press(vec2(0.7, 0.5)), :lift(false)])
    day.pass(60.0, 1)
    expect painting_of(day).would_be_lost(saved)
    saved = kept_by_a_save(day)
    expect not painting_of(day).would_be_lost(saved)
    day.change(:rain_again)
  }
}
