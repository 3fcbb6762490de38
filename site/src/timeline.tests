// Goes back through the day on the page, and compares what's shown with what was first seen.
import shading { Vec2, vec2 }
import test_tabs { BrowserTab, TestColor, css, role, wait }
import ./helpers/days { camp_at, packed_camp }
import ./helpers/page {
  finish_the_day, open_steppe, save, skip_to_the_rain, slide_to, times, wait_until_painted,
}
import ./helpers/sight { Sight, is_like, shows }

with test_tabs

fn view_of(sight: Sight) -> List<TestColor> { sight.colours_near(Vec2.zero(), 14) }

fn is_paused(tab: BrowserTab) -> Bool { tab.attribute("Pause", "aria-pressed") == "true" }

test "a finished day can be seen at 0:10 but not touched, and comes back as it was, at rest" {
  set_time_limit(15m)
  tab = open_steppe()
  sight = Sight(tab)
  wait(9400ms)
  tab.click("Pause")
  (first_file, first_view) = (save(tab), view_of(sight))
  skip_to_the_rain(tab)
  finish_the_day(tab)
  (painting, last_view) = (save(tab), view_of(sight))

  tab.click("1×")
  slide_to(tab, 10)
  expect is_paused(tab) and times(tab).starts_with("0:10 / ")
  expect tab.texts(css("hgroup span")) == ["Taking a last look", "0 of 84 loaded"]
  expect tab.is_disabled("Carts") and tab.is_disabled("Storm")
  expect is_like(sight.colour_at(vec2(0, -2.45)), 0xe2651f)
  expect not shows(sight.colours_along(vec2(5, 0), vec2(12, 0)), 0xfbf3dc)

  sight.drag(camp_at(0.5).yard.cart(:felts).walker.at - vec2(0, 1), vec2(-17, 7))
  sight.tap(vec2(-8, -8))
  is_as_it_first_was = save(tab) == first_file
  expect is_as_it_first_was and view_of(sight) == first_view and tab.value("Carts") == "east"

  // On the way back, each frame shows one moment or the other.
  tab.click("Back to now")
  for _ in 0..3 {
    wait(250ms)
    expect [first_view, last_view].has(view_of(sight))
  }

  is_the_painting = save(tab) == painting
  expect is_the_painting and view_of(sight) == last_view and is_paused(tab)
  expect tab.is_disabled("Back to now")

  // Five more minutes add nothing to the slider, but a drop does.
  end = times(tab)
  tab.set_gpu_drawing(false)
  tab.click("8×")
  wait(38s)
  expect times(tab) == end
  sight.tap(vec2(9, 0))
  expect times(tab) > end and tab.is_disabled("Back to now")
}

test "a replay at 8× has the viewer's moves and drops, and ends in the same picture" {
  set_time_limit(20m)
  tab = open_steppe()
  wait(11400ms)
  tab.type("Carts", "west")
  tab.click("8×")
  wait(6s)
  tab.type("Storm", "south")
  skip_to_the_rain(tab)
  for x in [-15, 0, 15] {
    wait(1s)
    Sight(tab).tap(vec2(F32(x), 11))
  }

  finish_the_day(tab)
  painting = save(tab)

  tab.press_in("The day", "home")
  tab.click("8×")
  wait(1500ms)
  expect tab.value("The day") == "12" and tab.value("Carts") == "east"
  wait(750ms)
  expect tab.value("Carts") == "west" and tab.texts(role(:status)) == ["Taking a last look"]
  wait(250ms)
  expect tab.value("The day") == "20" and tab.texts(role(:status)) == ["Unwinding the ropes"]
  wait(5s)
  expect tab.value("The day") == "60" and tab.value("Storm") == "north_west"
  wait(250ms)
  expect tab.value("Storm") == "south"

  skip_to_the_rain(tab)
  finish_the_day(tab)
  is_the_painting = save(tab) == painting
  expect is_the_painting and tab.is_disabled("Back to now")
}

// Lives on to a whole second, the last twelve of them at 1× if it's to be `slowly`.
fn live_until(tab: BrowserTab, second: Int, slowly: Bool) {
  ahead = second - (tab.value("The day").to_int() else panic("the slider has no value"))
  at_one = if slowly { 12 } else { 0 }
  tab.click("8×")
  wait(125ms * (ahead - at_one))
  tab.click("1×")
  wait(1s * at_one)
  tab.click("Pause")
  expect tab.value("The day") == "{second}"
}

test "a moment is the same at 1× or 8×, from earlier or later, and after a lost GPU" {
  set_time_limit(25m)
  moments = [121, packed_camp().ticks / 60 + 10]
  var firsts = List<List<u8>>()
  for slowly in [true, false] {
    tab = open_steppe()
    wait(400ms)
    for k, second in moments {
      live_until(tab, second, slowly)
      expect tab.texts(role(:status)) == [["Drawing out the roof poles", "Here comes the rain"][k]]
      if slowly { firsts.push(save(tab)) } else { expect_to_save(tab, firsts[k]) }
    }

    if not slowly {
      live_until(tab, moments[1] + 4, false)
      for k, second in moments {
        for from in [second + 3, second - 1] {
          slide_to(tab, from)
          slide_to(tab, second)
          expect_to_save(tab, firsts[k])
        }

        before = times(tab)
        tab.lose_gpu(missing_for: 1s)
        wait(1s)
        wait_until_painted(tab)
        expect_to_save(tab, firsts[k])
        expect times(tab) == before
      }
    }

    tab.close()
  }
}

fn expect_to_save(tab: BrowserTab, file: [u8]) {
  is_the_same_file = save(tab) == file
  expect is_the_same_file and file.size > 100_000
}

test "the slider moves by keys, mouse and finger, and keeps its place in a larger window" {
  set_time_limit(8m)
  tab = open_steppe()
  tab.set_gpu_drawing(false)
  tab.focus("The day")
  wait(20s)
  expect times(tab) == "0:20 / 0:20" and tab.value("The day") == "20"

  for (key, time) in [("left", "0:19"), ("left", "0:18"), ("home", "0:00"), ("right", "0:01")] {
    tab.press(key)
    expect times(tab) == "{time} / 0:20" and tab.attribute("The day", "aria-valuetext") == time
  }

  tab.press("end")
  wait(1s)
  expect times(tab) == "0:20 / 0:20" and is_paused(tab) and tab.is_disabled("Back to now")

  width = tab.bounding_box("The day").width
  tab.point_at("The day", width - 8.0, 16.0)
  tab.pointer_down()
  tab.point_at("The day", width / 2.0, 16.0)
  tab.pointer_up()
  wait(250ms)
  expect times(tab) == "0:10 / 0:20"
  tab.finger_down("The day", width / 2.0, 16.0)
  tab.finger_move("The day", 4.0 + width / 4.0, 16.0)
  tab.finger_up()
  tab.resize(1000, 700)
  wait(1s)
  expect times(tab) == "0:05 / 0:20" and tab.value("The day") == "5"

  tab.click("8×")
  wait(2500ms)
  expect times(tab) == "0:25 / 0:25" and tab.value("The day") == "25"
}

test "the last knot is marked on the slider, and the next camp starts an empty one" {
  set_time_limit(8m)
  (tab, knot) = (open_steppe(), packed_camp().ticks / 60)
  tab.set_gpu_drawing(false)
  expect tab.count(css(".knot")) == 0
  skip_to_the_rain(tab)
  wait(5s)
  slide_to(tab, knot)
  expect tab.texts(role(:status)) == ["Tying the last knots"]
  expect tab.name_of(css(".knot")) == "The last knot, at {times(tab)[..4]}"
  (slider, mark) = (tab.bounding_box("The day"), tab.bounding_box(css(".knot")))
  thumb = slider.x + 8.0 + (slider.width - 16.0) * F64(knot) / F64(knot + 5)
  expect (mark.x + mark.width - thumb).abs() < 3.0

  slide_to(tab, knot + 1)
  tab.click("Next camp")
  tab.click("Move on")
  wait(750ms)
  expect times(tab) == "0:00 / 0:00" and tab.count(css(".knot")) == 0
  expect tab.is_disabled("Back to now")
}
