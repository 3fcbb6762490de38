// The slider itself, and its mark for the last knot.
import test_tabs { css, role, wait }
import ./helpers/days { packed_camp }
import ./helpers/page { is_paused, open_steppe, skip_to_the_rain, slide_to, times }

with test_tabs

test "the slider moves by keys, mouse and finger, and keeps its place in a larger window" {
  set_time_limit(8m)
  tab = open_steppe()
  tab.set_gpu_drawing(false)
  tab.focus("The day")
  wait(20s)
  expect times(tab) == "0:20 / 0:20" and tab.value("The day") == "20"

  for (key, time) in [("left", "0:19"), ("left", "0:18"), ("home", "0:00"), ("right", "0:01")] {
    tab.press(key)
    expect times(tab) == "{time} / 0:20" and tab.attribute("The day", "aria-valuetext") == time
  }

  tab.press("end")
  wait(1s)
  expect times(tab) == "0:20 / 0:20" and is_paused(tab) and tab.is_disabled("Back to now")

  width = tab.bounding_box("The day").width
  tab.point_at("The day", width - 8.0, 16.0)
  tab.pointer_down()
  tab.point_at("The day", width / 2.0, 16.0)
  tab.pointer_up()
  wait(250ms)
  expect times(tab) == "0:10 / 0:20"
  tab.finger_down("The day", width / 2.0, 16.0)
  tab.finger_move("The day", 4.0 + width / 4.0, 16.0)
  tab.finger_up()
  tab.resize(1000, 700)
  wait(1s)
  expect times(tab) == "0:05 / 0:20" and tab.value("The day") == "5"

  tab.click("8×")
  wait(2500ms)
  expect times(tab) == "0:25 / 0:25" and tab.value("The day") == "25"
}

test "the last knot is marked on the slider, and the next camp starts an empty one" {
  set_time_limit(8m)
  (tab, knot) = (open_steppe(), packed_camp().ticks / 60)
  tab.set_gpu_drawing(false)
  expect tab.count(css(".knot")) == 0
  skip_to_the_rain(tab)
  wait(5s)
  slide_to(tab, knot)
  expect tab.texts(role(:status)) == ["Tying the last knots"]
  expect tab.name_of(css(".knot")) == "The last knot, at {times(tab)[..4]}"
  (slider, mark) = (tab.bounding_box("The day"), tab.bounding_box(css(".knot")))
  thumb = slider.x + 8.0 + (slider.width - 16.0) * F64(knot) / F64(knot + 5)
  expect (mark.x + mark.width - thumb).abs() < 3.0

  slide_to(tab, knot + 1)
  tab.click("Next camp")
  tab.click("Move on")
  wait(750ms)
  expect times(tab) == "0:00 / 0:00" and tab.count(css(".knot")) == 0
  expect tab.is_disabled("Back to now")
}
