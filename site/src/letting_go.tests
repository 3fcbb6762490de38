// Lets go of the picture while the page is busy with something else.
import shading { Vec2, vec2 }
import test_tabs { BrowserTab, css, role, wait }
import ./looking {
  camp_after, finish_the_day, open_steppe, pixel_of, skip_to_the_rain, times, wait_until_painted,
}

with test_tabs

fn point_at(tab: BrowserTab, at: Vec2) {
  tab.point_at(css("canvas"), pixel_of(at).0, pixel_of(at).1)
}

fn press_and_let_go_without_a_gpu(tab: BrowserTab, at: Vec2) {
  point_at(tab, at)
  tab.pointer_down()
  wait(250ms)
  tab.lose_gpu(missing_for: 1s)
  wait(500ms)
  tab.pointer_up()
  wait_until_painted(tab)
}

test "no drops fall from a press that ended while the GPU was away" {
  set_time_limit(15m)
  tab = open_steppe()
  tab.set_gpu_drawing(false)
  skip_to_the_rain(tab)
  finish_the_day(tab)
  tab.click("1×")
  press_and_let_go_without_a_gpu(tab, vec2(-19, 9))
  point_at(tab, vec2(9, 0))
  wait(40s)

  // The press's own drops take 16 seconds to dry, and any later one would keep the clock going.
  expect times(tab) == "5:17 / 5:17"
}

test "a cart that was let go while the GPU was away doesn't follow the pointer" {
  set_time_limit(5m)
  tab = open_steppe()
  tab.set_gpu_drawing(false)
  wait(500ms)
  press_and_let_go_without_a_gpu(tab, camp_after(0).yard.cart(:felts).walker.at - vec2(0, 1))
  point_at(tab, vec2(-12, 0))
  while times(tab) < "0:30" { wait(1s) }
  expect tab.value("Carts") == "east" and tab.texts(role(:status)) == ["Unwinding the ropes"]
}
