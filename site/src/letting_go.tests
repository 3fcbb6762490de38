// Lets go of the picture while the page is busy with something else.
import shading { Vec2, vec2 }
import test_tabs { BrowserTab, css, role, wait }
import ./helpers/days { camp_at }
import ./helpers/page { finish_the_day, open_steppe, skip_to_the_rain, times, wait_until_painted }
import ./helpers/sight { Sight }

with test_tabs

fn press_and_let_go_without_a_gpu(tab: BrowserTab, at: Vec2) {
  Sight(tab).point_at(at)
  tab.pointer_down()
  wait(250ms)
  tab.lose_gpu(missing_for: 1s)
  wait(500ms)
  tab.pointer_up()
  wait_until_painted(tab)
}

test "no drops fall from a press that ended while the GPU was away" {
  set_time_limit(15m)
  tab = open_steppe()
  tab.set_gpu_drawing(false)
  skip_to_the_rain(tab)
  finish_the_day(tab)
  tab.click("1×")
  press_and_let_go_without_a_gpu(tab, vec2(-19, 9))
  Sight(tab).point_at(vec2(9, 0))
  wait(40s)

  // The press's own drops take 16 seconds to dry, and any later one would keep the clock going.
  expect times(tab) == "5:18 / 5:18"
}

test "a cart that was let go while the GPU was away doesn't follow the pointer" {
  set_time_limit(5m)
  tab = open_steppe()
  tab.set_gpu_drawing(false)
  wait(500ms)
  press_and_let_go_without_a_gpu(tab, camp_at(0.5).yard.cart(:felts).walker.at - vec2(0, 1))
  Sight(tab).point_at(vec2(-12, 0))
  while times(tab) < "0:30" { wait(1s) }
  expect tab.value("Carts") == "east" and tab.texts(role(:status)) == ["Unwinding the ropes"]
}

type Means = mouse | finger | keys

// `ring` is where the keyboard's ring is, in steps from the middle.
data Viewer { tab: BrowserTab, means: Means, ring: (Int, Int) = (0, 0) }

fn place_of(steps: (Int, Int)) -> Vec2 { vec2(F32(steps.0) * 1.2, F32(steps.1) * 0.75) }

fn Viewer.steer_to(edit self, steps: (Int, Int)) {
  (across, down) = (steps.0 - @ring.0, steps.1 - @ring.1)
  for _ in 0..across.abs() {
    @tab.press(if across < 0 { "left" } else { "right" })
  }

  for _ in 0..down.abs() {
    @tab.press(if down < 0 { "up" } else { "down" })
  }

  @ring = steps
}

// Presses and drags, without letting go.
fn Viewer.drag(edit self, from: (Int, Int), to: (Int, Int)) {
  sight = Sight(@tab)
  match @means {
    :mouse => {
      sight.point_at(place_of(from))
      @tab.pointer_down()
      sight.point_at(place_of(to))
    }
    :finger => {
      sight.finger_down(place_of(from))
      (x, y) = sight.pixel_of(place_of(to))
      @tab.finger_move(css("canvas"), x, y)
    }
    :keys => {
      @tab.focus(css(".stage"))
      @steer_to(from)
      @tab.key_down("space")
      @steer_to(to)
    }
  }

  wait(250ms)
}

fn Viewer.let_go(self) {
  match @means {
    :mouse => @tab.pointer_up()
    :finger => @tab.finger_up()
    :keys => @tab.key_up("space")
  }
}

type When = as_the_gpu_goes | without_a_gpu | once_it_is_back | looking_back

fn Viewer.let_go_at(self, moment: When) {
  match moment {
    :as_the_gpu_goes => {
      @let_go()
      @tab.lose_gpu(missing_for: 1s)
    }
    :without_a_gpu | :once_it_is_back => {
      @tab.lose_gpu(missing_for: 1s)
      wait(if moment == :without_a_gpu { 500ms } else { 3s })
      @let_go()
    }
    :looking_back => {
      @tab.press_in("The day", "home")
      wait(250ms)
      @let_go()
      @tab.press_in("The day", "end")
    }
  }

  wait(250ms)
  wait_until_painted(@tab)
}

fn sides(tab: BrowserTab) -> (Text, Text) { (tab.value("Carts"), tab.value("Storm")) }

test "by mouse, finger or keys, and whenever it's let go, a cart or the cloud stays behind" {
  set_time_limit(10m)
  var viewer = Viewer { tab: open_steppe(), means: each(Means.mouse, :finger, :keys) }
  tab = viewer.tab
  tab.set_gpu_drawing(false)
  wait(1s)
  tab.click("Pause")
  tab.type("Storm", "south_west")
  for (from, to) in [((15, 6), (13, 6)), ((-10, 16), (-3, 16))] {
    for moment in When.all {
      viewer.drag(from, to)
      expect sides(tab) != ("east", "south_west")
      viewer.let_go_at(moment)
      tab.type("Carts", "east")
      tab.type("Storm", "south_west")
      Sight(tab).point_at(vec2(0, 9))
      wait(250ms)
      expect (moment, sides(tab)) == (moment, ("east", "south_west"))
    }
  }
}
