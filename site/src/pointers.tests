// Fingers, pinches and the wheel.
import shading { direction }
import test_tabs { becomes_true, css, wait }
import ./day { Day }
import ./hand { Grip }
import ./helpers/days { grant, pointer_at }
import ./helpers/page { open_steppe, skip_to_the_rain, times }
import ./helpers/sight { Sight, shows, vividness }

// Time goes on between one event and the next.
fn grant_slowly(edit day: Day, wishes: [Wish]) {
  grant(edit day, wishes)
  day.pass(0.1, 1)
}

// The carts are on their way somewhere, unless it's raining.
fn day_in(is_raining: Bool) -> Day {
  var day = Day(1.6)
  day.grant(if is_raining { :skip_to_rain } else { :gather_carts(:west) }, 1.6)
  day.pass(if is_raining { 60.0 } else { 0.1 }, 1)
  day
}

test "wherever a pinch begins and ends, it changes nothing in the camp" (
  is_raining: Bool,
  start: u8,
  way: [(i8, i8); 4],
) {
  set_time_limit(3m)
  var day = day_in(is_raining), pointers = Pointers()
  var untouched = copy day.camp
  places = way.map(((x, y)) => vec2(F32(x), F32(y)) / 9)
  first =
    [day.camp.cloud_at(), day.camp.yard.cart(:felts).walker.at, vec2(-2, -2), places[0]][start % 4]

  // No finger keeps quite still while the other is coming down.
  grant_slowly(edit day, pointers.press(pointer_at(first, finger: 1)))
  grant_slowly(edit day, pointers.move(pointer_at(first + vec2(0, 0.1), finger: 1)))
  grant_slowly(edit day, pointers.press(pointer_at(places[1], finger: 2)))
  grant_slowly(edit day, pointers.move(pointer_at(places[2], finger: 2)))
  grant_slowly(edit day, pointers.lift(pointer_at(places[2], finger: 2)))
  grant_slowly(edit day, pointers.move(pointer_at(places[3], finger: 1)))
  grant_slowly(edit day, pointers.lift(pointer_at(places[3], finger: 1)))

  while untouched.ticks < day.camp.ticks { untouched.tick() }
  expect day.camp.storm == untouched.storm and day.camp.yard == untouched.yard
  expect day.camp.ribbon is none
}

test "one finger drags a cart by the place where it landed" {
  var day = Day(1.6), pointers = Pointers()
  on_the_cart = day.camp.yard.cart(:felts).walker.at + vec2(1, -1)
  grant_slowly(edit day, pointers.press(pointer_at(on_the_cart, finger: 1)))
  grant_slowly(edit day, pointers.move(pointer_at(vec2(-9, 4), finger: 1)))
  expect (day.camp.yard.cart(:felts).goal - vec2(-10, 5)).length() < 0.01
}

test "a finger that rests leaves a cart in the keys' hands, until it takes hold itself" {
  var day = Day(1.6)
  (sheet, on_the_cart) = (day.camp.sheet, day.camp.yard.cart(:felts).walker.at + vec2(1, -1))
  grant(edit day, [:press(sheet.uv(on_the_cart)), :rest(sheet.uv(day.camp.cloud_at()))])
  grant(edit day, [:point(sheet.uv(vec2(-9, 4))), :take_hold, :point(sheet.uv(vec2(0, -9)))])
  expect (day.camp.yard.cart(:felts).goal - vec2(-10, 5)).length() < 0.01
  expect (day.camp.cloud_at() - vec2(0, -12.2)).length() < 0.01
}

test "a finger's tap adds one drop, and a touch that's interrupted adds none" {
  var day = day_in(true), pointers = Pointers()
  grant_slowly(edit day, pointers.press(pointer_at(vec2(-12, 0), finger: 1)))
  grant_slowly(edit day, pointers.cancel(pointer_at(vec2(-12, 0), finger: 1)))
  grant_slowly(edit day, pointers.press(pointer_at(vec2(12, 0), finger: 2)))
  grant_slowly(edit day, pointers.lift(pointer_at(vec2(12, 0), finger: 2)))
  expect day.camp.storm.sprinkles.values() == [[vec2(12, 0)]]
}

// In a replay, the pointer lands in the past, and may lift once that has reached now.
type Scene = carts_on_the_move | at_work(second: u8) | at_the_last_knot | in_a_replay

fn day_at(scene: Scene) -> Day {
  var day = Day(1.6)
  match scene {
    :carts_on_the_move => grant_slowly(edit day, [:gather_carts(:north_west)])
    :at_work(second) => day.pass(F64(second), 1)
    :at_the_last_knot => day.pass(254.0, 1)
    :in_a_replay => {
      day.pass(3.0, 1)
      day.grant(:look_at(2), 1.6)
    }
  }

  day
}

// The pointer lands near a cart, the cloud or the yurt, and stays for some tenths of a second. Then
// it lifts, perhaps after a drag of two metres or more.
data Touch { target: u8, miss: (i8, i8), lasting: u8, drag: u8? }

// Returns what's in hand after a drag.
fn Touch.make(self, edit day: Day, finger: Int?) -> Grip? {
  var pointers = Pointers(), held: Grip? = none
  targets = day.camp.yard.carts.map(cart => cart.walker.at) + [day.camp.cloud_at(), vec2(0, -1)]
  var at = targets[min(@target % 8, 4)] + vec2(F32(@miss.0), F32(@miss.1)) / 40
  grant_slowly(edit day, pointers.press(pointer_at(at, finger: finger)))
  day.pass(F64(@lasting % 80) / 10.0, 1)
  if @drag is some(way) {
    at += direction(F32(way)) * (2 + F32(way) / 20)
    grant_slowly(edit day, pointers.move(pointer_at(at, finger: finger)))
    held = day.hand.grip()
  }

  grant_slowly(edit day, pointers.lift(pointer_at(at, finger: finger)))
  held
}

test "a finger and a mouse, put down and lifted at the same places and times, take the same thing" (
  scene: Scene,
  touch: Touch,
) {
  set_time_limit(5m)
  var by_mouse = day_at(scene)
  var by_finger = copy by_mouse
  expect touch.make(edit by_finger, 1) == touch.make(edit by_mouse, none)
  expect by_finger.camp.yard.carts == by_mouse.camp.yard.carts
  expect by_finger.camp.ribbon == by_mouse.camp.ribbon
  expect by_finger.camp.storm.bearing == by_mouse.camp.storm.bearing
  expect by_finger.camp.work_begins == by_mouse.camp.work_begins

  // A finger that rests may yet begin a pinch, so its drops start later.
  expect first_drop(by_finger) == first_drop(by_mouse)
}

fn first_drop(day: Day) -> Vec2? { day.camp.storm.sprinkles.values().first().map(at => at[0]) }

test "a finger on a felt that's picked up before it lifts calls no cart, and asks for nothing"
    with test_tabs {
  set_time_limit(5m)
  tab = open_steppe()
  tab.set_gpu_drawing(false)
  wait(400ms)
  tab.click("8×")
  wait(9250ms)
  tab.click("1×")
  expect times(tab) == "1:15 / 1:15"
  tab.finger_down(css("canvas"), 269.0, 137.0)
  wait(250ms)
  expect tab.attribute(css(".stage"), "class") == "stage piece"
  expect becomes_true(3s, () => tab.attribute(css(".stage"), "class") == "stage")
  tab.finger_up()
  wait(250ms)
  expect tab.value("Carts") == "east" and tab.texts(css(".asked")).join("") == ""
}

test "a cart that walks out from under a finger follows it all the same" with test_tabs {
  set_time_limit(5m)
  tab = open_steppe()
  tab.set_gpu_drawing(false)
  tab.type("Carts", "north_east")
  wait(1s)
  tab.finger_down(css("canvas"), 457.0, 214.0)
  wait(500ms)
  tab.finger_move(css("canvas"), 150.0, 290.0)
  tab.finger_up()
  wait(250ms)
  expect tab.value("Carts") == "" and tab.count(css("option", text: "scattered")) == 1
}

test "a pinch leans in on the yurt" with test_tabs {
  set_time_limit(5m)
  tab = open_steppe()
  sight = Sight(tab)
  tab.finger_down(css("canvas"), 258.0, 180.0)
  tab.finger_down(css("canvas"), 318.0, 180.0, finger: 2)
  tab.finger_move(css("canvas"), 198.0, 180.0)
  tab.finger_move(css("canvas"), 378.0, 180.0, finger: 2)
  wait(250ms)

  // The door is now three times as far from the middle.
  expect shows(sight.colours_near(vec2(0, 7.2), 1), 0x2a8f94, slack: 12)
}

test "a pinch leaves no blot on the painting" with test_tabs {
  set_time_limit(8m)
  tab = open_steppe()
  sight = Sight(tab)
  skip_to_the_rain(tab)
  before = sight.colours_near(vec2(6, 0), 0.5)
  tab.finger_down(css("canvas"), 360.0, 180.0)
  tab.finger_down(css("canvas"), 460.0, 180.0, finger: 2)
  tab.finger_move(css("canvas"), 420.0, 180.0, finger: 2)
  tab.finger_up()
  tab.finger_up(finger: 2)
  wait(1s)
  expect sight.colours_near(vec2(6, 0), 0.5) == before

  tab.finger_down(css("canvas"), 360.0, 180.0)
  tab.finger_up()
  wait(1s)
  expect sight.colours_near(vec2(6, 0), 0.5).sum(vividness) > before.sum(vividness) * 5 / 4
}

test "the wheel leans in, and back out" with test_tabs {
  set_time_limit(20m)
  tab = open_steppe()
  sight = Sight(tab)
  for _ in 0..20 { tab.scroll_by(css("canvas"), 0.0, -100.0) }
  wait(250ms)
  expect shows(sight.colours_near(vec2(0, 8.4), 1), 0x2a8f94, slack: 12)
  for _ in 0..20 { tab.scroll_by(css("canvas"), 0.0, 100.0) }
  wait(250ms)
  expect shows(sight.colours_near(vec2(0, 2.4), 0.4), 0x2a8f94)
}
