// The keyboard, on the picture.
import test_tabs { css, wait }
import ./day { Day }
import ./helpers/days { grant, pointer_on_pixel }
import ./helpers/page { ask_and_answer, open_steppe, skip_to_the_rain, wait_unseen }
import ./helpers/sight { Sight, is_like, shows, vividness }
import ./pointers { Pointers }

// A place in the box, in fortieths of its width and height.
type Steps = Int where 0 <= it <= 40
data Spot { x: Steps, y: Steps }

fn press(edit day: Day, edit keys: Keys, key: Str, times: Int = 1) {
  for _ in 0..times { grant(edit day, keys.press(KeyEvent { key }) else []) }
}

fn steer(edit day: Day, edit keys: Keys, from: Spot, to: Spot) {
  press(
    edit day,
    edit keys,
    if to.x < from.x { "ArrowLeft" } else { "ArrowRight" },
    times: (to.x - from.x).abs(),
  )
  press(
    edit day,
    edit keys,
    if to.y < from.y { "ArrowUp" } else { "ArrowDown" },
    times: (to.y - from.y).abs(),
  )
}

test "whatever a mouse can tap or drag, the keys can too" (
  is_raining: Bool,
  is_tap: Bool,
  start: u8,
  anywhere: [Spot; 2],
) {
  set_time_limit(3m)
  var by_mouse = Day(1.6), pointers = Pointers(), keys = Keys()
  if is_raining {
    by_mouse.grant(:skip_to_rain, 1.6)
    by_mouse.pass(60.0, 1)
  } else {
    by_mouse.pass(10.0, 1)
  }

  var by_keys = copy by_mouse
  (cloud, cart, felt) = (Spot { x: 2, y: 6 }, Spot { x: 36, y: 26 }, Spot { x: 18, y: 17 })
  from = [cloud, cart, felt, anywhere[0]][start % 4]
  to = if is_tap { from } else { anywhere[1] }

  down = pointer_on_pixel(F64(from.x) * 24, F64(from.y) * 15)
  up = pointer_on_pixel(F64(to.x) * 24, F64(to.y) * 15)
  grant(edit by_mouse, pointers.press(down))
  if to != from { grant(edit by_mouse, pointers.move(up)) }
  grant(edit by_mouse, pointers.lift(up))

  steer(edit by_keys, edit keys, Spot { x: 20, y: 20 }, from)
  press(edit by_keys, edit keys, " ")
  steer(edit by_keys, edit keys, from, to)
  grant(edit by_keys, keys.release(KeyEvent { key: " " }))

  expect by_keys.camp.storm == by_mouse.camp.storm and by_keys.camp.ribbon == by_mouse.camp.ribbon
  expect by_keys.camp.work_begins == by_mouse.camp.work_begins
  expect by_keys.camp.yard.carts == by_mouse.camp.yard.carts and by_keys.hand.grip() is none
}

test "the keys lean in on the ring, drag the view, and lean back out" {
  var day = Day(1.6), keys = Keys()
  press(edit day, edit keys, "ArrowLeft", times: 30)
  press(edit day, edit keys, "+", times: 3)
  expect day.camera(1.6).top_left.x == -24 and day.camera(1.6).size.x < 25

  press(edit day, edit keys, "ArrowRight", times: 20)
  press(edit day, edit keys, "Enter")
  press(edit day, edit keys, "ArrowLeft", times: 10)
  expect (day.camera(1.6).top_left.x + 24 - day.camera(1.6).size.x / 4).abs() < 0.01

  press(edit day, edit keys, "-", times: 4)
  expect day.camera(1.6) == Day(1.6).camera(1.6)
}

test "a key that repeats presses once, and lets go without a tap when the focus leaves" {
  var keys = Keys()
  expect keys.press(KeyEvent { key: " " }) == some([Wish.press(vec2(0.5, 0.5))])
  expect keys.press(KeyEvent { key: " ", repeat: true }) is some([])
  expect keys.lose_focus() == [:lift(false)] and keys.release(KeyEvent { key: " " }).is_empty()
}

test "the Tab that brings the ring into sight points at what's under it" {
  var keys = Keys()
  expect keys.release(KeyEvent { key: "Tab" }) == [:point(vec2(0.5, 0.5))]
}

test "Tab and the browser's own zoom are left alone" {
  var keys = Keys()
  expect keys.press(each(KeyEvent { key: "Tab" }, KeyEvent { key: "+", ctrl: true })) is none
}

test "= leans in as + does, and stops at three and a half times the size" {
  var by_equals = Day(1.6), by_plus = Day(1.6), keys = Keys()
  for _ in 0..12 {
    press(edit by_equals, edit keys, "=")
    press(edit by_plus, edit keys, "+")
    expect by_equals.camera(1.6) == by_plus.camera(1.6)
  }

  expect (by_equals.camera(1.6).size * 3.5 - vec2(48, 30)).length() < 0.001
}

test "after leaning right in with =, the next camp shows the whole sheet" with test_tabs {
  set_time_limit(8m)
  tab = open_steppe()
  sight = Sight(tab)
  tab.click("Pause")
  while not tab.is_focused(css(".stage")) { tab.press("tab") }
  for _ in 0..12 { tab.press("=") }
  wait(250ms)

  // The door is 2.4 metres below the middle.
  expect shows(sight.colours_near(vec2(0, 2.4 * 3.5), 1), 0x2a8f94, slack: 12)
  tab.set_gpu_drawing(false)
  skip_to_the_rain(tab)
  ask_and_answer(tab, "Next camp", "Move on")
  wait_unseen(tab, 500ms)
  expect shows(sight.colours_near(vec2(0, 2.4), 0.4), 0x2a8f94)
  for corner in [vec2(-23.9, -14.9), vec2(23.9, 14.9)] {
    expect is_like(sight.colour_at(corner), 0xf7f1e3, slack: 4)
  }
}

test "the keyboard alone can call the carts, add a drop and lean in" with test_tabs {
  set_time_limit(8m)
  tab = open_steppe()
  sight = Sight(tab)
  for key in ["tab", "left", "left", "left", "left", "left", "left", "enter"] { tab.press(key) }
  wait(250ms)
  expect tab.value("Carts") == "west"

  // The carts wait under the ring, so the family is given time to walk on.
  skip_to_the_rain(tab)
  wait(3500ms)
  before = sight.colours_near(vec2(-7.2, 0), 0.5)
  tab.press_in(css(".stage"), "space")
  wait(2s)
  expect sight.colours_near(vec2(-7.2, 0), 0.5).sum(vividness) > before.sum(vividness) * 5 / 4

  for _ in 0..6 { tab.press("right") }
  for _ in 0..8 { tab.press("+") }
  wait(250ms)
  expect sight.colours_near(vec2(3, 0), 6).count(colour => is_like(colour, 0xf0ead9)) > 30
}
