import shading { direction }
import ./day { Day }
import ./hand { Grip }

// A finger at a place on the sheet, in a box that shows all of it at 20 pixels to the metre.
fn finger(id: Int, at: Vec2) -> PointerEvent {
  (x, y) = (F64(at.x) * 20 + 480, F64(at.y) * 20 + 300)
  PointerEvent { id, x, y, width: 960.0, height: 600.0, touch: true, pressure: 0.5 }
}

// Time goes on between one event and the next.
fn grant(edit day: Day, wishes: [Wish]) {
  for wish in wishes { day.grant(wish, 1.6) }
  day.pass(0.1, 1)
}

// The carts are on their way somewhere, unless it's raining.
fn day_in(is_raining: Bool) -> Day {
  var day = Day(1.6)
  day.grant(if is_raining { :skip_to_rain } else { :gather_carts(:west) }, 1.6)
  day.pass(if is_raining { 60.0 } else { 0.1 }, 1)
  day
}

test "wherever a pinch begins and ends, it changes nothing in the camp" (
  is_raining: Bool,
  start: u8,
  way: [(i8, i8); 4],
) {
  set_time_limit(3m)
  var day = day_in(is_raining), pointers = Pointers()
  var untouched = copy day.camp
  places = way.map(((x, y)) => vec2(F32(x), F32(y)) / 9)
  first =
    [day.camp.cloud_at(), day.camp.yard.cart(:felts).walker.at, vec2(-2, -2), places[0]][start % 4]

  // No finger keeps quite still while the other is coming down.
  grant(edit day, pointers.press(finger(1, first)))
  grant(edit day, pointers.move(finger(1, first + vec2(0, 0.1))))
  grant(edit day, pointers.press(finger(2, places[1])))
  grant(edit day, pointers.move(finger(2, places[2])))
  grant(edit day, pointers.lift(finger(2, places[2])))
  grant(edit day, pointers.move(finger(1, places[3])))
  grant(edit day, pointers.lift(finger(1, places[3])))

  while untouched.ticks < day.camp.ticks { untouched.tick() }
  expect day.camp.storm == untouched.storm and day.camp.yard == untouched.yard
  expect day.camp.ribbon is none
}

test "one finger drags a cart by the place where it landed" {
  var day = Day(1.6), pointers = Pointers()
  grant(edit day, pointers.press(finger(1, day.camp.yard.cart(:felts).walker.at + vec2(1, -1))))
  grant(edit day, pointers.move(finger(1, vec2(-9, 4))))
  expect (day.camp.yard.cart(:felts).goal - vec2(-10, 5)).length() < 0.01
}

test "a finger's tap adds one drop, and a touch that's interrupted adds none" {
  var day = day_in(true), pointers = Pointers()
  grant(edit day, pointers.press(finger(1, vec2(-12, 0))))
  grant(edit day, pointers.cancel(finger(1, vec2(-12, 0))))
  grant(edit day, pointers.press(finger(2, vec2(12, 0))))
  grant(edit day, pointers.lift(finger(2, vec2(12, 0))))
  expect day.camp.storm.sprinkles.values() == [[vec2(12, 0)]]
}

// In a replay, the pointer lands in the past, and may lift once that has reached now.
type Scene = carts_on_the_move | at_work(second: u8) | at_the_last_knot | in_a_replay

fn day_at(scene: Scene) -> Day {
  var day = Day(1.6)
  match scene {
    :carts_on_the_move => grant(edit day, [:gather_carts(:north_west)])
    :at_work(second) => day.pass(F64(second), 1)
    :at_the_last_knot => day.pass(254.0, 1)
    :in_a_replay => {
      day.pass(3.0, 1)
      day.grant(:look_at(2), 1.6)
    }
  }

  day
}

// The pointer lands near a cart, the cloud or the yurt, and stays for some tenths of a second. Then
// it lifts, perhaps after a drag of two metres or more.
data Touch { target: u8, miss: (i8, i8), lasting: u8, drag: u8? }

// Returns what's in hand after a drag.
fn Touch.make(self, edit day: Day, touch: Bool) -> Grip? {
  var pointers = Pointers(), held: Grip? = none
  targets = day.camp.yard.carts.map(cart => cart.walker.at) + [day.camp.cloud_at(), vec2(0, -1)]
  var at = targets[min(@target % 8, 4)] + vec2(F32(@miss.0), F32(@miss.1)) / 40
  grant(edit day, pointers.press(PointerEvent { ..finger(1, at), touch }))
  day.pass(F64(@lasting % 80) / 10.0, 1)
  if @drag is some(way) {
    at += direction(F32(way)) * (2 + F32(way) / 20)
    grant(edit day, pointers.move(PointerEvent { ..finger(1, at), touch }))
    held = day.hand.grip
  }

  grant(edit day, pointers.lift(PointerEvent { ..finger(1, at), touch }))
  held
}

test "a finger and a mouse, put down and lifted at the same places and times, take the same thing" (
  scene: Scene,
  touch: Touch,
) {
  set_time_limit(5m)
  var by_mouse = day_at(scene)
  var by_finger = copy by_mouse
  expect touch.make(edit by_finger, true) == touch.make(edit by_mouse, false)
  expect by_finger.camp.yard.carts == by_mouse.camp.yard.carts
  expect by_finger.camp.ribbon == by_mouse.camp.ribbon
  expect by_finger.camp.storm.bearing == by_mouse.camp.storm.bearing
  expect by_finger.camp.work_begins == by_mouse.camp.work_begins

  // A finger that rests may yet begin a pinch, so its drops start later.
  expect first_drop(by_finger) == first_drop(by_mouse)
}

fn first_drop(day: Day) -> Vec2? { day.camp.storm.sprinkles.values().first().map(at => at[0]) }
