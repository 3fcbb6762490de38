import ./day { Day }

// A finger at a place on the sheet, in a box that shows all of it at 20 pixels to the metre.
fn finger(id: Int, at: Vec2) -> PointerEvent {
  (x, y) = (F64(at.x) * 20 + 480, F64(at.y) * 20 + 300)
  PointerEvent { id, x, y, width: 960.0, height: 600.0, touch: true, pressure: 0.5 }
}

// Time goes on between one event and the next.
fn grant(edit day: Day, wishes: [Wish]) {
  for wish in wishes { day.grant(wish, 1.6) }
  day.pass(0.1, 1)
}

// The carts are on their way somewhere, unless it's raining.
fn day_in(is_raining: Bool) -> Day {
  var day = Day(1.6)
  day.grant(if is_raining { :skip_to_rain } else { :gather_carts(:west) }, 1.6)
  day.pass(if is_raining { 60.0 } else { 0.1 }, 1)
  day
}

test "wherever a pinch begins and ends, it changes nothing in the camp" (
  is_raining: Bool,
  start: u8,
  way: [(i8, i8); 4],
) {
  set_time_limit(3m)
  var day = day_in(is_raining), pointers = Pointers()
  var untouched = copy day.camp
  places = way.map(((x, y)) => vec2(F32(x), F32(y)) / 9)
  first =
    [day.camp.cloud_at(), day.camp.yard.cart(:felts).walker.at, vec2(-2, -2), places[0]][start % 4]

  // No finger keeps quite still while the other is coming down.
  grant(edit day, pointers.press(finger(1, first)))
  grant(edit day, pointers.move(finger(1, first + vec2(0, 0.1))))
  grant(edit day, pointers.press(finger(2, places[1])))
  grant(edit day, pointers.move(finger(2, places[2])))
  grant(edit day, pointers.lift(finger(2, places[2])))
  grant(edit day, pointers.move(finger(1, places[3])))
  grant(edit day, pointers.lift(finger(1, places[3])))

  while untouched.ticks < day.camp.ticks { untouched.tick() }
  expect day.camp.storm == untouched.storm and day.camp.yard == untouched.yard
  expect day.camp.ribbon is none
}

test "one finger drags a cart by the place where it landed" {
  var day = Day(1.6), pointers = Pointers()
  grant(edit day, pointers.press(finger(1, day.camp.yard.cart(:felts).walker.at + vec2(1, -1))))
  grant(edit day, pointers.move(finger(1, vec2(-9, 4))))
  expect (day.camp.yard.cart(:felts).goal - vec2(-10, 5)).length() < 0.01
}

test "a finger's tap adds one drop, and a touch that's interrupted adds none" {
  var day = day_in(true), pointers = Pointers()
  grant(edit day, pointers.press(finger(1, vec2(-12, 0))))
  grant(edit day, pointers.cancel(finger(1, vec2(-12, 0))))
  grant(edit day, pointers.press(finger(2, vec2(12, 0))))
  grant(edit day, pointers.lift(finger(2, vec2(12, 0))))
  expect day.camp.storm.sprinkles.values() == [[vec2(12, 0)]]
}
