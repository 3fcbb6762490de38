// Whether the bar names work that somebody is doing.
import shading { Vec2, vec2 }
import ./day { Day, Wish }
import ./report { Report, as_time }

// This is the picture's shape in a window of 1200 by 800.
const aspect: F32 = 1200.0 / 700

fn day_with_a_tap(second: Int, at: Vec2, piece: Str) -> Day {
  var day = Day(aspect)
  day.pass(F64(second), 1)
  for wish in [Wish.press(day.camp.sheet.uv(at)), :lift(true)] { day.grant(wish, aspect) }
  expect Report(day).asked_for == piece
  day
}

// Lives the rest of the day, and returns each thing that the bar says.
fn all_that_is_said(edit day: Day) -> List<Text> {
  var said = List<Text>()
  while not day.camp.is_at_rest() {
    if said.last() != Report(day).doing { said.push(Report(day).doing) }
    day.pass(0.25, 1)
  }

  said
}

test "once the crown that was asked for is on its cart, the bar speaks of the poles" {
  var day = day_with_a_tap(150, vec2(0, -2.45), "the crown")
  day.pass(44.0, 1)
  expect Report(day).doing == "Drawing out the roof poles"
  expect not all_that_is_said(edit day).has("Lowering the crown")
}

test "after a rug that was asked for, the bar speaks of the poles, and then of the rugs again" {
  var day = day_with_a_tap(160, vec2(-1.6, 0.6), "a rug")
  day.pass(72.0, 1)
  expect Report(day).doing == "Drawing out the roof poles" and Report(day).loaded == 39
  expect all_that_is_said(edit day)[1..3] == ["Loading the chests and rugs", "Tying the last knots"]
}

test "left alone, the bar names each job once, and the day ends on time" {
  var day = Day(aspect)
  expect all_that_is_said(edit day)[1..9] == [
    "Unwinding the ropes",
    "Sliding off the roof felts",
    "Unwrapping the walls",
    "Drawing out the roof poles",
    "Lowering the crown",
    "Folding the lattice walls",
    "Loading the chests and rugs",
    "Tying the last knots",
  ]
  expect day.camp.last_knot().map(tick => as_time(tick / 60)) == "4:22"
  expect as_time(day.camp.ticks / 60) == "5:08"
}
