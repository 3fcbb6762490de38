import shading { Vec2, vec2 }
import ./day { Change }
import ./helpers/days { grant }
import ./pieces { Cargo }

test "the day is told in order, and each thing is said once" {
  var day = Day(1.6), told = List<Text>()
  for _ in 0..1500 {
    day.pass(0.25, 1)
    if told.last() != Report(day).doing { told.push(Report(day).doing) }
  }

  expect told == [
    "Taking a last look",
    "Unwinding the ropes",
    "Sliding off the roof felts",
    "Unwrapping the walls",
    "Drawing out the roof poles",
    "Lowering the crown",
    "Folding the lattice walls",
    "Loading the chests and rugs",
    "Tying the last knots",
    "Here comes the rain",
    "The rain has passed",
  ]
}

type Move =
  | wait(seconds: u8)
  | skip
  | touch
  | save
  | finish_and_save
  | move_on
  | look_back(second: u8)
  | back_to_now
  | change

test "there's something to lose from the first work on, unless the finished painting is saved" (
  moves: [Move; 10],
) {
  set_time_limit(5m)
  var day = Day(1.6), saved: Finished? = none, is_safe = false, last_drop = -10
  for move in moves {
    if move is :back_to_now | :finish_and_save { day.grant(:look_at(10_000), 1.6) }
    if move is :skip | :finish_and_save {
      day.grant(:skip_to_rain, 1.6)
      day.pass(if day.shown().is_packed() { 0.0 } else { 60.0 }, 1)
    }

    if move == :finish_and_save { day.pass(31.0, 1) }
    match move {
      :wait(seconds) => day.pass(F64(seconds) / 4, 1)
      :skip | :back_to_now => {}
      :touch => {
        grant(edit day, [:press(vec2(0.7, 0.5)), :lift(false)])
        if not day.is_looking_back() { (is_safe, last_drop) = (false, day.camp.ticks) }
      }
      :save | :finish_and_save => {
        if Report(day).kept_by_a_save() is some(painting) { saved = painting }
        is_finished = Report(day).doing == "The rain has passed" and last_drop < day.camp.ticks
        if is_finished and not day.is_looking_back() { is_safe = true }
      }
      :change => {
        change = Report(day).past_tick.map(tick => Change.from_tick(tick)) else Change.rain_again
        if day.is_looking_back() or day.camp.is_packed() {
          day.change(change)
          (is_safe, last_drop) = (false, -10)
        }
      }
      :move_on => (day, is_safe, last_drop) = (day.next(1.6), false, -10)
      :look_back(second) => day.grant(:look_at(Int(second) * 2), 1.6)
    }

    has_begun = day.camp.ticks >= 15 * 60
    expect Report(day).has_something_to_lose(saved) == (has_begun and not is_safe)
  }
}

test "saving one camp's painting doesn't make the next one's safe" {
  var day = Day(1.6), saved: Finished? = none
  for _ in 0..2 {
    day.grant(:skip_to_rain, 1.6)
    for _ in 0..2 { day.pass(60.0, 1) }
    expect Report(day).has_something_to_lose(saved)
    saved = Report(day).kept_by_a_save()
    day = day.next(1.6)
  }
}

fn drag_cart(edit day: Day, cargo: Cargo, to: Vec2) {
  camera = day.camera(1.6)
  uvs = [day.camp.yard.cart(cargo).walker.at, to].map(
    at => (at - vec2(0, 1) - camera.top_left) / camera.size
  )
  grant(edit day, [:press(uvs[0]), :point(uvs[1]), :lift(false)])
}

test "the carts are scattered unless all three were last placed together" {
  var day = Day(1.6)
  expect Report(day).carts == :east
  drag_cart(edit day, :felts, vec2(-16, -4))
  expect Report(day).carts is none
  drag_cart(edit day, :household, vec2(-16, 4))
  expect Report(day).carts is none and day.camp.yard.cart(:timber).goal.x > 0

  grant(edit day, [:press(vec2(0.5, 0.2)), :lift(true)])
  expect Report(day).carts == :north
  drag_cart(edit day, :timber, vec2(16, 0))
  expect Report(day).carts is none
  day.grant(:gather_carts(:east), 1.6)
  expect Report(day).carts == :east
}

test "a save doesn't keep the painting while looking back, or until the last drop has landed" {
  var day = Day(1.6)
  day.grant(:skip_to_rain, 1.6)
  for _ in 0..2 { day.pass(60.0, 1) }
  day.grant(:look_at(day.camp.ticks / 60 - 1), 1.6)
  expect Report(day).doing == "The rain has passed" and Report(day).kept_by_a_save() is none

  grant(edit day, [:look_at(10_000), :press(vec2(0.7, 0.5)), :lift(false)])
  expect Report(day).kept_by_a_save() is none
  day.pass(0.05, 1)
  expect not Report(day).has_something_to_lose(Report(day).kept_by_a_save())
}

test "a save from before a change doesn't make the new painting safe, even with as many drops" {
  var day = Day(1.6), saved: Finished? = none
  for _ in 0..2 {
    day.grant(:skip_to_rain, 1.6)
    day.pass(60.0, 1)
    grant(edit day, [:press(vec2(0.7, 0.5)), :lift(false)])
    day.pass(60.0, 1)
    expect Report(day).has_something_to_lose(saved)
    saved = Report(day).kept_by_a_save()
    expect not Report(day).has_something_to_lose(saved)
    day.change(:rain_again)
  }
}

test "for ten seconds after work begins, a hint tells of tapping a piece" {
  var day = Day(1.6), seconds = List<Int>()
  delay = each(0, 5)
  day.pass(F64(7 + delay), 1)
  day.grant(:gather_carts(:west), 1.6)
  for _ in 0..300 {
    day.pass(1.0, 1)
    if Report(day).hint?.words == "Tap a piece of the home to have it fetched sooner." {
      seconds.push(day.camp.ticks / 60)
    }
  }

  expect seconds == List.filled_by(10, k => 15 + delay + k)
}

test "what's asked for is told of the moment that's shown, and nothing in the past can be tapped" {
  var day = Day(1.6)
  day.pass(5.0, 1)
  grant(edit day, [:press(vec2(0.5, 0.58)), :lift(true)])
  day.pass(5.0, 1)
  expect Report(day).asked_for == "the door" and Report(day).is_over_a_piece

  for (second, asked_for) in [(4, none), (6, some("the door"))] {
    grant(edit day, [:look_at(second), :press(vec2(0.45, 0.42)), :lift(true)])

    expect Report(day).asked_for == asked_for and not Report(day).is_over_a_piece
  }
}
