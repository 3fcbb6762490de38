import shading { Vec2, vec2 }
import ./helpers/days { grant }
import ./pieces { Cargo }

fn drag_cart(edit day: Day, cargo: Cargo, to: Vec2) {
  camera = day.camera(1.6)
  uvs = [day.camp.yard.cart(cargo).walker.at, to].map(
    at => (at - vec2(0, 1) - camera.top_left) / camera.size
  )
  grant(edit day, [:press(uvs[0]), :point(uvs[1]), :lift(false)])
}

test "the carts are scattered unless all three were last placed together" {
  var day = Day(1.6)
  expect Report(day).carts == :east
  drag_cart(edit day, :felts, vec2(-16, -4))
  expect Report(day).carts is none
  drag_cart(edit day, :household, vec2(-16, 4))
  expect Report(day).carts is none and day.camp.yard.cart(:timber).goal.x > 0

  grant(edit day, [:press(vec2(0.5, 0.2)), :lift(true)])
  expect Report(day).carts == :north
  drag_cart(edit day, :timber, vec2(16, 0))
  expect Report(day).carts is none
  day.grant(:gather_carts(:east), 1.6)
  expect Report(day).carts == :east
}
