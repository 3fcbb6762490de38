import shading { direction }
import ./parking { line_up, waiting_place }
import ./sheet { home_radius }

test "a cart goes where it's sent, and faces away from home" {
  sheet = Sheet(1.6)
  var cart = Cart(:felts, vec2(15, 2), sheet)
  cart.send_to(waiting_place(vec2(-12, -5), sheet))
  for _ in 0..900 { cart.wait() }
  expect cart.walker.distance_to(vec2(-12, -5)) < 0.2 and cart.facing == -1
}

test "wherever it's sent, a cart keeps clear of the yurt and ends up on the sheet" (
  x: i8,
  y: i8,
  shape: u8,
) {
  sheet = Sheet(F32(shape) / 100)
  var cart = Cart(:timber, vec2(10, 0), sheet)
  cart.send_to(waiting_place(vec2(F32(x), F32(y)) / 3, sheet))
  for _ in 0..1200 {
    cart.wait()
    expect cart.walker.at.length() > home_radius + 4
  }

  expect sheet.depth_of(cart.walker.at) > 3
}

test "a cart that's whirled round the home doesn't spiral in on it" {
  sheet = Sheet(1.6)
  var cart = Cart(:felts, vec2(8, 0), sheet)
  for tick in 0..6000 {
    cart.send_to(waiting_place(direction(F32(tick) * 0.2) * 8, sheet))
    cart.wait()
    expect cart.walker.at.length() > home_radius + 4
  }
}

test "a cart that's sent from corner to corner of a wide sheet stays in sight" {
  sheet = Sheet(2)
  var cart = Cart(:felts, waiting_place(vec2(-29, 12), sheet), sheet)
  cart.send_to(waiting_place(vec2(29, -11), sheet))
  for _ in 0..1200 {
    cart.wait()
    expect sheet.depth_of(cart.walker.at) > 0
  }
}

test "carts that gather at one place don't stand on each other" (x: i8, y: i8) {
  (sheet, gathering) = (Sheet(1.6), vec2(F32(x), F32(y)) / 4)
  places = line_up(gathering, sheet)
  expect (places[0] - places[1]).length() > 2.8 and (places[1] - places[2]).length() > 2.8
}

test "scattered carts all leave by the same side, and none drives over the home" {
  (sheet, places) = (Sheet(1.6), [vec2(-8, 0), vec2(1, -11), vec2(15, 3)])
  var carts = Cargo.all.map(cargo => Cart(cargo, places[Int(cargo)], sheet))
  way = way_out(carts)
  for edit cart in carts {
    for _ in 0..4000 {
      cart.leave(way, sheet)
      expect cart.walker.at.length() > home_radius + 1
    }

    expect cart.walker.at.x > 30 and cart.facing == 1
  }
}
