import shading { Vec2, vec2 }
import ./camp { Camp }
import ./carts { Cart }
import ./draw/caravan { add_cart }
import ./draw/sketch { Sketch, corners_of }
import ./pieces { Cargo }
import ./sheet { Sheet }

// These tests go by what's drawn.
fn corners_of_cart(cart: Cart, camp: Camp) -> (Vec2, Vec2) {
  var sketch = Sketch()
  add_cart(edit sketch, cart, camp.yard.packing, camp.seconds())
  corners_of(sketch)
}

fn expect_all_in_plain_sight(camp: Camp) {
  boxes = camp.yard.carts.map(cart => corners_of_cart(cart, camp))
  for k, (low, high) in boxes {
    expect camp.sheet.depth_of(low) > 0.5 and camp.sheet.depth_of(high) > 0.5
    for (other_low, other_high) in boxes[..k] {
      gap = (low - other_high).max(other_low - high)
      expect max(gap.x, gap.y) > 0
    }
  }
}

fn let_the_carts_stop(edit camp: Camp) {
  for _ in 0..20 * 60 { camp.tick() }
  expect camp.yard.carts.all(cart => cart.walker.speed == 0)
}

test "of three carts that are sent to one place, the first stops there and the others nearby" {
  phone = Sheet(390.0 / 660)
  (sheet, place) =
    each((Sheet(1.6), vec2(-14, 0)), (phone, vec2(-9.6, -21.7)), (phone, vec2(9.6, 21.7)))

  var camp = Camp(sheet, vec2(19, 6), 0, 1)
  for cargo in Cargo.all { camp.send_cart(cargo, place) }
  let_the_carts_stop(edit camp)
  expect_all_in_plain_sight(camp)
  expect camp.yard.cart(:felts).walker.distance_to(place) < 0.2
  expect camp.yard.carts.all(cart => cart.walker.distance_to(place) < 6.5)
}
