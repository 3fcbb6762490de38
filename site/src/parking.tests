import test_tabs { wait }
import ./camp { Camp }
import ./carts { Cart }
import ./day { Day }
import ./draw/caravan { add_cart }
import ./draw/sketch { Sketch, corners_of }
import ./helpers/days { phone }
import ./helpers/page { open_phone, wait_unseen }
import ./helpers/sight { Sight }
import ./pieces { Cargo }
import ./sheet { home_radius }

// These tests go by what's drawn.
fn corners_of_cart(cart: Cart, camp: Camp) -> (Vec2, Vec2) {
  var sketch = Sketch()
  add_cart(edit sketch, cart, camp.yard.packing, camp.seconds())
  corners_of(sketch)
}

fn expect_all_in_plain_sight(camp: Camp) {
  boxes = camp.yard.carts.map(cart => corners_of_cart(cart, camp))
  for k, (low, high) in boxes {
    expect camp.sheet.depth_of(low) > 0.5 and camp.sheet.depth_of(high) > 0.5
    expect Vec2.zero().max(low).min(high).length() > home_radius + 1
    for (other_low, other_high) in boxes[..k] {
      gap = (low - other_high).max(other_low - high)
      expect max(gap.x, gap.y) > 0
    }
  }
}

fn let_the_carts_stop(edit camp: Camp) {
  for _ in 0..20 * 60 { camp.tick() }
  expect camp.yard.carts.all(cart => cart.walker.speed == 0)
}

test "of three carts that are sent to one place, the first stops there and the others nearby" {
  tall = Sheet(phone)
  (sheet, place) =
    each((Sheet(1.6), vec2(-14, 0)), (tall, vec2(-9.6, -21.7)), (tall, vec2(9.6, 21.7)))

  var camp = Camp(sheet, vec2(19, 6), 0, 1)
  for cargo in Cargo.all { camp.apply(:send_cart(cargo, place)) }
  let_the_carts_stop(edit camp)
  expect_all_in_plain_sight(camp)
  expect camp.yard.cart(:felts).walker.distance_to(place) < 0.2
  expect camp.yard.carts.all(cart => cart.walker.distance_to(place) < 6.5)
}

data Spot { x: i8, y: i8 }

fn Spot.place(self) -> Vec2 { vec2(F32(@x), F32(@y)) / 4 }

type Call = send(Cargo, Spot) | send_beside(Cargo, Cargo, Spot) | gather(Spot) | wait(ticks: u8)

test "however the carts are sent, they come to rest in plain sight, and none is pushed aside" (
  shape: u8,
  start: Spot,
  calls: [Call; 6],
) {
  set_time_limit(3m)
  var camp = Camp(Sheet(F32(shape) / 100), start.place(), 0, 1)
  expect_all_in_plain_sight(camp)
  for call in calls {
    match call {
      :send(cargo, spot) => send_one(edit camp, cargo, spot.place())
      :send_beside(cargo, other, spot) =>
        send_one(edit camp, cargo, camp.yard.cart(other).goal + spot.place() / 5)
      :gather(spot) => camp.apply(:gather_carts(spot.place()))
      :wait(ticks) => for _ in 0..ticks { camp.tick() }
    }
  }

  let_the_carts_stop(edit camp)
  expect_all_in_plain_sight(camp)

  // A load takes up more room than an empty cart does.
  while camp.progress() < 1 { camp.tick() }
  expect_all_in_plain_sight(camp)
}

fn send_one(edit camp: Camp, cargo: Cargo, to: Vec2) {
  others = camp.yard.carts.filter(cart => cart.cargo != cargo)
  if_alone = waiting_place(to, camp.sheet)
  camp.apply(:send_cart(cargo, to))
  expect camp.yard.carts.filter(cart => cart.cargo != cargo) == others

  // It's about as near as any free place that can be found on a grid.
  best = List
      .filled_by(41 * 41, k => if_alone + vec2(F32(k % 41 - 20), F32(k / 41 - 20)) / 2)
      .filter(at => others.all(cart => are_apart(cart.goal, at)))
      .filter(at => (waiting_place(at, camp.sheet) - at).length() < 0.001)
      .map(at => (at - if_alone).length())
      .min()
    else panic("there's no room within 10 metres")
  expect (camp.yard.cart(cargo).goal - if_alone).length() < best * 1.1 + 0.1
}

test "carts that are called together wait in a line, in order and in plain sight" {
  (sheet, distance) = (Sheet(each(0.5, 1.0, 2.0)), F32(each(8, 13, 40)))
  for side in 0..72 {
    way = direction(F32(side) * tau / 72)
    camp = Camp(sheet, way * distance, 0, 1)
    expect_all_in_plain_sight(camp)
    [first, middle, last] = camp.yard.carts.map(cart => cart.goal) else panic("there are three")
    expect middle.normalize_or_zero().dot(way) > 0.999 and way.cross(first) < 0 < way.cross(last)

    // A line that bends round the far corner of a tall sheet is drawn out along its side.
    longest = if middle.y.abs() > 15 { 12 } else { 8 }
    expect max((first - middle).length(), (last - middle).length()) < F32(longest)
  }
}

test "three carts that are dragged to the cloud's corner of a phone can all be seen there"
    with test_tabs {
  set_time_limit(8m)
  (tab, corner) = (open_phone(), vec2(-9.6, -21.7))
  var camp = Day(phone).camp
  sight = Sight(tab)
  tab.click("Pause")
  for cart in copy camp.yard.carts {
    sight.drag(cart.walker.at - vec2(0, 1), corner - vec2(0, 1), held: 0s)
    camp.apply(:send_cart(cart.cargo, corner))
  }

  tab.click("1×")
  wait_unseen(tab, 13s)
  for k, (banner, coat) in [(0x6f9fd0, 0xc98f52), (0xfdf6e4, 0xead6b0), (0xe9a7a0, 0xa06a42)] {
    at = camp.yard.carts[k].goal
    expect sight.count(at + vec2(0, -1.7), vec2(2.2, 1.2), banner) > 60
    expect sight.count(at + vec2(-2.6, -1.2), vec2(1.2, 0.3), coat) > 10
  }
}
