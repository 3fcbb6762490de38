// Placing the carts and the storm, by a drag, a tap or the bar.
import shading { Vec2, direction, vec2 }
import test_tabs { css, wait }
import ./camp { Camp, tick_with }
import ./compass { Compass }
import ./day { Day }
import ./hand { Hand }
import ./helpers/days { bare_camp, camp_at, goals, grant, phone }
import ./helpers/page { open_phone, open_steppe, skip_to_the_rain, wait_unseen }
import ./helpers/sight { Sight, shows }
import ./lens { Slide }
import ./parking { away_from_home, line_up }
import ./pieces { Cargo }
import ./report { Report }
import ./sheet { Sheet }

test "dragging a cart sends that cart alone, until it's let go" {
  var camp = bare_camp(), hand = Hand()
  hand.press(vec2(17, -1), edit camp)
  hand.move_to(vec2(-9, 4), edit camp)
  hand.lift(false, edit camp)
  hand.move_to(vec2(0, -9), edit camp)
  expect (goals(camp)[1] - vec2(-10, 5)).length() < 0.01
  expect goals(camp)[0] == goals(bare_camp())[0] and goals(camp)[2] == goals(bare_camp())[2]
}

test "a press on a cart takes it, and not one that's parked behind it" {
  var camp = bare_camp(), hand = Hand()
  camp.apply(:send_cart(:felts, vec2(16, -0.6)))
  for _ in 0..300 { camp.tick() }
  hand.press(vec2(16, -0.5), edit camp)
  expect hand.grip() == :cart(:timber)
}

test "however closely the carts are parked, each can be taken by its middle" (
  offsets: [(i8, i8); 3],
) {
  var camp = bare_camp(), hand = Hand()
  for k, (x, y) in offsets {
    camp.apply(:send_cart(Cargo.all[k], vec2(14, 0) + vec2(F32(x), F32(y)) / 40))
  }

  for _ in 0..300 { camp.tick() }
  for cart in copy camp.yard.carts {
    hand.press(cart.walker.at + vec2(1.3, -0.9), edit camp)
    expect hand.grip() is some(:cart(cargo)) and camp.yard.cart(cargo).walker.at == cart.walker.at
  }
}

test "a cart can be taken by any corner of its banner" {
  var camp = bare_camp(), hand = Hand()
  cargo = Cargo.all[each(0..3)]
  hand.press(
    camp.yard.cart(cargo).walker.at + vec2(each(-1.25, 1.25), each(-1.0, -2.45)),
    edit camp,
  )
  expect hand.grip() == :cart(cargo)
}

test "a tap on the grass calls all three carts, and a drag across it calls none" {
  is_tap = each(true, false)
  var camp = bare_camp(), hand = Hand()
  hand.press(vec2(-12, -6), edit camp)
  hand.lift(is_tap, edit camp)
  expect goals(camp).all(goal => ((goal - vec2(-12, -6)).length() < 4) == is_tap)
}

test "the cloud follows the hand round the edge" {
  var camp = bare_camp(), hand = Hand()
  hand.press(camp.cloud_at(), edit camp)
  hand.move_to(vec2(0, -5), edit camp)
  expect (camp.cloud_at() - vec2(0, -12.2)).length() < 0.01
}

test "wherever the cloud waits, a cart that's in front of it is taken first" (side: u8) {
  var camp = bare_camp(), hand = Hand()
  camp.apply(:turn_storm(F32(side)))
  camp.apply(:gather_carts(camp.cloud_at()))
  for _ in 0..14 * 60 { camp.tick() }
  for cart in copy camp.yard.carts {
    for ahead in [0.0, 2.6] {
      hand.press(cart.walker.at + vec2(cart.facing * F32(ahead), -1.2), edit camp)
      expect hand.grip() == :cart(cart.cargo)
    }
  }
}

test "a cart that's still held at the last knot can't turn the family back" {
  var camp = bare_camp(), hand = Hand()
  camp.apply(:send_cart(:felts, vec2(-16, 0)))
  hand.press(vec2(17, -1), edit camp)
  while camp.beat() < 400 { camp.tick() }
  hand.move_to(vec2(-16, 0), edit camp)
  while camp.beat() < 2000 { camp.tick() }
  expect camp.yard.carts.map(cart => cart.walker.at.x > 24) == [true, true, true]
}

test "after leaning in, a tap calls the carts to the grass that's under it" {
  var day = Day(1.6)

  // This leaves the sheet's north-west quarter in view.
  day.grant(:slide(Slide { at: Vec2.zero(), by: Vec2.zero(), scale: 2 }), 1.6)
  grant(edit day, [:press(vec2(0.5, 0.5)), :lift(true)])
  expect (day.camp.yard.cart(:timber).goal - vec2(-12, -7.5)).length() < 0.01
}

test "after leaning in, dragging the cloud moves it alone, and dragging the grass moves the view" {
  var day = Day(1.6)
  day.grant(:slide(Slide { at: Vec2.zero(), by: Vec2.zero(), scale: 2 }), 1.6)
  drag(edit day, vec2(0.12, 0.3), vec2(0.5, 0.2))
  expect day.camera(1.6).top_left == vec2(-24, -15)
  expect (day.camp.cloud_at() - vec2(-12.2, -12.2)).length() < 0.01

  drag(edit day, vec2(0.75, 0.75), vec2(0.25, 0.75))
  expect day.camera(1.6).top_left == vec2(-12, -15)
  expect (day.camp.cloud_at() - vec2(-12.2, -12.2)).length() < 0.01
}

fn drag(edit day: Day, from: Vec2, to: Vec2) {
  slide = Slide { at: to, by: to - from, scale: 1 }
  grant(edit day, [:press(from), :slide(slide), :point(to), :lift(false)])
}

test "after leaning in, a drag from the yurt moves the view, and asks for nothing" {
  var day = Day(1.6)
  day.grant(:slide(Slide { at: vec2(0.5, 0.5), by: Vec2.zero(), scale: 2 }), 1.6)
  day.grant(:point(vec2(0.5, 0.5)), 1.6)
  expect day.hand.over(day.camp) is :piece(_)
  drag(edit day, vec2(0.5, 0.5), vec2(0.25, 0.5))
  expect day.camera(1.6).top_left == vec2(-6, -7.5)
  expect day.camp.ribbon is none and day.camp.yard == Day(1.6).camp.yard
}

// These are as on a map, with y running down the page.
table way_to(side: Compass) -> Vec2 {
  :north      => vec2(0, -1)
  :north_east => vec2(1, -1)
  :east       => vec2(1, 0)
  :south_east => vec2(1, 1)
  :south      => vec2(0, 1)
  :south_west => vec2(-1, 1)
  :west       => vec2(-1, 0)
  :north_west => vec2(-1, -1)
}

fn lies_to(side: Compass, at: Vec2) -> Bool {
  at.normalize_or_zero().dot(way_to(side).normalize_or_zero()) > 0.98
}

test "the bar sends the carts to the side that's chosen, and then says so" {
  (side, aspect) = (Compass.all[each(0..8)], F32(each(0.5, 1.0, 2.0)))
  var day = Day(aspect)
  day.grant(:gather_carts(side), aspect)
  expect Report(day).carts == side and Report(day).storm == Report(Day(aspect)).storm

  day.pass(20.0, 1)
  places = day.camp.yard.carts.map(cart => cart.walker.at)
  expect lies_to(side, places[1]) and lies_to(side, places[0] + places[2])
  expect places.all(at => (at - places[1]).length() < 7)
}

test "the bar brings the cloud and the rain from the side that's chosen, and then says so" {
  (side, aspect) = (Compass.all[each(0..8)], F32(each(0.5, 1.0, 2.0)))
  var day = Day(aspect)
  day.grant(:bring_storm_from(side), aspect)
  expect Report(day).storm == side and Report(day).carts == Report(Day(aspect)).carts
  expect lies_to(side, day.camp.cloud_at()) and lies_to(side, -day.camp.storm.wind())
}

// How far the ropes' loops reach to the west and to the east. The way to the cart is left out.
fn reach_of_ropes(camp: Camp) -> (F32, F32) {
  loops = camp.marks.filter(mark => mark.pigment == :horsehair and mark.to.pressure > 0.9)
  places = loops.map(mark => mark.to.at.x).sorted()
  (-places[0], places[places.size - 1])
}

test "carts that are sent west at 12 seconds draw the ropes' loops west" {
  var day = Day(1.6)
  day.pass(12.0, 1)
  day.grant(:gather_carts(:west), 1.6)
  day.grant(:skip_to_rain, 1.6)
  day.pass(60.0, 1)
  (west, east) = reach_of_ropes(day.camp)
  expect west > east + 3
}

fn drag_cart(edit day: Day, cargo: Cargo, to: Vec2) {
  camera = day.camera(1.6)
  uvs = [day.camp.yard.cart(cargo).walker.at, to].map(
    at => (at - vec2(0, 1) - camera.top_left) / camera.size
  )
  grant(edit day, [:press(uvs[0]), :point(uvs[1]), :lift(false)])
}

test "the carts are scattered unless all three were last placed together" {
  var day = Day(1.6)
  expect Report(day).carts == :east
  drag_cart(edit day, :felts, vec2(-16, -4))
  expect Report(day).carts is none
  drag_cart(edit day, :household, vec2(-16, 4))
  expect Report(day).carts is none and day.camp.yard.cart(:timber).goal.x > 0

  grant(edit day, [:press(vec2(0.5, 0.2)), :lift(true)])
  expect Report(day).carts == :north
  drag_cart(edit day, :timber, vec2(16, 0))
  expect Report(day).carts is none
  day.grant(:gather_carts(:east), 1.6)
  expect Report(day).carts == :east
}

test "carts that the bar sends west wait there, and the flower reaches out to them" with test_tabs {
  set_time_limit(5m)
  tab = open_steppe()
  sight = Sight(tab)
  tab.type("Carts", "west")
  skip_to_the_rain(tab)
  expect tab.value("Carts") == "west"
  expect shows(sight.colours_near(vec2(-21.2, -1.2), 0.5), 0xead6b0, slack: 12)
  expect shows(sight.colours_along(vec2(-13, -6), vec2(-13, 6)), 0xfbf3dc)
  expect not shows(sight.colours_along(vec2(13, -6), vec2(13, 6)), 0xfbf3dc)
}

test "a tap on the grass calls the carts, and a drag across it doesn't" with test_tabs {
  set_time_limit(5m)
  tab = open_steppe()
  sight = Sight(tab)
  sight.drag(vec2(-12, 0), vec2(-12, 6))
  wait(250ms)
  expect tab.value("Carts") == "east"
  sight.tap(vec2(-8, 8))
  expect tab.value("Carts") == "south_west"
}

test "a cart that's dragged walks to its pennant, and the cloud can be dragged too" with test_tabs {
  set_time_limit(5m)
  tab = open_steppe()
  sight = Sight(tab)
  expect tab.is_visible("Drag the carts to bend the flower, and the cloud to steer the storm.")
  sight.drag(camp_at(0.5).yard.cart(:felts).walker.at - vec2(0, 1), vec2(-17, 7))
  expect shows(sight.colours_near(vec2(-16.7, 6.5), 0.3), 0x3f9fe0)
  sight.drag(vec2(-21, -10.5), vec2(0, -8))
  expect shows(sight.colours_near(vec2(0, -12.2), 1), 0x8494b8, slack: 12)

  tab.click("8×")
  wait(2s)
  expect shows(sight.colours_near(vec2(-19.6, 6.8), 0.5), 0xc98f52, slack: 12)
}

test "on a phone, a cart that's dragged away scatters them, and their old side lines them up again"
    with test_tabs {
  set_time_limit(5m)
  (tab, camp) = (open_phone(), Day(phone).camp)
  sight = Sight(tab)
  expect tab.value("Carts") == "south" and tab.count(css("option", text: "scattered")) == 0
  sight.drag(camp.yard.cart(:felts).walker.at - vec2(0, 1), vec2(9, -9), held: 0s)
  wait(250ms)
  expect tab.value("Carts") == "" and tab.count(css(`option[value=""]`, text: "scattered")) == 1

  tab.type("Carts", "south")
  tab.click("8×")
  wait_unseen(tab, 1s)
  expect tab.value("Carts") == "south" and tab.count(css("option", text: "scattered")) == 0
  places = line_up(vec2(0, 20), camp.sheet)
  for k, coat in [0xc98f52, 0xead6b0, 0xa06a42] {
    camel = places[k] + vec2(away_from_home(places[k]) * 2.6, -1.2)
    expect sight.count(camel, vec2(1.2, 0.3), coat) > 10
  }
}

// The middle of each cargo's routes, once one cart has been sent to a place. The last leg of a trip
// is left out, since that leads to the cart however the route leans.
fn middles_of_routes(take camp: Camp, cargo: Cargo, to: Vec2) -> List<Vec2> {
  camp.apply(:send_cart(cargo, to))
  var sums = [Vec2.zero(); 3], counts = [0; 3]
  while not camp.is_packed() {
    tick_with(edit camp, [])
    for piece in camp.yard.packing.pieces {
      if piece.place is :carried(adult) and camp.workers[Int(adult)].is_on_a_route() {
        sums[Int(piece.kind.cargo)] += camp.workers[Int(adult)].walker.at
        counts[Int(piece.kind.cargo)] += 1
      }
    }
  }

  List.filled_by(3, k => sums[k] / F32(counts[k]))
}

test "a cart draws the routes of its own load toward it, and no others" {
  set_time_limit(3m)
  (cargo, way) = (Cargo.all[each(0..3)], direction(each(0.0, 1.6)))

  // The first ropes are already on their way when the cart is sent.
  var camp = Camp(Sheet(1.6), vec2(18, 6), 0, 1)
  while camp.seconds() < 21 { camp.tick() }

  toward = middles_of_routes(camp, cargo, way * 20)
  away = middles_of_routes(camp, cargo, way * -20)
  for k, other in Cargo.all {
    shift = toward[k] - away[k]
    if other == cargo {
      expect shift.dot(way) > 0.5 and shift.normalize_or_zero().dot(way) > 0.9
    } else {
      expect shift.length() < 0.25
    }
  }
}
