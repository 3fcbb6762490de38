import ./helpers/days { bare_camp, goals }

test "dragging a cart sends that cart alone, until it's let go" {
  var camp = bare_camp(), hand = Hand()
  hand.press(vec2(17, -1), edit camp)
  hand.move_to(vec2(-9, 4), edit camp)
  hand.lift(false, edit camp)
  hand.move_to(vec2(0, -9), edit camp)
  expect (goals(camp)[1] - vec2(-10, 5)).length() < 0.01
  expect goals(camp)[0] == goals(bare_camp())[0] and goals(camp)[2] == goals(bare_camp())[2]
}

test "a press on a cart takes it, and not one that's parked behind it" {
  var camp = bare_camp(), hand = Hand()
  camp.apply(:send_cart(:felts, vec2(16, -0.6)))
  for _ in 0..300 { camp.tick() }
  hand.press(vec2(16, -0.5), edit camp)
  expect hand.grip == :cart(:timber)
}

test "however closely the carts are parked, each can be taken by its middle" (
  offsets: [(i8, i8); 3],
) {
  var camp = bare_camp(), hand = Hand()
  for k, (x, y) in offsets {
    camp.apply(:send_cart(Cargo.all[k], vec2(14, 0) + vec2(F32(x), F32(y)) / 40))
  }

  for _ in 0..300 { camp.tick() }
  for cart in copy camp.yard.carts {
    hand.press(cart.walker.at + vec2(1.3, -0.9), edit camp)
    expect hand.grip is some(:cart(cargo)) and camp.yard.cart(cargo).walker.at == cart.walker.at
  }
}

test "a cart can be taken by any corner of its banner" {
  var camp = bare_camp(), hand = Hand()
  cargo = Cargo.all[each(0..3)]
  hand.press(
    camp.yard.cart(cargo).walker.at + vec2(each(-1.25, 1.25), each(-1.0, -2.45)),
    edit camp,
  )
  expect hand.grip == :cart(cargo)
}

test "a tap on the grass calls all three carts, and a drag across it calls none" {
  is_tap = each(true, false)
  var camp = bare_camp(), hand = Hand()
  hand.press(vec2(-12, -6), edit camp)
  hand.lift(is_tap, edit camp)
  expect goals(camp).all(goal => ((goal - vec2(-12, -6)).length() < 4) == is_tap)
}

test "the cloud follows the hand round the edge" {
  var camp = bare_camp(), hand = Hand()
  hand.press(camp.cloud_at(), edit camp)
  hand.move_to(vec2(0, -5), edit camp)
  expect (camp.cloud_at() - vec2(0, -12.2)).length() < 0.01
}

test "wherever the cloud waits, a cart that's in front of it is taken first" (side: u8) {
  var camp = bare_camp(), hand = Hand()
  camp.apply(:turn_storm(F32(side)))
  camp.apply(:gather_carts(camp.cloud_at()))
  for _ in 0..14 * 60 { camp.tick() }
  for cart in copy camp.yard.carts {
    for ahead in [0.0, 2.6] {
      hand.press(cart.walker.at + vec2(cart.facing * F32(ahead), -1.2), edit camp)
      expect hand.grip == :cart(cart.cargo)
    }
  }
}

test "a cart that's still held at the last knot can't turn the family back" {
  var camp = bare_camp(), hand = Hand()
  camp.apply(:send_cart(:felts, vec2(-16, 0)))
  hand.press(vec2(17, -1), edit camp)
  while camp.beat() < 400 { camp.tick() }
  hand.move_to(vec2(-16, 0), edit camp)
  while camp.beat() < 2000 { camp.tick() }
  expect camp.yard.carts.map(cart => cart.walker.at.x > 24) == [true, true, true]
}

test "a hand that rests on the wet paper adds one drop on each beat" {
  var camp = bare_camp(), hand = Hand()
  while camp.beat() < 700 { camp.tick() }
  hand.press(vec2(5, 5), edit camp)
  while camp.beat() < 703 {
    hand.hold(edit camp)
    camp.tick()
  }

  expect List.filled_by(5, k => camp.storm.drops(700 + k).size) == [0, 1, 1, 1, 0]
}

// The hand comes down on a cart, the cloud, the grass or the yurt, moves, and stays a while before
// it lifts.
data Gesture { after: u8, target: u8, to: (i8, i8), lasting: u8, is_tap: Bool, only_rests: Bool }

test "whatever the hand does, a camp that retraces the day is the same at every tick" (
  gestures: [Gesture; 8],
  starts_in_the_rain: Bool,
) {
  set_time_limit(3m)
  var camp = bare_camp(), hand = Hand()
  while starts_in_the_rain and not camp.is_packed() { camp.tick() }
  var again = copy camp
  for gesture in gestures {
    for _ in 0..Int(gesture.after) * 3 { tick_both(edit camp, edit again) }
    places = camp.yard.carts.map(cart => cart.walker.at)
      + [camp.cloud_at(), vec2(-9, 4), vec2(-2, -2), vec2(0, 2.4)]
    at = places[gesture.target % 7]
    if gesture.only_rests { hand.rest(at, camp) } else { hand.press(at, edit camp) }
    hand.move_to(vec2(F32(gesture.to.0), F32(gesture.to.1)) / 5, edit camp)
    for _ in 0..gesture.lasting {
      hand.hold(edit camp)
      tick_both(edit camp, edit again)
    }

    hand.lift(gesture.is_tap, edit camp)
    tick_both(edit camp, edit again)
    expect again == camp
  }
}

fn tick_both(edit camp: Camp, edit again: Camp) {
  camp.tick()
  again.retrace(camp)
  expect again.yard == camp.yard and again.work_begins == camp.work_begins
  expect again.ribbon == camp.ribbon
}
