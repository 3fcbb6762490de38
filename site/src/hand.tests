import shading { direction }
import ./helpers/days { camp_at, desk }
import ./pieces { Kind, Piece }
import ./sheet { Sheet }

fn new_camp() -> Camp { Camp(Sheet(1.6), vec2(16, 0), 3, 1) }

fn goals(camp: Camp) -> List<Vec2> { camp.yard.carts.map(cart => cart.goal) }

test "dragging a cart sends that cart alone, until it's let go" {
  var camp = new_camp(), hand = Hand()
  hand.press(vec2(17, -1), edit camp)
  hand.move_to(vec2(-9, 4), edit camp)
  hand.lift(false, edit camp)
  hand.move_to(vec2(0, -9), edit camp)
  expect (goals(camp)[1] - vec2(-10, 5)).length() < 0.01
  expect goals(camp)[0] == goals(new_camp())[0] and goals(camp)[2] == goals(new_camp())[2]
}

test "a press on a cart takes it, and not one that's parked behind it" {
  var camp = new_camp(), hand = Hand()
  camp.apply(:send_cart(:felts, vec2(16, -0.6)))
  for _ in 0..300 { camp.tick() }
  hand.press(vec2(16, -0.5), edit camp)
  expect hand.grip == :cart(:timber)
}

test "however closely the carts are parked, each can be taken by its middle" (
  offsets: [(i8, i8); 3],
) {
  var camp = new_camp(), hand = Hand()
  for k, (x, y) in offsets {
    camp.apply(:send_cart(Cargo.all[k], vec2(14, 0) + vec2(F32(x), F32(y)) / 40))
  }

  for _ in 0..300 { camp.tick() }
  for cart in copy camp.yard.carts {
    hand.press(cart.walker.at + vec2(1.3, -0.9), edit camp)
    expect hand.grip is some(:cart(cargo)) and camp.yard.cart(cargo).walker.at == cart.walker.at
  }
}

test "a cart can be taken by any corner of its banner" {
  var camp = new_camp(), hand = Hand()
  cargo = Cargo.all[each(0..3)]
  hand.press(
    camp.yard.cart(cargo).walker.at + vec2(each(-1.25, 1.25), each(-1.0, -2.45)),
    edit camp,
  )
  expect hand.grip == :cart(cargo)
}

test "a tap on the grass calls all three carts, and a drag across it calls none" {
  is_tap = each(true, false)
  var camp = new_camp(), hand = Hand()
  hand.press(vec2(-12, -6), edit camp)
  hand.lift(is_tap, edit camp)
  expect goals(camp).all(goal => ((goal - vec2(-12, -6)).length() < 4) == is_tap)
}

test "the cloud follows the hand round the edge" {
  var camp = new_camp(), hand = Hand()
  hand.press(camp.cloud_at(), edit camp)
  hand.move_to(vec2(0, -5), edit camp)
  expect (camp.cloud_at() - vec2(0, -12.2)).length() < 0.01
}

test "wherever the cloud waits, a cart that's in front of it is taken first" (side: u8) {
  var camp = new_camp(), hand = Hand()
  camp.apply(:turn_storm(F32(side)))
  camp.apply(:gather_carts(camp.cloud_at()))
  for _ in 0..14 * 60 { camp.tick() }
  for cart in copy camp.yard.carts {
    for ahead in [0.0, 2.6] {
      hand.press(cart.walker.at + vec2(cart.facing * F32(ahead), -1.2), edit camp)
      expect hand.grip == :cart(cart.cargo)
    }
  }
}

test "a cart that's still held at the last knot can't turn the family back" {
  var camp = new_camp(), hand = Hand()
  camp.apply(:send_cart(:felts, vec2(-16, 0)))
  hand.press(vec2(17, -1), edit camp)
  while camp.beat() < 400 { camp.tick() }
  hand.move_to(vec2(-16, 0), edit camp)
  while camp.beat() < 2000 { camp.tick() }
  expect camp.yard.carts.map(cart => cart.walker.at.x > 24) == [true, true, true]
}

test "a hand that rests on the wet paper adds one drop on each beat" {
  var camp = new_camp(), hand = Hand()
  while camp.beat() < 700 { camp.tick() }
  hand.press(vec2(5, 5), edit camp)
  while camp.beat() < 703 {
    hand.hold(edit camp)
    camp.tick()
  }

  expect List.filled_by(5, k => camp.storm.drops(700 + k).size) == [0, 1, 1, 1, 0]
}

// The hand comes down on a cart, the cloud, the grass or the yurt, moves, and stays a while before
// it lifts.
data Gesture { after: u8, target: u8, to: (i8, i8), lasting: u8, is_tap: Bool, only_rests: Bool }

test "whatever the hand does, a camp that retraces the day is the same at every tick" (
  gestures: [Gesture; 8],
  starts_in_the_rain: Bool,
) {
  set_time_limit(3m)
  var camp = new_camp(), hand = Hand()
  while starts_in_the_rain and not camp.is_packed() { camp.tick() }
  var again = copy camp
  for gesture in gestures {
    for _ in 0..Int(gesture.after) * 3 { tick_both(edit camp, edit again) }
    places = camp.yard.carts.map(cart => cart.walker.at)
      + [camp.cloud_at(), vec2(-9, 4), vec2(-2, -2), vec2(0, 2.4)]
    at = places[gesture.target % 7]
    if gesture.only_rests { hand.rest(at, camp) } else { hand.press(at, edit camp) }
    hand.move_to(vec2(F32(gesture.to.0), F32(gesture.to.1)) / 5, edit camp)
    for _ in 0..gesture.lasting {
      hand.hold(edit camp)
      tick_both(edit camp, edit again)
    }

    hand.lift(gesture.is_tap, edit camp)
    tick_both(edit camp, edit again)
    expect again == camp
  }
}

fn tick_both(edit camp: Camp, edit again: Camp) {
  camp.tick()
  again.retrace(camp)
  expect again.yard == camp.yard and again.work_begins == camp.work_begins
  expect again.ribbon == camp.ribbon
}

fn tap(edit camp: Camp, at: Vec2) {
  var hand = Hand()
  hand.press(at, edit camp)
  hand.lift(true, edit camp)
}

fn asked_for(camp: Camp) -> Piece? {
  camp.ribbon.map(ribbon => camp.yard.packing.pieces[ribbon.id])
}

// The roof is drawn above the floor, so several pieces lie behind one another at most of these.
test "a tap asks for the piece that's in front, and calls no cart" {
  (second, at, kind, number) = each(
    (0, vec2(0.2, -2.6), Kind.flap, 0),
    (0, vec2(-1.6, -3.6), Kind.roof_felt, 6),
    (0, vec2(-2.1, -2.4), Kind.roof_felt, 5),
    (0, vec2(-1.5, 2), Kind.wall_felt, 0),
    (0, vec2(-1.5, 2.32), Kind.rope, 1),
    (0, vec2(0, 2.1), Kind.door, 0),
    (140, vec2(0, -2.45), Kind.crown, 0),
    (140, vec2(-1.6, 0.6), Kind.rug, 0),
    (222, vec2(0, -2.6), Kind.chest, 1),
  )
  var camp = camp_at(F64(second), aspect: desk)
  (carts, work_begins) = (goals(camp), camp.work_begins)
  tap(edit camp, at)
  expect asked_for(camp) == Piece { kind, number }
  expect goals(camp) == carts and camp.work_begins == work_begins
}

// With its outline, the door ends at 3.26 and the roof at -4.81.
test "a tap may miss a piece by half a metre, and any farther it calls the carts" {
  (edge, way, kind) =
    each((vec2(0, 3.26), 1.0, Kind.door), (vec2(-0.1, -4.81), -1.0, Kind.roof_felt))
  miss = each(0.1, 0.47, 0.53)
  var camp = camp_at(0, aspect: desk)
  tap(edit camp, edge + vec2(0, F32(way * miss)))
  expect asked_for(camp)?.kind == if miss < 0.5 { kind } else { none }
  expect (goals(camp) == goals(camp_at(0, aspect: desk))) == (miss < 0.5)
  if camp.ribbon is some(ribbon) { expect (ribbon.at - edge).length() < 0.1 }
}

test "no tap on the whole yurt, or beside it, asks for what its felts hide" {
  set_time_limit(3m)
  camp = camp_at(0, aspect: desk)
  for k in 0..4000 {
    at = vec2(0, -0.8) + direction(F32(k) * 2.4) * (F32(k) / 4000).sqrt() * vec2(3.9, 4.7)
    if ribbon_for(camp, at) is some(ribbon) {
      expect camp.yard.packing.pieces[ribbon.id].kind is :rope | :flap | :roof_felt | :wall_felt
        | :door
    }
  }
}

test "a tap on a felt that's sliding off calls the carts, and asks for nothing that's under it" {
  var camp = camp_at(62, aspect: desk)
  while camp.yard.packing.pieces[9].place == :standing { camp.tick() }
  tap(edit camp, vec2(0.3, 0.6))
  expect camp.ribbon is none and goals(camp)[1].y > 7
}

test "a tap on a pole that lies on the grass calls the carts there" {
  var camp = camp_at(196, aspect: desk)
  id = camp.yard.packing.pieces.find_where(piece => piece.place == :on_grass)
    else panic("every pole has been gathered")
  pole = camp.yard.laid.get(id) else panic("it was never laid down")
  tap(edit camp, pole)
  expect camp.ribbon is none and (goals(camp)[1] - pole).length() < 2
}

test "a tap on any part of the ribbon takes it off, even where it hangs over the grass" {
  var camp = camp_at(0, aspect: desk)
  tap(edit camp, vec2(0, 3.2))
  expect asked_for(camp)?.kind == :door
  tap(edit camp, vec2(0.25, 3.9))
  expect camp.ribbon is none and goals(camp) == goals(camp_at(0, aspect: desk))
}

test "a piece that's picked up between the press and the lift isn't asked for, and no cart comes" {
  var camp = camp_at(58, aspect: desk), hand = Hand()
  hand.press(vec2(0.3, 0.6), edit camp)
  expect hand.grip is some(:piece(_))
  for _ in 0..5 * 60 { camp.tick() }
  hand.lift(true, edit camp)
  expect camp.ribbon is none and goals(camp) == goals(camp_at(0, aspect: desk))
}

test "however near the yurt the carts wait, a cart comes before a piece" (
  side: u8,
  spots: [(i8, i8); 8],
) {
  var camp = new_camp(), hand = Hand()
  camp.apply(:gather_carts(direction(F32(side))))
  for _ in 0..14 * 60 { camp.tick() }
  for cart in camp.yard.carts {
    for (x, y) in spots {
      at = cart.walker.at + vec2(F32(x), F32(y)) / 50
      hand.rest(at, camp)
      if cart.covers(at) { expect hand.over(camp) is :cart(_) }
    }
  }
}
