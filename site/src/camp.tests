// How the family works through a day, wherever and however often the carts are sent.
import math { tau }
import shading { vec2 }
import ./brush { Pigment, pigment_of }
import ./pieces { Place }
import ./sheet { bearing_of, home_radius, turn_between }

const longest_day = 10 * 60 * ticks_per_second

// The viewer sends a cart somewhere.
pub data Whim { cargo: Cargo, x: i8, y: i8 }

// Any shape of window, with the carts on any side.
pub data Start { shape: u8, side: u8, seed: u16 }

pub fn Start.camp(self) -> Camp {
  Camp(Sheet(F32(@shape) / 100), direction(F32(@side)) * 20, 0, @seed)
}

pub fn chores_left(camp: Camp) -> List<Chore> { camp.chores }

// Plays one tick, in which the viewer has their next whim if its time has come.
pub fn tick_with(edit camp: Camp, whims: [Whim]) {
  if camp.ticks % 1500 == 0 and whims.get(camp.ticks / 1500) is some(whim) {
    camp.send_cart(whim.cargo, vec2(F32(whim.x), F32(whim.y)) / 4)
  }

  camp.tick()
  expect camp.ticks < longest_day
}

test "wherever the carts are sent, each piece is carried to its own cart, and the day ends" (
  shape: u8,
  seed: u16,
  whims: List<Whim>,
) {
  set_time_limit(5m)
  expect_all_delivered(Sheet(F32(shape) / 100), seed, whims)
}

test "a cart that's led away in the middle of loading is followed" {
  stay = Whim { cargo: :felts, x: 0, y: 0 }
  expect_all_delivered(Sheet(0.5), 2, List.filled(6, stay) + [Whim { ..stay, cargo: :timber }])
}

test "with a cart sent somewhere new every 5 seconds, work begins at 60, and the day still ends" {
  var camp = Camp(Sheet(1.6), vec2(19, 6), 0, 1)
  while camp.beat() == 0 {
    if camp.ticks % 300 == 0 {
      camp.send_cart(:felts, direction(F32(camp.ticks / 300) * 2.4) * 20)
    }

    tick_with(edit camp, [])
    expect camp.is_looking() == (camp.ticks < 60 * ticks_per_second)
  }

  expect camp.yard.packing.loaded_count() == 84
}

// All day long, from once in 8 seconds to once in each tick, the viewer sends one cart or all three
// a bit farther round the home. The distances take turns.
data Habit { cargo: Cargo?, pause: u8, turn: i8, distances: [u8; 2] }

test "however often the carts are sent, each piece is carried to its own cart before the rain" (
  start: Start,
  habit: Habit,
) {
  set_time_limit(5m)
  var camp = start.camp()
  period = Int(habit.pause) * 2 + 1
  while camp.beat() == 0 {
    if camp.ticks % period == 0 {
      count = camp.ticks / period
      to = direction(F32(count * habit.turn) / 40) * (8 + F32(habit.distances[count % 2]) / 10)
      if habit.cargo is some(cargo) { camp.send_cart(cargo, to) } else { camp.gather_carts(to) }
    }

    expect_work_by_hand(edit camp, [])
    if has_any_wall(camp) { expect_nobody_in_the_wall(camp) }
    for cart in camp.yard.carts {
      expect cart.walker.at.length() > home_radius + 4 and camp.sheet.depth_of(cart.walker.at) > 0.6
    }
  }

  expect camp.yard.packing.loaded_count() == 84
}

fn expect_all_delivered(sheet: Sheet, seed: Int, whims: [Whim]) {
  var camp = Camp(sheet, vec2(18, 6), 0, seed)
  while not camp.is_packed() { expect_work_by_hand(edit camp, whims) }
  expect camp.yard.packing.loaded_count() == 84
}

// Plays one tick, in which whatever is done has to be done by someone who's there.
pub fn expect_work_by_hand(edit camp: Camp, whims: [Whim]) {
  before = camp.yard.packing
  tick_with(edit camp, whims)
  for id, piece in camp.yard.packing.pieces {
    if piece.place != before.pieces[id].place {
      expect_moved_by_hand(camp, id, before.pieces[id].place)
    }

    if before.pieces[id].is_on_the_yurt and not piece.is_on_the_yurt {
      expect piece.place is :carried(adult)
        and camp.workers[Int(adult)].carried_for() >= piece.kind.metres_to_free
    }
  }

  for cargo in camp.yard.packing.tied[before.tied.size..] {
    expect camp.workers.any(
      worker => worker.walker.distance_to(camp.yard.cart(cargo).walker.at) < 3
    )
  }
}

// The piece has just moved, so whoever moved it has to be standing there.
fn expect_moved_by_hand(camp: Camp, id: Size, from: Place) {
  piece = camp.yard.packing.pieces[id]
  (adult, place, reach) = match (from, piece.place) {
    (:standing, :carried(who)) =>
      (who, chores.indoor_place(piece) else (direction(piece.bearing()) * home_radius), F32(1.5))
    (:on_grass, :carried(who)) | (:carried(who), :on_grass) =>
      (who, camp.yard.laid.get(id) else panic("it was never laid down"), F32(1))
    (:carried(who), :loaded) => (who, camp.yard.cart(piece.kind.cargo).walker.at, F32(3))
    else => panic("a piece moved by itself")
  }

  expect camp.workers[Int(adult)].walker.distance_to(place) < reach
}

test "no pole is drawn out while the last felt is still sliding off the wall" {
  set_time_limit(3m)
  side = each(0..12)
  var camp = Camp(Sheet(1.6), direction(F32(side) / 2) * 20, 0, 1)
  while camp.yard.packing.pieces.all(piece => piece.kind != :pole or piece.place == :standing) {
    tick_with(edit camp, [])
  }

  for piece in camp.yard.packing.pieces {
    if piece.kind == :wall_felt and piece.place is :carried(adult) {
      expect camp.workers[Int(adult)].carried_for() >= piece.kind.metres_to_free
    }
  }
}

test "while the walls stand, the only way in is the door" {
  seed = each(0..4)
  expect_use_of_the_door(Camp(Sheet(1.6), direction(F32(seed) * 1.7) * 20, 0, seed), [])
}

test "wherever the carts are sent, nobody walks through a wall" (start: Start, whims: [Whim; 12]) {
  set_time_limit(5m)
  expect_use_of_the_door(start.camp(), whims)
}

test "someone who comes early for a chest doesn't walk through the lattice in front of it" {
  var camp = Camp(Sheet(0.5), vec2(40, 0), 0, 49)
  while has_any_wall(camp) {
    // This restless viewer holds up one lattice's carrier until all the others are done.
    whim = camp.ticks * 7 + 637_001_911
    if random(whim) < 0.0007 {
      camp.send_cart(
        Cargo.all[whim % 3],
        direction(random(whim + 2) * tau) * (random(whim + 3) * 40),
      )
    }

    tick_with(edit camp, [])
    expect_nobody_in_the_wall(camp)
  }
}

fn expect_use_of_the_door(take camp: Camp, whims: [Whim]) {
  while has_any_wall(camp) {
    tick_with(edit camp, whims)
    expect_nobody_in_the_wall(camp)
  }
}

pub fn has_any_wall(camp: Camp) -> Bool {
  camp.yard.packing.pieces.any(piece => piece.kind == :lattice and piece.is_on_the_yurt)
}

pub fn expect_nobody_in_the_wall(camp: Camp) {
  expect min(camp.play.child.walker.at.length(), camp.play.dog.walker.at.length()) > home_radius
  for worker in camp.workers {
    if (worker.walker.at.length() - home_radius).abs() < 0.1 {
      expect turn_between(door_bearing, bearing_of(worker.walker.at)).abs() < 0.2
    }
  }
}

// Where everyone is, and the colour that they ought to be leaving.
fn footing(camp: Camp) -> List<(Vec2, Pigment)> {
  adults = camp.workers.map(worker => {
    load = camp.yard.packing.pieces.first_where(piece => piece.place == :carried(worker.adult))
    (worker.walker.at, load.map(piece => pigment_of(piece)) else Pigment.dust)
  })

  adults + [(camp.play.child.walker.at, :child_pink), (camp.play.dog.walker.at, :dog_blue)]
}

test "every mark carries on somebody's own trail, and every journey leaves one" {
  expect_true_trails(Camp(Sheet(1.6), vec2(each(18.0, -9.0), 6), 0, 1), [])
}

test "wherever the carts are sent, the marks follow the family on the sheet" (
  start: Start,
  whims: [Whim; 12],
) {
  set_time_limit(5m)
  expect_true_trails(start.camp(), whims)
}

fn expect_true_trails(take camp: Camp, whims: [Whim]) {
  var trail_ends = footing(camp).map(foot => foot.0)
  while camp.yard.packing.rain_ticks < 600 {
    (before, mark_count) = (footing(camp), camp.marks.size)
    tick_with(edit camp, whims)
    after = footing(camp)
    for mark in camp.marks[mark_count..] {
      who = after.find((mark.to.at, mark.pigment)) else panic("nobody made this mark")
      expect mark.from.at == trail_ends[who]
      trail_ends[who] = mark.to.at
    }

    for who, foot in after {
      expect (foot.0 - before[who].0).length() < 5 * tick_seconds
      expect (foot.0 - trail_ends[who]).length() < 0.2
      expect camp.sheet.depth_of(foot.0) > 0.6 or camp.is_packed()
    }

    for cart in camp.yard.carts {
      expect camp.sheet.depth_of(cart.walker.at) > 0.6 or camp.is_packed()
    }
  }

  expect Pigment.all.all(pigment => camp.marks.any(mark => mark.pigment == pigment))
}

test "on a wide sheet with the carts in a corner, no stroke runs off the edge" {
  var camp = Camp(Sheet(2), direction(9) * 40, 0, 1)
  while not camp.is_packed() { tick_with(edit camp, []) }
  expect camp.marks.count(mark => camp.sheet.depth_of(mark.to.at) < 0) == 0
}

test "the first drop falls within a second of the last knot, and the storm then holds its course" {
  var camp = Camp(Sheet(1.6), vec2(18, 6), 0, 1)
  camp.turn_storm(3)
  camp.sprinkle(vec2(5, 5))
  while not camp.is_packed() {
    expect camp.beat() == 0
    tick_with(edit camp, [])
  }

  camp.turn_storm(1)
  for _ in 0..ticks_per_second { camp.tick() }
  drops = List
    .filled_by(camp.beat() + 1, beat => camp.storm.drops(beat))
    .flat_map(some_drops => some_drops)
  expect not drops.is_empty() and drops.all(drop => drop.at.x < -10)
}

test "when half of the poles are out, the crown is still held from every side" {
  var camp = Camp(Sheet(1.6), vec2(18, 6), 0, 1)
  while camp.yard.laid.size < 24 { tick_with(edit camp, []) }
  poles = camp.yard.packing.pieces.filter(piece => piece.kind == :pole and piece.place == :standing)
  for side in 0..7 {
    expect poles.any(pole => turn_between(pole.bearing(), F32(side)).abs() < 0.6)
  }
}

test "within five minutes the family sets off, and all of them leave by one side" (start: Start) {
  set_time_limit(5m)
  var camp = start.camp()
  while not camp.is_packed() { tick_with(edit camp, []) }

  // The walks are shortest on a square sheet, and longest toward the end of a long one.
  expect 150 < camp.seconds() < 300

  for _ in 0..60 * ticks_per_second { camp.tick() }
  places = footing(camp).map(foot => foot.0) + camp.yard.carts.map(cart => cart.walker.at)
  expect places.all(at => camp.sheet.depth_of(at) < 0 and at.x * places[0].x > 0)
}

// The share of each four metres of a trail that got its walker anywhere, which is 1 for a straight
// line. Only what's on the sheet counts.
fn straightness(trail: [Mark], sheet: Sheet) -> List<F32> {
  trail
    .filter(mark => sheet.depth_of(mark.to.at) > 0)
    .chunks(22)
    .filter(marks => marks.size == 22)
    .map(marks => {
      (marks[21].to.at - marks[0].from.at).length() / (marks[21].to.walked - marks[0].from.walked)
    })
}

test "the child and the dog scribble as they go, from when they're called in" (start: Start) {
  set_time_limit(5m)
  var camp = start.camp()
  while camp.chores.size > 4 { tick_with(edit camp, []) }
  called_in = camp.marks.size
  while camp.beat() < 1200 {
    camp.tick()
    expect min(camp.play.child.walker.at.length(), camp.play.dog.walker.at.length()) > home_radius
  }

  for pigment in [Pigment.child_pink, :dog_blue] {
    parts =
      straightness(camp.marks[called_in..].filter(mark => mark.pigment == pigment), camp.sheet)
    expect parts.size >= 2 and parts.sum() / F32(parts.size) < 0.75
    expect parts.chunks(3).all(run => run.size < 3 or run.any(part => part < 0.9))
  }
}

// As they're drawn, a grown-up is 0.6 wide and 2.1 tall, and a load is up to 3.2 wide and lies from
// 0.6 to 2.1 above its cart's wheels.
fn is_over_a_load(worker: Worker, camp: Camp) -> Bool {
  camp.yard.carts.any(cart => {
    offset = worker.walker.at - cart.walker.at
    camp.sheet.depth_of(cart.walker.at) > -1.6 and offset.x.abs() < 1.9 and -2.1 < offset.y < 1.5
  })
}

// Once they've had three seconds to fall in, this is how long the unluckiest spends over a load.
fn seconds_over_loads(take camp: Camp, whims: [Whim]) -> F32 {
  while camp.beat() < 60 { tick_with(edit camp, whims) }
  var ticks = [0; 5]
  while camp.beat() < 1200 {
    camp.tick()
    for k, worker in camp.workers {
      if is_over_a_load(worker, camp) { ticks[k] += 1 }
    }
  }

  F32(ticks.max() else 0) * tick_seconds
}

test "on the road, the grown-ups walk clear of the loads" {
  set_time_limit(3m)
  (aspect, side) = (F32(each(0.6, 1.6)), F32(each(0..8)))
  expect seconds_over_loads(Camp(Sheet(aspect), direction(side * tau / 8) * 20, 0, 1), []) == 0
}

// Carts on the move may close up. It then takes about a second to drop back past each of the three.
test "wherever the carts wait, nobody is over a load but to get past it" (
  start: Start,
  whims: [Whim; 3],
  are_scattered: Bool,
) {
  set_time_limit(5m)
  expect seconds_over_loads(start.camp(), whims[..if are_scattered { 3 } else { 0 }]) < 3
}

test "wherever the carts wait, the camp comes to rest, and then nothing more is seen" (
  start: Start,
  whims: [Whim; 3],
) {
  set_time_limit(5m)
  var camp = start.camp()
  while not camp.is_at_rest() { tick_with(edit camp, whims) }
  expect 45 * 20 < camp.beat() < 70 * 20

  count = camp.marks.size
  for _ in 0..30 * ticks_per_second { camp.tick() }
  expect camp.marks[count..].all(mark => camp.sheet.depth_of(mark.to.at) < 0)
}

// The tick of the last knot, the number of marks, and a checksum of their places and pigments.
fn fingerprint(aspect: F32, side: F32, seed: Int) -> (Int, Int, Int) {
  var camp = Camp(Sheet(aspect), direction(side) * 20, 0, seed), sum = 0
  while not camp.is_packed() { camp.tick() }
  for mark in camp.marks {
    place = mark.to.at.dot(vec2(100, 10_000)).to_int_clamped()
    sum = (sum * 31 + place + Int(mark.pigment)).floor_mod(1_000_000_007)
  }

  (camp.ticks, camp.marks.size, sum)
}

test "if nothing is asked for, every trip is as it was before pieces could be" {
  set_time_limit(3m)
  expect fingerprint(1.6, 0.3, 1) == (15_285, 18_533, 29_999_804)
  expect fingerprint(0.6, 1.3, 2) == (15_847, 19_029, 471_730_476)
  expect fingerprint(1, 4, 3) == (12_206, 14_163, 373_295_843)
}
