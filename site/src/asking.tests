// Asking for a piece of the home: what a tap takes, how it's fetched, and what the page shows.
import shading { Vec2, direction, vec2 }
import test_tabs { BrowserTab, css, wait }
import ./camp {
  Camp, Ribbon, Start, Whim, chores_left, expect_nobody_in_the_wall, expect_work_by_hand,
  has_any_wall, tick_with,
}
import ./chores { Chore }
import ./compass { Compass }
import ./day { Day }
import ./draw/scene { ribbon_for }
import ./hand { Hand }
import ./helpers/days { bare_camp, camp_at, desk, goals, grant }
import ./helpers/page { open_steppe, paused_at, skip_to_the_rain, wait_unseen }
import ./helpers/sight { Sight, is_like }
import ./pieces { Kind, Piece, whole_yurt }
import ./report { Report }
import ./walker { ticks_per_second }

// What a tap asks for.

fn tap_by_hand(edit camp: Camp, at: Vec2) {
  var hand = Hand()
  hand.press(at, edit camp)
  hand.lift(true, edit camp)
}

fn asked_for(camp: Camp) -> Piece? {
  camp.ribbon.map(ribbon => camp.yard.packing.pieces[ribbon.id])
}

// The roof is drawn above the floor, so several pieces lie behind one another at most of these.
test "a tap asks for the piece that's in front, and calls no cart" {
  (second, at, kind, number) = each(
    (0, vec2(0.2, -2.6), Kind.flap, 0),
    (0, vec2(-1.6, -3.6), Kind.roof_felt, 6),
    (0, vec2(-2.1, -2.4), Kind.roof_felt, 5),
    (0, vec2(-1.5, 2), Kind.wall_felt, 0),
    (0, vec2(-1.5, 2.32), Kind.rope, 1),
    (0, vec2(0, 2.1), Kind.door, 0),
    (140, vec2(0, -2.45), Kind.crown, 0),
    (140, vec2(-1.6, 0.6), Kind.rug, 0),
    (222, vec2(0, -2.6), Kind.chest, 1),
  )
  var camp = camp_at(F64(second), aspect: desk)
  (carts, work_begins) = (goals(camp), camp.work_begins)
  tap_by_hand(edit camp, at)
  expect asked_for(camp) == Piece { kind, number }
  expect goals(camp) == carts and camp.work_begins == work_begins
}

// With its outline, the door ends at 3.26 and the roof at -4.81.
test "a tap may miss a piece by half a metre, and any farther it calls the carts" {
  (edge, way, kind) =
    each((vec2(0, 3.26), 1.0, Kind.door), (vec2(-0.1, -4.81), -1.0, Kind.roof_felt))
  miss = each(0.1, 0.47, 0.53)
  var camp = camp_at(0, aspect: desk)
  tap_by_hand(edit camp, edge + vec2(0, F32(way * miss)))
  expect asked_for(camp)?.kind == if miss < 0.5 { kind } else { none }
  expect (goals(camp) == goals(camp_at(0, aspect: desk))) == (miss < 0.5)
  if camp.ribbon is some(ribbon) { expect (ribbon.at - edge).length() < 0.1 }
}

test "no tap on the whole yurt, or beside it, asks for what its felts hide" {
  set_time_limit(3m)
  camp = camp_at(0, aspect: desk)
  for k in 0..4000 {
    at = vec2(0, -0.8) + direction(F32(k) * 2.4) * (F32(k) / 4000).sqrt() * vec2(3.9, 4.7)
    if ribbon_for(camp, at) is some(ribbon) {
      expect camp.yard.packing.pieces[ribbon.id].kind is :rope | :flap | :roof_felt | :wall_felt
        | :door
    }
  }
}

test "a tap on a felt that's sliding off calls the carts, and asks for nothing that's under it" {
  var camp = camp_at(62, aspect: desk)
  while camp.yard.packing.pieces[9].place == :standing { camp.tick() }
  tap_by_hand(edit camp, vec2(0.3, 0.6))
  expect camp.ribbon is none and goals(camp)[1].y > 7
}

test "a tap on a pole that lies on the grass calls the carts there" {
  var camp = camp_at(196, aspect: desk)
  id = camp.yard.packing.pieces.find_where(piece => piece.place == :on_grass)
    else panic("every pole has been gathered")
  pole = camp.yard.laid.get(id) else panic("it was never laid down")
  tap_by_hand(edit camp, pole)
  expect camp.ribbon is none and (goals(camp)[1] - pole).length() < 2
}

test "a tap on any part of the ribbon takes it off, even where it hangs over the grass" {
  var camp = camp_at(0, aspect: desk)
  tap_by_hand(edit camp, vec2(0, 3.2))
  expect asked_for(camp)?.kind == :door
  tap_by_hand(edit camp, vec2(0.25, 3.9))
  expect camp.ribbon is none and goals(camp) == goals(camp_at(0, aspect: desk))
}

test "a piece that's picked up between the press and the lift isn't asked for, and no cart comes" {
  var camp = camp_at(58, aspect: desk), hand = Hand()
  hand.press(vec2(0.3, 0.6), edit camp)
  expect hand.grip() is some(:piece(_))
  for _ in 0..5 * 60 { camp.tick() }
  hand.lift(true, edit camp)
  expect camp.ribbon is none and goals(camp) == goals(camp_at(0, aspect: desk))
}

test "however near the yurt the carts wait, a cart comes before a piece" (
  side: u8,
  spots: [(i8, i8); 8],
) {
  var camp = bare_camp(), hand = Hand()
  camp.apply(:gather_carts(direction(F32(side))))
  for _ in 0..14 * 60 { camp.tick() }
  for cart in camp.yard.carts {
    for (x, y) in spots {
      at = cart.walker.at + vec2(F32(x), F32(y)) / 50
      hand.rest(at, camp)
      if cart.covers(at) { expect hand.over(camp) is :cart(_) }
    }
  }
}

test "a ribbon that's moved and taken off during a pause leaves the painting as it would have been" {
  set_time_limit(3m)
  var day = Day(desk), untouched = Day(desk)
  day.pass(58.0, 1)
  for (at, id) in [(vec2(-1.6, -3.6), 12), (vec2(-2.3, -2.2), 11), (vec2(-2.3, -2.2), -1)] {
    grant(edit day, [:press(day.camp.sheet.uv(at)), :lift(true)])
    expect (day.camp.ribbon?.id else -1) == id
  }

  day.pass(600.0, 1)
  untouched.pass(600.0, 1)
  expect day.camp.is_at_rest() and day.camp.ticks == untouched.camp.ticks
  expect day.camp.marks == untouched.camp.marks and day.camp.storm == untouched.camp.storm
}

test "what's asked for is told of the moment that's shown, and nothing in the past can be tapped" {
  var day = Day(1.6)
  day.pass(5.0, 1)
  grant(edit day, [:press(vec2(0.5, 0.58)), :lift(true)])
  day.pass(5.0, 1)
  expect Report(day).asked_for == "the door" and Report(day).is_over_a_piece

  for (second, asked_for) in [(4, none), (6, some("the door"))] {
    grant(edit day, [:look_at(second), :press(vec2(0.45, 0.42)), :lift(true)])

    expect Report(day).asked_for == asked_for and not Report(day).is_over_a_piece
  }
}

// How the family fetches it.

fn id_of(kind: Kind, number: Int) -> Size {
  whole_yurt().find_where(piece => piece.kind == kind and piece.number == number % kind.count)
    else panic("a yurt has every piece")
}

fn ask(edit camp: Camp, id: Size) { camp.apply(:ask_for(Ribbon { id, at: Vec2.zero() })) }

// Plays on until a piece is picked up, and returns the chores that were begun meanwhile.
fn chores_until_taken(edit camp: Camp, id: Size) -> List<Chore> {
  var begun = List<Chore>()
  while camp.yard.packing.is_standing(id) {
    expect camp.ribbon?.id == id
    waiting = chores_left(camp)
    tick_with(edit camp, [])
    begun += waiting.filter(chore => not chores_left(camp).has(chore))
  }

  expect camp.ribbon is none
  begun
}

test "the next grown-up to come free goes for the felt, the pole or the chest that's asked for" {
  set_time_limit(3m)
  (second, id) = each((58, id_of(:roof_felt, 6)), (140, id_of(:pole, 47)), (222, id_of(:chest, 1)))
  var camp = camp_at(F64(second), aspect: desk)
  ask(edit camp, id)
  expect chores_until_taken(edit camp, id)[0].takes_down() == id
}

test "a rope that's asked for during the last look is in hand as soon as any other" {
  id = id_of(:rope, each(0..5))
  var camp = camp_at(5, aspect: desk)
  ask(edit camp, id)
  expect chores_until_taken(edit camp, id)[0] == :carry(id)
  expect camp.work_begins == 15 * ticks_per_second and camp.seconds() < 16.7
}

test "a piece that's covered waits for just what covers it, and not for the poles on the grass" {
  set_time_limit(3m)
  var camp = camp_at(160, aspect: desk)
  ask(edit camp, id_of(:chest, 2))
  begun = chores_until_taken(edit camp, id_of(:chest, 2))
  ahead = begun[..begun.find(:carry(id_of(:chest, 2))) else panic("nobody was sent")]
  kinds = ahead.filter_map(chore => chore.takes_down()).map(id => whole_yurt()[id].kind)
  expect kinds.size == ahead.size
  expect kinds == List.filled(6, Kind.pole) + [:crown, :door] + List.filled(5, Kind.lattice)
}

test "there's one ribbon, which only a standing piece can have, and asking again takes it off" {
  var camp = camp_at(58, aspect: desk)
  (loaded, carried) = (id_of(:rope, 0), id_of(:roof_felt, 0))
  (west, north_west) = (id_of(:roof_felt, 5), id_of(:roof_felt, 6))
  asks = [loaded, north_west, carried, west, loaded, west, north_west]
  for k, marked in [none, north_west, north_west, west, west, none, some(north_west)] {
    ask(edit camp, asks[k])
    expect camp.ribbon?.id == marked
  }
}

// All day long, from once in 17 seconds to once in each tick, the viewer asks for the next of some
// pieces. Each turn through them moves on to others of the same kinds.
data Asking { pause: u8, pieces: [(Kind, u8); 6] }

test "whatever is asked for, and however often, the family finishes, by hand and by the door" (
  start: Start,
  asking: Asking,
  whims: [Whim; 4],
) {
  set_time_limit(5m)
  var camp = start.camp()
  period = Int(asking.pause) * 4 + 1
  while not camp.is_packed() {
    if camp.ticks % period == 0 {
      count = camp.ticks / period
      (kind, number) = asking.pieces[count % 6]
      ask(edit camp, id_of(kind, Int(number) + count / 6))
    }

    expect_work_by_hand(edit camp, whims)
    if has_any_wall(camp) { expect_nobody_in_the_wall(camp) }
  }

  expect camp.yard.packing.loaded_count() == 84 and camp.ribbon is none
}

test "the family finishes for a viewer who always asks for the innermost piece, or the last pole" {
  set_time_limit(5m)
  kinds = each([Kind.rug, :chest], [Kind.pole, :pole], [Kind.door, :lattice])
  var camp = camp_at(0, aspect: desk)
  while not camp.is_packed() {
    waiting = chores_left(camp).filter_map(chore => chore.takes_down())
    wanted = waiting.last_where(id => kinds.has(camp.yard.packing.pieces[id].kind))
    if wanted is some(id) and camp.ribbon?.id != id { ask(edit camp, id) }
    expect_work_by_hand(edit camp, [])
    if has_any_wall(camp) { expect_nobody_in_the_wall(camp) }
  }

  expect camp.yard.packing.loaded_count() == 84
}

// What the page shows of it.

const silk = 0x1c8cf5

// These are on the roof, which is drawn above the floor.
const north_west_felt: Vec2 = vec2(-1.6, -3.6)
const west_felt: Vec2 = vec2(-2.3, -2.2)

fn words(tab: BrowserTab) -> Text { tab.texts(css(".asked")).join("") }

// Draws the picture, and counts the ribbon's pixels near each place.
fn silk_at(sight: Sight, places: [Vec2]) -> List<Int> {
  wait_unseen(sight.tab, 500ms)
  counts = places.map(at => sight.count(at + vec2(0, 0.25), vec2(1, 1.2), silk))
  sight.tab.set_gpu_drawing(false)
  counts
}

test "a tapped roof felt gets the ribbon and the words, until it's fetched ahead of its turn"
    with test_tabs {
  set_time_limit(10m)
  sight = Sight(paused_at(58))
  tab = sight.tab
  expect words(tab) == "" and silk_at(sight, [north_west_felt]) == [0]
  sight.tap(north_west_felt)
  expect words(tab) == "Asked for: a roof felt" and tab.value("Carts") == "east"
  expect silk_at(sight, [north_west_felt])[0] > 100

  var camp = camp_at(58, aspect: desk)
  camp.apply(:ask_for(Ribbon { id: 12, at: north_west_felt }))
  while camp.yard.packing.is_standing(12) { camp.tick() }
  :carried(adult) = camp.yard.packing.pieces[12].place else panic("nobody picked it up")

  // Left alone, it would stand until 1:17.
  expect camp.seconds() < 71
  tab.click("1×")
  wait(250ms * ((camp.ticks - 58 * 60 - 1) / 15))
  expect words(tab) == "Asked for: a roof felt"
  wait(250ms)
  tab.click("Pause")
  expect words(tab) == "" and silk_at(sight, [north_west_felt]) == [0]

  var sweep = List<Vec2>()
  while camp.yard.packing.pieces[12].place != :loaded {
    camp.tick()
    carrier = camp.workers[Int(adult)]
    if camp.ticks % 6 == 0 and carrier.is_on_a_route() and carrier.walker.at.length() > 6 {
      sweep.push(carrier.walker.at)
    }
  }

  expect camp.workers[Int(adult)].walker.distance_to(camp.yard.cart(:felts).walker.at) < 3
  tab.set_gpu_drawing(true)
  tab.click("8×")
  wait(2s)
  expect sweep.size > 20
  expect sweep.count(at => is_like(sight.colour_at(at), 0xfbf3dc)) > sweep.size / 2
}

test "a tap on another felt moves the ribbon, and a second tap there takes it off" with test_tabs {
  set_time_limit(10m)
  (sight, felts) = (Sight(paused_at(58)), [north_west_felt, west_felt])
  for at in felts { sight.tap(at) }
  expect words(sight.tab) == "Asked for: a roof felt"
  expect silk_at(sight, felts) is [0, on_the_west] and on_the_west > 100
  sight.tap(west_felt)
  expect words(sight.tab) == "" and silk_at(sight, felts) == [0, 0]
  expect sight.tab.value("Carts") == "east"
}

test "the northern chest can be asked for by the keys, and the day ends with all loaded"
    with test_tabs {
  set_time_limit(10m)
  sight = Sight(paused_at(222))
  tab = sight.tab
  for key in ["up", "up", "up", "enter"] { tab.press_in(css(".stage"), key) }
  wait(250ms)
  expect words(tab) == "Asked for: a chest" and silk_at(sight, [vec2(0, -2.3)])[0] > 100

  // The western one would have gone first, and it still stands when this one is picked up.
  tab.click("1×")
  while words(tab) != "" { wait(250ms) }
  tab.click("Pause")
  wait_unseen(tab, 500ms)
  expect sight.count(vec2(-2.2, -0.95), vec2(0.6, 0.4), 0xbd3440) > 10
  tab.set_gpu_drawing(false)
  skip_to_the_rain(tab)
  expect tab.is_visible("84 of 84 loaded")
}

test "a pole on the grass calls the carts, and a drag from the yurt only looks around"
    with test_tabs {
  set_time_limit(10m)
  sight = Sight(paused_at(196))
  (tab, camp) = (sight.tab, camp_at(196, aspect: desk))
  lying = camp.yard.laid.filter((id, _) => camp.yard.packing.pieces[id].place == :on_grass)
  pole = lying.values().min_by(at => at.x) else panic("every pole has been gathered")
  sight.tap(pole)
  expect words(tab) == "" and silk_at(sight, [pole]) == [0]
  expect tab.value("Carts") == Compass.nearest(pole.y.atan2(pole.x)).name
  expect tab.value("Carts") != "east"

  // This leans in by 1.25³, so the door's teal is then 4.7 below the middle.
  for _ in 0..3 { tab.press_in(css(".stage"), "+") }
  sight.drag(Vec2.zero(), vec2(8, 0), held: 0s)
  wait_unseen(tab, 500ms)
  expect words(tab) == ""
  expect [F32(0), 8].map(x => sight.count(vec2(x, 4.7), vec2(1, 1), 0x2a8f94) > 50) == [false, true]
}

test "on a phone, a finger can ask for a pole, and a pinch on it asks for nothing" with test_tabs {
  set_time_limit(10m)
  sight = Sight(paused_at(138, width: 390))
  (tab, packing) = (sight.tab, camp_at(138, aspect: sight.aspect()).yard.packing)
  poles = packing.pieces.filter(piece => piece.kind == :pole and piece.place == :standing)
  expect 20 < poles.size < 30
  pole = poles.min_by(piece => piece.bearing().sin()) else panic("no pole stands")
  at = direction(pole.bearing()) * 2.43 - vec2(0, 1.82)
  (x, y) = sight.pixel_of(at)

  tab.finger_down(css("canvas"), x, y)
  tab.finger_down(css("canvas"), x + 60.0, y, finger: 2)
  tab.finger_up()
  tab.finger_up(finger: 2)
  wait(250ms)
  expect words(tab) == ""

  tab.finger_down(css("canvas"), x.round(), y.round())
  tab.finger_up()
  wait(250ms)
  expect words(tab) == "Asked for: a roof pole" and silk_at(sight, [at])[0] > 30
}

test "the pointer shows when it's over a piece, and a hint tells of it once work has begun"
    with test_tabs {
  set_time_limit(10m)
  sight = Sight(paused_at(17))
  expect sight.tab.is_visible("Tap a piece of the home to have it fetched sooner.")
  for (at, classes) in [
    (vec2(-8, 0), "stage"),
    (west_felt, "stage piece"),
    (vec2(19, 5), "stage handle"),
  ] {
    sight.point_at(at)
    wait(250ms)
    expect sight.tab.attribute(css(".stage"), "class") == classes
  }
}

test "a right click asks for nothing and calls no cart, and a left click asks for what's under it"
    with test_tabs {
  set_time_limit(3m)
  tab = open_steppe()
  tab.set_gpu_drawing(false)
  tab.click("Pause")
  tab.right_click(css("canvas"))
  wait(250ms)
  expect words(tab) == "" and tab.value("Carts") == "east"
  for (x, y, piece) in [(290.0, 149.0, "the roof flap"), (270.0, 204.0, "a wall felt")] {
    tab.point_at(css("canvas"), x, y)
    tab.pointer_down()
    tab.pointer_up()
    wait(250ms)
    expect words(tab) == "Asked for: {piece}"
  }
}
