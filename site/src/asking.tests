// Taps the pieces of the home on the page, and reads back the ribbon and the bar.
import shading { Vec2, direction, vec2 }
import test_tabs { BrowserTab, css, wait }
import ./camp { Ribbon }
import ./compass { Compass }
import ./helpers/days { camp_at, desk }
import ./helpers/page { open_steppe, paused_at, skip_to_the_rain, wait_unseen }
import ./helpers/sight { Sight, is_like }

with test_tabs

const silk = 0x1c8cf5

// These are on the roof, which is drawn above the floor.
const north_west_felt: Vec2 = vec2(-1.6, -3.6)
const west_felt: Vec2 = vec2(-2.3, -2.2)

fn words(tab: BrowserTab) -> Text { tab.texts(css(".asked")).join("") }

// Draws the picture, and counts the ribbon's pixels near each place.
fn silk_at(sight: Sight, places: [Vec2]) -> List<Int> {
  wait_unseen(sight.tab, 500ms)
  counts = places.map(at => sight.count(at + vec2(0, 0.25), vec2(1, 1.2), silk))
  sight.tab.set_gpu_drawing(false)
  counts
}

test "a tapped roof felt gets the ribbon and the words, until it's fetched ahead of its turn" {
  set_time_limit(10m)
  sight = Sight(paused_at(58))
  tab = sight.tab
  expect words(tab) == "" and silk_at(sight, [north_west_felt]) == [0]
  sight.tap(north_west_felt)
  expect words(tab) == "Asked for: a roof felt" and tab.value("Carts") == "east"
  expect silk_at(sight, [north_west_felt])[0] > 100

  var camp = camp_at(58, aspect: desk)
  camp.apply(:ask_for(Ribbon { id: 12, at: north_west_felt }))
  while camp.yard.packing.is_standing(12) { camp.tick() }
  :carried(adult) = camp.yard.packing.pieces[12].place else panic("nobody picked it up")

  // Left alone, it would stand until 1:17.
  expect camp.seconds() < 71
  tab.click("1×")
  wait(250ms * ((camp.ticks - 58 * 60 - 1) / 15))
  expect words(tab) == "Asked for: a roof felt"
  wait(250ms)
  tab.click("Pause")
  expect words(tab) == "" and silk_at(sight, [north_west_felt]) == [0]

  var sweep = List<Vec2>()
  while camp.yard.packing.pieces[12].place != :loaded {
    camp.tick()
    carrier = camp.workers[Int(adult)]
    if camp.ticks % 6 == 0 and carrier.is_on_a_route() and carrier.walker.at.length() > 6 {
      sweep.push(carrier.walker.at)
    }
  }

  expect camp.workers[Int(adult)].walker.distance_to(camp.yard.cart(:felts).walker.at) < 3
  tab.set_gpu_drawing(true)
  tab.click("8×")
  wait(2s)
  expect sweep.size > 20
  expect sweep.count(at => is_like(sight.colour_at(at), 0xfbf3dc)) > sweep.size / 2
}

test "a tap on another felt moves the ribbon, and a second tap there takes it off" {
  set_time_limit(10m)
  (sight, felts) = (Sight(paused_at(58)), [north_west_felt, west_felt])
  for at in felts { sight.tap(at) }
  expect words(sight.tab) == "Asked for: a roof felt"
  expect silk_at(sight, felts) is [0, on_the_west] and on_the_west > 100
  sight.tap(west_felt)
  expect words(sight.tab) == "" and silk_at(sight, felts) == [0, 0]
  expect sight.tab.value("Carts") == "east"
}

test "the northern chest can be asked for by the keys, and the day ends with all loaded" {
  set_time_limit(10m)
  sight = Sight(paused_at(222))
  tab = sight.tab
  for key in ["up", "up", "up", "enter"] { tab.press_in(css(".stage"), key) }
  wait(250ms)
  expect words(tab) == "Asked for: a chest" and silk_at(sight, [vec2(0, -2.3)])[0] > 100

  // The western one would have gone first, and it still stands when this one is picked up.
  tab.click("1×")
  while words(tab) != "" { wait(250ms) }
  tab.click("Pause")
  wait_unseen(tab, 500ms)
  expect sight.count(vec2(-2.2, -0.95), vec2(0.6, 0.4), 0xbd3440) > 10
  tab.set_gpu_drawing(false)
  skip_to_the_rain(tab)
  expect tab.is_visible("84 of 84 loaded")
}

test "a pole on the grass calls the carts, and a drag from the yurt only looks around" {
  set_time_limit(10m)
  sight = Sight(paused_at(196))
  (tab, camp) = (sight.tab, camp_at(196, aspect: desk))
  lying = camp.yard.laid.filter((id, _) => camp.yard.packing.pieces[id].place == :on_grass)
  pole = lying.values().min_by(at => at.x) else panic("every pole has been gathered")
  sight.tap(pole)
  expect words(tab) == "" and silk_at(sight, [pole]) == [0]
  expect tab.value("Carts") == Compass.nearest(pole.y.atan2(pole.x)).name
  expect tab.value("Carts") != "east"

  // This leans in by 1.25³, so the door's teal is then 4.7 below the middle.
  for _ in 0..3 { tab.press_in(css(".stage"), "+") }
  sight.drag(Vec2.zero(), vec2(8, 0), held: 0s)
  wait_unseen(tab, 500ms)
  expect words(tab) == ""
  expect [F32(0), 8].map(x => sight.count(vec2(x, 4.7), vec2(1, 1), 0x2a8f94) > 50) == [false, true]
}

test "on a phone, a finger can ask for a pole, and a pinch on it asks for nothing" {
  set_time_limit(10m)
  sight = Sight(paused_at(138, width: 390))
  (tab, packing) = (sight.tab, camp_at(138, aspect: sight.aspect()).yard.packing)
  poles = packing.pieces.filter(piece => piece.kind == :pole and piece.place == :standing)
  expect 20 < poles.size < 30
  pole = poles.min_by(piece => piece.bearing().sin()) else panic("no pole stands")
  at = direction(pole.bearing()) * 2.43 - vec2(0, 1.82)
  (x, y) = sight.pixel_of(at)

  tab.finger_down(css("canvas"), x, y)
  tab.finger_down(css("canvas"), x + 60.0, y, finger: 2)
  tab.finger_up()
  tab.finger_up(finger: 2)
  wait(250ms)
  expect words(tab) == ""

  tab.finger_down(css("canvas"), x.round(), y.round())
  tab.finger_up()
  wait(250ms)
  expect words(tab) == "Asked for: a roof pole" and silk_at(sight, [at])[0] > 30
}

test "the pointer shows when it's over a piece, and a hint tells of it once work has begun" {
  set_time_limit(10m)
  sight = Sight(paused_at(17))
  expect sight.tab.is_visible("Tap a piece of the home to have it fetched sooner.")
  for (at, classes) in [
    (vec2(-8, 0), "stage"),
    (west_felt, "stage piece"),
    (vec2(19, 5), "stage handle"),
  ] {
    sight.point_at(at)
    wait(250ms)
    expect sight.tab.attribute(css(".stage"), "class") == classes
  }
}

test "a right click asks for nothing and calls no cart, and a left click asks for what's under it" {
  set_time_limit(3m)
  tab = open_steppe()
  tab.set_gpu_drawing(false)
  tab.click("Pause")
  tab.right_click(css("canvas"))
  wait(250ms)
  expect words(tab) == "" and tab.value("Carts") == "east"
  for (x, y, piece) in [(290.0, 149.0, "the roof flap"), (270.0, 204.0, "a wall felt")] {
    tab.point_at(css("canvas"), x, y)
    tab.pointer_down()
    tab.pointer_up()
    wait(250ms)
    expect words(tab) == "Asked for: {piece}"
  }
}
