import test_tabs { css, role, wait }
import ./helpers/days { grant }
import ./helpers/page { open_steppe, times }
import ./report { Report }

test "time goes at the pace that's asked for" {
  var day = Day(1.6)
  day.pass(2.0, 0)
  expect day.camp.ticks == 0
  day.pass(2.0, 3)
  expect day.camp.ticks == 360
}

test "skipping stops at the last knot, and makes just the marks that watching would" {
  var skipped = Day(1.6), watched = Day(1.6)
  skipped.grant(:skip_to_rain, 1.6)
  skipped.pass(60.0, 1)
  while not watched.camp.is_packed() { watched.pass(0.01, 1) }
  expect skipped.camp.beat() == 0 and skipped.camp.marks == watched.camp.marks
}

test "each touch that's made during a pause becomes a drop" {
  var day = Day(1.6)
  day.grant(:skip_to_rain, 1.6)
  day.pass(60.0, 1)
  for uv in [vec2(0.75, 0.5), vec2(0.5, 0.75)] {
    grant(edit day, [:press(uv), :lift(true)])
    day.pass(1.0, 0)
  }

  places = day.camp.storm.drops(1).map(drop => drop.at)
  expect places.has(vec2(12, 0)) and places.has(vec2(0, 7.5))
}

// These are as on a map, with y running down the page.
table way_to(side: Compass) -> Vec2 {
  :north      => vec2(0, -1)
  :north_east => vec2(1, -1)
  :east       => vec2(1, 0)
  :south_east => vec2(1, 1)
  :south      => vec2(0, 1)
  :south_west => vec2(-1, 1)
  :west       => vec2(-1, 0)
  :north_west => vec2(-1, -1)
}

fn lies_to(side: Compass, at: Vec2) -> Bool {
  at.normalize_or_zero().dot(way_to(side).normalize_or_zero()) > 0.98
}

test "the bar sends the carts to the side that's chosen, and then says so" {
  (side, aspect) = (Compass.all[each(0..8)], F32(each(0.5, 1.0, 2.0)))
  var day = Day(aspect)
  day.grant(:gather_carts(side), aspect)
  expect Report(day).carts == side and Report(day).storm == Report(Day(aspect)).storm

  day.pass(20.0, 1)
  places = day.camp.yard.carts.map(cart => cart.walker.at)
  expect lies_to(side, places[1]) and lies_to(side, places[0] + places[2])
  expect places.all(at => (at - places[1]).length() < 7)
}

test "the bar brings the cloud and the rain from the side that's chosen, and then says so" {
  (side, aspect) = (Compass.all[each(0..8)], F32(each(0.5, 1.0, 2.0)))
  var day = Day(aspect)
  day.grant(:bring_storm_from(side), aspect)
  expect Report(day).storm == side and Report(day).carts == Report(Day(aspect)).carts
  expect lies_to(side, day.camp.cloud_at()) and lies_to(side, -day.camp.storm.wind())
}

test "after leaning in, a tap calls the carts to the grass that's under it" {
  var day = Day(1.6)

  // This leaves the sheet's north-west quarter in view.
  day.grant(:slide(Slide { at: Vec2.zero(), by: Vec2.zero(), scale: 2 }), 1.6)
  grant(edit day, [:press(vec2(0.5, 0.5)), :lift(true)])
  expect (day.camp.yard.cart(:timber).goal - vec2(-12, -7.5)).length() < 0.01
}

test "after leaning in, dragging the cloud moves it alone, and dragging the grass moves the view" {
  var day = Day(1.6)
  day.grant(:slide(Slide { at: Vec2.zero(), by: Vec2.zero(), scale: 2 }), 1.6)
  drag(edit day, vec2(0.12, 0.3), vec2(0.5, 0.2))
  expect day.camera(1.6).top_left == vec2(-24, -15)
  expect (day.camp.cloud_at() - vec2(-12.2, -12.2)).length() < 0.01

  drag(edit day, vec2(0.75, 0.75), vec2(0.25, 0.75))
  expect day.camera(1.6).top_left == vec2(-12, -15)
  expect (day.camp.cloud_at() - vec2(-12.2, -12.2)).length() < 0.01
}

fn drag(edit day: Day, from: Vec2, to: Vec2) {
  slide = Slide { at: to, by: to - from, scale: 1 }
  grant(edit day, [:press(from), :slide(slide), :point(to), :lift(false)])
}

// How far the ropes' loops reach to the west and to the east. The way to the cart is left out.
fn reach_of_ropes(camp: Camp) -> (F32, F32) {
  loops = camp.marks.filter(mark => mark.pigment == :horsehair and mark.to.pressure > 0.9)
  places = loops.map(mark => mark.to.at.x).sorted()
  (-places[0], places[places.size - 1])
}

test "carts that are sent west at 12 seconds draw the ropes' loops west" {
  var day = Day(1.6)
  day.pass(12.0, 1)
  day.grant(:gather_carts(:west), 1.6)
  day.grant(:skip_to_rain, 1.6)
  day.pass(60.0, 1)
  (west, east) = reach_of_ropes(day.camp)
  expect west > east + 3
}

test "the clock stops once the paper is dry and the family has gone, until a drop is added" {
  var day = Day(1.6)
  day.grant(:skip_to_rain, 1.6)
  for _ in 0..2 { day.pass(60.0, 1) }
  end = day.camp.ticks
  day.pass(300.0, 1)
  expect day.camp.ticks == end

  grant(edit day, [:press(vec2(0.7, 0.5)), :lift(true)])
  day.pass(1.0, 1)
  expect day.camp.ticks == end + 60
  day.pass(300.0, 1)
  expect (day.camp.ticks - end) / 60 == 16
}

test "after leaning in, a drag from the yurt moves the view, and asks for nothing" {
  var day = Day(1.6)
  day.grant(:slide(Slide { at: vec2(0.5, 0.5), by: Vec2.zero(), scale: 2 }), 1.6)
  day.grant(:point(vec2(0.5, 0.5)), 1.6)
  expect day.hand.over(day.camp) is :piece(_)
  drag(edit day, vec2(0.5, 0.5), vec2(0.25, 0.5))
  expect day.camera(1.6).top_left == vec2(-6, -7.5)
  expect day.camp.ribbon is none and day.camp.yard == Day(1.6).camp.yard
}

test "a second press of Pause goes on at 1×, whatever the pace was" with test_tabs {
  set_time_limit(3m)
  tab = open_steppe()
  tab.set_gpu_drawing(false)
  for button in ["8×", "Pause", "Pause"] { tab.click(button) }
  expect times(tab) == "0:00 / 0:00" and tab.texts(css("[aria-pressed=true]")) == ["1×"]
  wait(4s)
  expect times(tab) == "0:04 / 0:04"
}

test "a minute in a hidden tab counts as half a second" with test_tabs {
  set_time_limit(3m)
  tab = open_steppe()
  tab.set_gpu_drawing(false)
  wait(5s)
  expect times(tab) == "0:05 / 0:05"
  tab.hide()
  wait(1m)
  tab.show()
  wait(500ms)
  expect times(tab) == "0:06 / 0:06" and tab.texts(role(:status)) == ["Taking a last look"]
}
