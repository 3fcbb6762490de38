// When each hint is shown, and whether what it tells of can be seen.
import shading { Vec2, vec2 }
import test_tabs { BoundingBox, BrowserTab, css, wait }
import ./camp { Camp }
import ./helpers/page { ask_and_answer, open_steppe, open_window, skip_to_the_rain, wait_unseen }
import ./helpers/sight { Sight }
import ./parking { Outline }
import ./report { Report, as_time }

pub fn hint_words(day: Day) -> Str? { Report(day).hint.map(hint => words_of(hint)) }

fn box_of(sight: Sight, north_west: Vec2, south_east: Vec2) -> BoundingBox {
  (x, y) = sight.pixel_of(north_west)
  (right, bottom) = sight.pixel_of(south_east)
  BoundingBox { x, y, width: right - x, height: bottom - y }
}

fn expect_all_in_sight(tab: BrowserTab, camp: Camp) {
  (sight, cloud) = (Sight(tab), camp.cloud_at())
  expect sight.count(cloud, vec2(2, 1), 0x8494b8) > 10
  boxes = [box_of(sight, cloud - vec2(2.5, 1.5), cloud + vec2(2.5, 1.5))]
    + camp.yard.carts.map(cart => {
      outline = Outline(cart.walker.at, cart.facing)
      box_of(sight, vec2(outline.west, outline.north), vec2(outline.east, outline.south))
    })

  hint = tab.bounding_box(css(".hint"))
  expect boxes.filter(box => box.overlaps(hint)) == []
  expect ["Drag", "carts", "cloud"].all(word => tab.has_text(css(".hint"), word))
}

test "on a phone, the hint hides neither the carts in summer nor the southern cloud in spring"
    with test_tabs {
  set_time_limit(8m)
  tab = open_window(390, 800, 1.0, has_touch_screen: true)
  aspect = Sight(tab).aspect()
  expect_all_in_sight(tab, Day(aspect).camp)

  tab.set_gpu_drawing(false)
  for _ in 0..2 {
    skip_to_the_rain(tab)
    ask_and_answer(tab, "Next camp", "Move on")
  }

  wait_unseen(tab, 500ms)
  expect tab.value("Storm") == "south"
  expect_all_in_sight(tab, Day(aspect).next(aspect).next(aspect).camp)
}

test "left alone, there's no hint from 0:25 until the rain passes, and then one for 12 seconds" {
  // Each change in the hint, and the time on the clock when it came.
  var day = Day(1.6), changes = List<(Text, Text)>()
  while not day.camp.is_at_rest() {
    words = hint_words(day) else ""
    if changes.last()?.1 != words { changes.push((as_time(Report(day).second()), words)) }
    day.pass(1.0 / 60.0, 1)
  }

  expect changes[2..]
    == [("0:25", ""), ("4:45", "Touch the painting to add a little more rain."), ("4:57", "")]
}

test "the bar shows the hint about more rain as the rain passes, and then takes it away"
    with test_tabs {
  set_time_limit(8m)
  tab = open_steppe()
  tab.set_gpu_drawing(false)
  skip_to_the_rain(tab)
  tab.click("8×")
  while tab.is_visible("Here comes the rain") {
    expect tab.texts(css(".hints .hint")) == []
    wait(250ms)
  }

  expect tab.texts(css(".hints .hint")) == ["Touch the painting to add a little more rain."]
  wait(1500ms)
  expect tab.texts(css(".hints .hint")) == []
}

test "for ten seconds after work begins, a hint tells of tapping a piece" {
  var day = Day(1.6), seconds = List<Int>()
  delay = each(0, 5)
  day.pass(F64(7 + delay), 1)
  day.grant(:gather_carts(:west), 1.6)
  for _ in 0..300 {
    day.pass(1.0, 1)
    if hint_words(day) == "Tap a piece of the home to have it fetched sooner." {
      seconds.push(day.camp.ticks / 60)
    }
  }

  expect seconds == List.filled_by(10, k => 15 + delay + k)
}
