// Whether what a hint tells of can be seen.
import shading { Vec2, vec2 }
import test_tabs { BoundingBox, BrowserTab, css, wait }
import ./camp { Camp }
import ./day { Day }
import ./looking { Sight, ask_and_answer, open_window, skip_to_the_rain, wait_unseen }
import ./parking { Outline }

with test_tabs

fn box_of(sight: Sight, north_west: Vec2, south_east: Vec2) -> BoundingBox {
  (x, y) = sight.pixel_of(north_west)
  (right, bottom) = sight.pixel_of(south_east)
  BoundingBox { x, y, width: right - x, height: bottom - y }
}

fn expect_all_in_sight(tab: BrowserTab, camp: Camp) {
  (sight, cloud) = (Sight(tab, camp.sheet.size), camp.cloud_at())
  expect sight.count(cloud, vec2(2, 1), 0x8494b8) > 10
  boxes = [box_of(sight, cloud - vec2(2.5, 1.5), cloud + vec2(2.5, 1.5))]
    + camp.yard.carts.map(cart => {
      outline = Outline(cart.walker.at, cart.facing)
      box_of(sight, vec2(outline.west, outline.north), vec2(outline.east, outline.south))
    })

  hint = tab.bounding_box(css(".hint"))
  expect boxes.filter(box => box.overlaps(hint)) == []
  expect ["Drag", "carts", "cloud"].all(word => tab.has_text(css(".hint"), word))
}

test "on a phone, the hint hides neither the carts in summer nor the southern cloud in spring" {
  set_time_limit(8m)
  tab = open_window(390, 800, 1.0, has_touch_screen: true)
  picture = tab.bounding_box(css("canvas"))
  aspect = F32(picture.width) / F32(picture.height)
  expect_all_in_sight(tab, Day(aspect).camp)

  tab.set_gpu_drawing(false)
  for _ in 0..2 {
    skip_to_the_rain(tab)
    ask_and_answer(tab, "Next camp", "Move on")
  }

  wait_unseen(tab, 500ms)
  expect tab.value("Storm") == "south"
  expect_all_in_sight(tab, Day(aspect).next(aspect).next(aspect).camp)
}
