// Whether the bar and its hints fit, in windows of many sizes, with and without a touch screen.
import shading { Vec2, vec2 }
import test_tabs { BoundingBox, BrowserTab, becomes_true, css, open_tab, role, wait }
import ./helpers/days { packed_camp }
import ./helpers/page { ask_and_answer, open_window, paused_at, skip_to_the_rain, slide_to }
import ./helpers/sight { Sight }

with test_tabs

// The day is played in the smallest window, where it's quickest.
const smallest: (Int, Int) = (320, 568)

// Phones, tablets and desks, the narrowest window of each of the bar's layouts, and a sweep.
const windows: List<(Int, Int)> = [
  smallest,
  (390, 800),
  (667, 331),
  (1101, 800),
  (1180, 820),
  (640, 560),
  (761, 560),
] + List.filled_by(16, k => (330 + k * k * 5, 560))

// The cloud and the carts can be at any edge of the picture, so the hints have to keep off it too.
// Returns the picture's box in each window.
fn expect_a_whole_bar(tab: BrowserTab, hints: Int) -> List<BoundingBox> {
  tab.resize(620, 560)
  roomy = tab.bounding_box("Storm").width
  pictures = windows.map(((width, height)) => {
    tab.resize(width, height)
    picture = tab.bounding_box(css("canvas"))
    boxes =
      tab.bounding_boxes(css(".hint, footer :is(button, select, input, .time, h1, p:not(:empty))"))
    outside = boxes.filter(box => {
      box.x < 0.0
        or box.x + box.width > F64(width)
        or box.y < picture.height
        or box.y + box.height > F64(height)
    })

    overlapping = boxes.filter(box => boxes.count(other => other.overlaps(box)) > 1)
    is_cut_off = tab.overflows_horizontally(css("footer, footer :is(div, h1, p, label, button)"))
    expect (width, outside, overlapping, is_cut_off) == (width, [], [], false)

    // A select that's squeezed cuts its words short without overflowing.
    expect boxes.size >= 15 and tab.bounding_box("Storm").width >= roomy
    expect tab.texts(css(".hint")).count(words => words.ends_with(".")) >= hints
    picture
  })

  tab.resize(smallest.0, smallest.1)
  pictures
}

fn ask_for(tab: BrowserTab, at: Vec2, name: Str) {
  Sight(tab).finger_down(at)
  tab.finger_up()
  wait(250ms)
  expect tab.is_visible("Asked for: {name}")
}

test "all day, each control, word and hint is whole and off the picture, which keeps its size" {
  set_time_limit(15m)
  has_touch_screen = each(false, true)
  tab = open_window(smallest.0, smallest.1, 1.0, has_touch_screen: has_touch_screen)
  tab.set_gpu_drawing(false)

  // The keyboard has a hint of its own.
  tab.press("tab")
  pictures = expect_a_whole_bar(tab, 2)
  for k, (width, height) in windows {
    bar = if width > 1100 { 100 } else if width > 760 { 140 } else { 210 }
    if not has_touch_screen { expect pictures[k].height == F64(height - bar) }
  }

  // With the last two, the bar says the longest things that it can.
  for (words, at, piece, hints) in [
    ("Unwinding the ropes", vec2(-1.6, -3.6), "a roof felt", 1),
    ("Drawing out the roof poles", vec2(-1.6, 2.2), "a lattice wall", 0),
    ("Loading the chests and rugs", vec2(-1.6, 0.6), "a rug", 0),
  ] {
    tab.click("8×")
    expect becomes_true(30s, () => tab.is_visible(words))
    tab.click("Pause")
    ask_for(tab, at, piece)
    tab.press_in(css(".stage"), "left")
    expect expect_a_whole_bar(tab, hints) == pictures
  }

  skip_to_the_rain(tab)
  tab.click("8×")
  expect becomes_true(10s, () => tab.is_visible("The rain has passed"))
  expect expect_a_whole_bar(tab, 1) == pictures
  ask_and_answer(tab, "Rain again", "Go back")
  expect expect_a_whole_bar(tab, 1) == pictures
  tab.lose_gpu()
  wait(250ms)
  expect tab.count(role(:alert)) == 1 and expect_a_whole_bar(tab, 1) == pictures
}

test "the controls fit a phone" {
  set_time_limit(3m)
  tab = open_tab("/")
  tab.resize(360, 700)
  expect not tab.overflows_horizontally(css("footer, footer .row"))
}

test "at 390 by 800 every control is in sight, and the picture keeps its size" {
  set_time_limit(8m)
  tab = open_window(390, 800, 1.0)
  tab.set_gpu_drawing(false)
  picture = tab.bounding_box(css("canvas"))
  skip_to_the_rain(tab)
  for second in [100, packed_camp().ticks / 60] {
    slide_to(tab, second)
    expect tab.bounding_box(css("canvas")) == picture
    boxes = tab.bounding_boxes(css("footer :is(button, select, input, .time, hgroup)"))
    expect boxes.size == 14 and not tab.overflows_horizontally(css("footer, footer .row, .slider"))
    for k, box in boxes {
      expect box.x >= 0.0 and box.x + box.width <= 390.0
      expect box.y >= picture.height and box.y + box.height <= 800.0
      expect boxes[..k].all(other => not other.overlaps(box))
    }
  }

  ask_and_answer(tab, "Rain again", "Go back")
  expect tab.is_visible("Move the cloud, and then choose a pace.")
  expect tab.bounding_box(css("canvas")) == picture
}

test "on a phone, the picture and the bar keep their places when a piece is asked for" {
  set_time_limit(10m)
  tab = paused_at(138, width: 390)
  targets = [css("canvas"), css(".onward"), css(".segmented"), css(".timeline"), css("h1")]
  boxes = targets.map(target => tab.bounding_box(target))
  ask_for(tab, vec2(0.62, -4.17), "a roof pole")
  expect targets.map(target => tab.bounding_box(target)) == boxes
  expect boxes[0].height == 590.0 and boxes.all(box => box.y + box.height <= 800.0)
  expect not tab.overflows_horizontally(css("footer, footer .row, hgroup p"))
}
