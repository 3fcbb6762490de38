// Measures the bar and the hints in windows of many sizes, with and without a touch screen.
import shading { Vec2, vec2 }
import test_tabs { BoundingBox, BrowserTab, becomes_true, css, role, wait }
import ./helpers/page { ask_and_answer, open_window, skip_to_the_rain }
import ./helpers/sight { Sight }

with test_tabs

// The day is played in the smallest window, where it's quickest.
const smallest: (Int, Int) = (320, 568)

// Phones, tablets and desks, the narrowest window of each of the bar's layouts, and a sweep.
const windows: List<(Int, Int)> = [
  smallest,
  (390, 800),
  (667, 331),
  (1101, 800),
  (1180, 820),
  (640, 560),
  (761, 560),
] + List.filled_by(16, k => (330 + k * k * 5, 560))

// The cloud and the carts can be at any edge of the picture, so the hints have to keep off it too.
// Returns the picture's box in each window.
fn expect_a_whole_bar(tab: BrowserTab, hints: Int) -> List<BoundingBox> {
  tab.resize(620, 560)
  roomy = tab.bounding_box("Storm").width
  pictures = windows.map(((width, height)) => {
    tab.resize(width, height)
    picture = tab.bounding_box(css("canvas"))
    boxes =
      tab.bounding_boxes(css(".hint, footer :is(button, select, input, .time, h1, p:not(:empty))"))
    outside = boxes.filter(box => {
      box.x < 0.0
        or box.x + box.width > F64(width)
        or box.y < picture.height
        or box.y + box.height > F64(height)
    })

    overlapping = boxes.filter(box => boxes.count(other => other.overlaps(box)) > 1)
    is_cut_off = tab.overflows_horizontally(css("footer, footer :is(div, h1, p, label, button)"))
    expect (width, outside, overlapping, is_cut_off) == (width, [], [], false)

    // A select that's squeezed cuts its words short without overflowing.
    expect boxes.size >= 15 and tab.bounding_box("Storm").width >= roomy
    expect tab.texts(css(".hint")).count(words => words.ends_with(".")) >= hints
    picture
  })

  tab.resize(smallest.0, smallest.1)
  pictures
}

fn ask_for(tab: BrowserTab, at: Vec2, name: Str) {
  Sight(tab).finger_down(at)
  tab.finger_up()
  wait(250ms)
  expect tab.is_visible("Asked for: {name}")
}

test "all day, each control, word and hint is whole and off the picture, which keeps its size" {
  set_time_limit(15m)
  has_touch_screen = each(false, true)
  tab = open_window(smallest.0, smallest.1, 1.0, has_touch_screen: has_touch_screen)
  tab.set_gpu_drawing(false)

  // The keyboard has a hint of its own.
  tab.press("tab")
  pictures = expect_a_whole_bar(tab, 2)
  for k, (width, height) in windows {
    bar = if width > 1100 { 100 } else if width > 760 { 140 } else { 210 }
    if not has_touch_screen { expect pictures[k].height == F64(height - bar) }
  }

  // With the last two, the bar says the longest things that it can.
  for (words, at, piece, hints) in [
    ("Unwinding the ropes", vec2(-1.6, -3.6), "a roof felt", 1),
    ("Drawing out the roof poles", vec2(-1.6, 2.2), "a lattice wall", 0),
    ("Loading the chests and rugs", vec2(-1.6, 0.6), "a rug", 0),
  ] {
    tab.click("8×")
    expect becomes_true(30s, () => tab.is_visible(words))
    tab.click("Pause")
    ask_for(tab, at, piece)
    tab.press_in(css(".stage"), "left")
    expect expect_a_whole_bar(tab, hints) == pictures
  }

  skip_to_the_rain(tab)
  tab.click("8×")
  expect becomes_true(10s, () => tab.is_visible("The rain has passed"))
  expect expect_a_whole_bar(tab, 1) == pictures
  ask_and_answer(tab, "Rain again", "Go back")
  expect expect_a_whole_bar(tab, 1) == pictures
  tab.lose_gpu()
  wait(250ms)
  expect tab.count(role(:alert)) == 1 and expect_a_whole_bar(tab, 1) == pictures
}
