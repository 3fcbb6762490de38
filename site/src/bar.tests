// Measures the bar in windows of many sizes, with and without a touch screen.
import shading { Vec2, vec2 }
import test_tabs { BoundingBox, BrowserTab, becomes_true, css, wait }
import ./day { Day }
import ./looking { Sight, open_window, skip_to_the_rain }

with test_tabs

// The day is played in the smallest window, where it's quickest.
const smallest: (Int, Int) = (320, 568)

// Phones, tablets and desks, the narrowest window of each of the bar's layouts, and a sweep.
const windows: List<(Int, Int)> = [
  smallest,
  (390, 800),
  (667, 331),
  (1101, 800),
  (1180, 820),
  (640, 560),
  (761, 560),
] + List.filled_by(16, k => (330 + k * k * 5, 560))

// Returns the picture's box in each window.
fn expect_a_whole_bar(tab: BrowserTab) -> List<BoundingBox> {
  tab.resize(620, 560)
  roomy = tab.bounding_box("Storm").width
  pictures = windows.map(((width, height)) => {
    tab.resize(width, height)
    picture = tab.bounding_box(css("canvas"))
    boxes = tab.bounding_boxes(css("footer :is(button, select, input, .time, h1, p:not(:empty))"))
    outside = boxes.filter(box => {
      box.x < 0.0
        or box.x + box.width > F64(width)
        or box.y < picture.height
        or box.y + box.height > F64(height)
    })

    overlapping = boxes.filter(box => boxes.count(other => other.overlaps(box)) > 1)
    is_cut_off = tab.overflows_horizontally(css("footer, footer :is(div, h1, p, label, button)"))
    expect (width, outside, overlapping, is_cut_off) == (width, [], [], false)

    // A select that's squeezed cuts its words short without overflowing.
    expect boxes.size >= 15 and tab.bounding_box("Storm").width >= roomy
    picture
  })

  tab.resize(smallest.0, smallest.1)
  pictures
}

fn ask_for(tab: BrowserTab, at: Vec2, name: Str) {
  box = tab.bounding_box(css("canvas"))
  (x, y) = Sight(tab, Day(F32(box.width / box.height)).camp.sheet.size).pixel_of(at)
  tab.finger_down(css("canvas"), x, y)
  tab.finger_up()
  wait(250ms)
  expect tab.is_visible("Asked for: {name}")
}

test "all day, every control and word is whole and in sight, and the picture keeps its size" {
  set_time_limit(10m)
  has_touch_screen = each(false, true)
  tab = open_window(smallest.0, smallest.1, 1.0, has_touch_screen: has_touch_screen)
  tab.set_gpu_drawing(false)
  pictures = expect_a_whole_bar(tab)
  for k, (width, height) in windows {
    bar = if width > 1100 { 100 } else if width > 760 { 140 } else { 210 }
    if not has_touch_screen { expect pictures[k].height == F64(height - bar) }
  }

  ask_for(tab, vec2(-1.6, -3.6), "a roof felt")
  expect expect_a_whole_bar(tab) == pictures

  // These are the longest things that it says.
  tab.click("8×")
  for (words, at, piece) in [
    ("Drawing out the roof poles", vec2(-1.6, 2.2), "a lattice wall"),
    ("Loading the chests and rugs", vec2(-1.6, 0.6), "a rug"),
  ] {
    expect becomes_true(30s, () => tab.is_visible(words))
    tab.click("Pause")
    ask_for(tab, at, piece)
    expect expect_a_whole_bar(tab) == pictures
    tab.click("8×")
  }

  skip_to_the_rain(tab)
  expect becomes_true(10s, () => tab.is_visible("The rain has passed"))
  expect expect_a_whole_bar(tab) == pictures
}
