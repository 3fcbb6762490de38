// When Save can be used, and the files that it gives.
import shading { Vec2, vec2 }
import test_tabs { BrowserTab, TestColor, becomes_true, css, wait }
import ./helpers/days { camp_at, packed_camp }
import ./helpers/page {
  open_phone, open_steppe, open_window, save, skip_to_the_rain, slide_to, wait_unseen,
}
import ./helpers/png_file { Png }
import ./helpers/sight { Sight, shows, vividness }

with test_tabs

fn lean_in_on_a_corner(tab: BrowserTab) {
  tab.finger_down(css("canvas"), 10.0, 10.0)
  tab.finger_down(css("canvas"), 40.0, 30.0, finger: 2)
  tab.finger_move(css("canvas"), 160.0, 110.0, finger: 2)
  tab.finger_up()
  tab.finger_up(finger: 2)
  wait(250ms)
}

test "leaning in on a finished painting changes nothing in the file, and saving leaves the view" {
  set_time_limit(12m)
  tab = open_steppe()
  sight = Sight(tab)
  skip_to_the_rain(tab)
  wait_unseen(tab, 31s)
  tab.click("Pause")
  expect tab.is_visible("The rain has passed")
  (whole_view, whole_file) = (sight.colours_near(Vec2.zero(), 14), save(tab))

  lean_in_on_a_corner(tab)
  corner = sight.colours_near(Vec2.zero(), 14)
  expect corner != whole_view

  is_the_same_file = save(tab) == whole_file
  expect is_the_same_file and sight.colours_near(Vec2.zero(), 14) == corner

  tab.resize(390, 870)
  wait(250ms)
  is_still_the_same_file = save(tab) == whole_file
  expect is_still_the_same_file and whole_file.size > 100_000
}

test "in any window and any view, the file is the whole sheet, in its own shape and no less sharp" {
  set_time_limit(15m)
  tab = if each(true, false) { open_steppe() } else { open_phone() }
  at_first = Sight(tab)

  tab.click("Pause")
  skip_to_the_rain(tab)

  // Each sheet is left as it is, turned, stretched a little, and painted again for a sharper
  // screen.
  (width, height, ratio) = each((576, 570, 1.0), (390, 870, 1.0), (700, 650, 1.0), (440, 970, 1.5))
  tab.resize(width, height, pixel_ratio: ratio)
  wait(750ms)
  (sight, size) = (at_first.refitted(), at_first.size)
  shares = List.filled_by(144, k => vec2(F32(k % 12), F32(k / 12)) * 0.089 + 0.01)
  seen = shares.map(share => (share, sight.colour_at((share - 0.5) * size)))

  lean_in_on_a_corner(tab)
  expect seen.any(((share, colour)) => sight.colour_at((share - 0.5) * size) != colour)
  file = Png(save(tab))
  pixels = vec2(F32(file.width), F32(file.height))
  expect (pixels.x / size.x * size.y - pixels.y).abs() < 1.5
  expect pixels.x + 0.5 >= size.x * sight.scale * F32(ratio)

  // Where the scales differ, a pixel on the screen is a blend of several in the file.
  unlike = seen.count(((share, colour)) => {
    (x, y) = ((share.x * pixels.x).to_int_clamped(), (share.y * pixels.y).to_int_clamped())
    not is_a_blend_of(List.filled_by(9, k => file.colour_at(x + k % 3 - 1, y + k / 3 - 1)), colour)
  })

  expect unlike < 3
}

fn is_a_blend_of(parts: [TestColor], colour: TestColor) -> Bool {
  [(colour.r, parts.map(part => part.r)), (colour.b, parts.map(part => part.b))].all(
    ((level, levels)) => {
      levels.any(other => other <= level + 10) and levels.any(other => other >= level - 10)
    }
  )
}

test "a save that's asked for just as the picture goes is of that painting, once it's back" {
  set_time_limit(8m)
  tab = open_steppe()
  tab.click("Pause")
  skip_to_the_rain(tab)
  painting = save(tab)

  // The viewer moves on before the file has been made, and the GPU may go too.
  tab.click("Save the picture")
  frames_before_a_loss = each(none, some(0), some(1))
  if frames_before_a_loss is some(frames) {
    wait(250ms * frames)
    tab.lose_gpu(missing_for: 1s)
  }

  tab.click("Next camp")
  tab.click("Move on")

  expect becomes_true(10s, () => tab.is_visible("Autumn") and tab.downloads().size == 2)
  is_the_same_file = tab.downloads()[1].body == painting
  expect is_the_same_file and painting.size > 100_000
}

test "saving in the rain changes nothing in the painting, or in any frame" {
  set_time_limit(8m)
  frames = [false, true].map(saves => {
    tab = open_steppe()
    sight = Sight(tab)
    skip_to_the_rain(tab)
    wait_unseen(tab, 8s)
    if saves { tab.click("Save the picture") }
    colours = List.filled_by(4, _ => {
      wait(250ms)
      sight.colours_near(Vec2.zero(), 14)
    })

    expect not saves or becomes_true(5s, () => tab.downloads().size == 1)
    tab.close()
    colours
  })

  expect frames[0] == frames[1]
}

test "at the last second before the last knot, the file is the whole dry flower, with no rain" {
  set_time_limit(12m)
  tab = open_steppe()
  skip_to_the_rain(tab)
  wait_unseen(tab, 12s)
  slide_to(tab, (packed_camp().ticks - 1) / 60)
  lean_in_on_a_corner(tab)

  // The slider moves on again before the file has been made.
  tab.click("Save the picture")
  tab.type("The day", "5")
  expect becomes_true(5s, () => tab.downloads().size == 1)
  file = Png(tab.downloads()[0].body)
  expect (file.width, file.height) == (576, 360)

  // This runs from 18 metres west of the home to 5, where the rain had already been.
  petals = List.filled_by(156, k => file.colour_at(72 + k, 180))
  expect shows(petals, 0x33282c, slack: 40) and shows(petals, 0xfbf3dc)
  expect petals[..40].all(colour => colour.b < colour.r + 20)
}

test "the file is named for the page, and is at most twice as wide as it's high" {
  set_time_limit(5m)
  tab = open_window(1600, 600, 1.0)
  tab.click("Pause")
  file = Png(save(tab))
  expect tab.downloads()[0].name == "footsteps-before-the-rain.png"
  expect (file.width, file.height) == (1000, 500)
}

test "a pause holds the picture still, and it can be saved" {
  set_time_limit(5m)
  tab = open_steppe()
  sight = Sight(tab)
  tab.click("Pause")
  child = camp_at(0.5).play.child.walker.at - vec2(0, 0.6)
  before = sight.colours_near(child, 0.5)
  tab.click("Save the picture")
  wait(1s)
  expect shows(before, 0xe0447c) and sight.colours_near(child, 0.5) == before

  // A blank picture would pack into a few kilobytes.
  expect becomes_true(5s, () => tab.downloads().size == 1)
  expect tab.downloads()[0].body[1..].starts_with("PNG") and tab.downloads()[0].body.size > 100_000
}

test "during a repainting, the picture can be saved only if it has the latest drop" {
  set_time_limit(15m)
  (tab, at) = (open_steppe(), vec2(9, 0))
  sight = Sight(tab)
  skip_to_the_rain(tab)
  wait_unseen(tab, 4500ms)
  dry = sight.colours_near(at, 0.5).sum(vividness)
  sight.tap(at)
  wait_unseen(tab, 2s)
  tab.click("Pause")

  if each(true, false) {
    tab.lose_gpu(missing_for: 1s)
  } else {
    tab.resize(576, 570, pixel_ratio: 1.5)
  }

  for _ in 0..14 {
    is_wet = sight.colours_near(at, 0.5).sum(vividness) > dry * 5 / 4
    expect is_wet or tab.is_disabled("Save the picture")
    wait(250ms)
  }

  expect tab.is_enabled("Save the picture")
}
