// Looks at the trails that the wind leaves, in a window of 1000 by 700.
import shading { vec2 }
import test_tabs { BrowserTab, TestColor, wait }
import ./helpers/page { open_window, skip_to_the_rain, wait_unseen }
import ./helpers/sight { Sight }

with test_tabs

fn finished_under(tab: BrowserTab, storm_from: Str) -> Sight {
  tab.type("Storm", storm_from)
  skip_to_the_rain(tab)
  tab.click("8×")
  wait_unseen(tab, 6s)
  expect tab.is_visible("The rain has passed")
  Sight(tab)
}

// For a line across some trails, this is how light their cores are.
fn lightness_of_trails(colours: [TestColor]) -> Int {
  colours.map(colour => colour.g).sorted()[colours.size / 10]
}

// And this is how much they stand out from the paper between them.
fn contrast(colours: [TestColor]) -> Int {
  List.filled_by(colours.size - 2, k => (colours[k].g - colours[k + 2].g).abs()).sum()
    / colours.size
}

// Each line is farther downwind than the last.
fn expect_plain_trails_that_fade(lines: [List<TestColor>]) {
  expect contrast(lines[0]) >= 12
  for k in 1..lines.size {
    expect lightness_of_trails(lines[k]) > lightness_of_trails(lines[k - 1]) + 5
  }

  expect contrast(lines[lines.size - 1]) < 7
}

test "a storm from the south leaves trails that fade to the top, and petals that aren't brown" {
  set_time_limit(20m)
  tab = open_window(1000, 700, 1.0)
  tab.set_gpu_drawing(false)
  skip_to_the_rain(tab)
  tab.click("Next camp")
  tab.set_gpu_drawing(true)
  tab.click("Move on")
  wait(500ms)
  tab.type("Carts", "north")
  sight = finished_under(tab, "south")

  // The ropes reach to -13.3, and only their trails lie beyond that.
  for y in [F32(-13.7), -14, -14.4] {
    row = sight.colours_along(vec2(-22, y), vec2(22, y), per_metre: 10)
    expect row.count(colour => colour.g < 70) < 5
  }

  rows = [F32(-11), -12, -13, -13.7, -14.4].list()
  expect_plain_trails_that_fade(
    rows.map(y => sight.colours_along(vec2(-21, y), vec2(-15, y), per_metre: 10))
  )
  expect contrast(sight.colours_along(vec2(-21, 12), vec2(-15, 12), per_metre: 10)) < 7

  petal = [F32(-10.2), -10.7, -11.2, -11.7].flat_map(
    y => sight.colours_along(vec2(-11, y), vec2(-7.5, y), per_metre: 10)
  )
  expect petal.count(colour => colour.r > 215 and colour.r > colour.b + 60) > petal.size * 85 / 100
}

test "a storm from the west leaves plain trails to the east, which fade too" {
  set_time_limit(20m)
  sight = finished_under(open_window(1000, 700, 1.0), "west")
  columns = [F32(22), 23, 24, 25, 26].list()
  expect_plain_trails_that_fade(
    columns.map(x => sight.colours_along(vec2(x, -10), vec2(x, 5), per_metre: 10))
  )
  expect contrast(sight.colours_along(vec2(-22, -10), vec2(-22, 5), per_metre: 10)) < 7
}
