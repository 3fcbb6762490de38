// Painting the day another way, by "Change it from here" and "Rain again".
import shading { vec2 }
import test_tabs { BrowserTab, css, wait }
import ./compass { Compass }
import ./day { Day }
import ./helpers/days { grant, packed_camp }
import ./helpers/page {
  ask_and_answer, finish_the_day, is_paused, open_steppe, save, skip_to_the_rain, slide_to, times,
  wait_until_painted,
}
import ./helpers/png_file { Png }
import ./helpers/sight { Sight, difference, is_like, shows }
import ./hints { hint_words }
import ./looking_back { Act, Diary }
import ./report { Report }

test "a no keeps the whole day, and a yes at 0:05 leaves no trace of the old flower"
    with test_tabs {
  set_time_limit(15m)
  files = [true, false].map(changes => {
    tab = open_steppe()
    sight = Sight(tab)
    wait(4400ms)
    if changes {
      skip_to_the_rain(tab)
      wait(5s)
      slide_to(tab, 5)
      whole_day = times(tab)
      ask_and_answer(tab, "Change it from here", "Keep it")
      expect times(tab) == whole_day and whole_day.starts_with("0:05 / 4:")
      ask_and_answer(tab, "Change it from here", "Change it")
      expect is_paused(tab) and tab.count(css(".knot")) == 0
    }

    expect times(tab) == "0:05 / 0:05" and tab.is_disabled("Rain again")
    tab.type("Carts", "west")
    if not changes { tab.click("Pause") }
    skip_to_the_rain(tab)
    expect shows(sight.colours_along(vec2(-21, -3), vec2(-17, -3)), 0x33282c, slack: 40)
    expect not shows(sight.colours_along(vec2(17, -3), vec2(21, -3)), 0x33282c, slack: 40)
    tab.click("8×")
    wait(750ms)
    tab.click("Pause")
    file = save(tab)
    tab.close()
    file
  })

  is_the_same_file = files[0] == files[1]
  expect is_the_same_file
}

test "a yes during a replay cuts the day where the question was asked" with test_tabs {
  set_time_limit(5m)
  tab = open_steppe()
  tab.set_gpu_drawing(false)
  wait(12s)
  slide_to(tab, 3)
  tab.click("3×")
  wait(1s)
  tab.click("Change it from here")
  wait(4s)
  expect tab.is_visible("Change the day from 0:06?")
  tab.click("Change it")
  wait(2s)
  expect times(tab) == "0:06 / 0:06" and tab.is_enabled("Carts")
}

// How many places of two pixels by two are just as they were when dry, though they had some tone.
// The storm's shadow lies on a different side in each of the dry pictures.
fn dry_specks(wet: Png, dry_ones: [Png]) -> Int {
  var count = 0
  for dry in dry_ones {
    for y in 0..wet.height - 1 {
      for x in 0..wet.width - 1 {
        is_speck = [(x, y), (x + 1, y), (x, y + 1), (x + 1, y + 1)].all(((u, v)) => {
          before = dry.colour_at(u, v)
          not is_like(before, 0xf7f1e3) and difference(before, wet.colour_at(u, v)) < 6
        })

        if is_speck { count += 1 }
      }
    }
  }

  count
}

// How much the green changes over a third of a metre from north to south, on average, in the
// columns between these. Only bands that run from east to west add up to much.
fn banding(painting: Png, left: Int, right: Int) -> F64 {
  var total = 0
  for y in 40..320 {
    steps = List.filled_by(
      right - left,
      k => painting.colour_at(left + k, y).g - painting.colour_at(left + k, y + 4).g,
    )
    total += steps.sum().abs()
  }

  F64(total) / F64(280 * (right - left))
}

// Paints from the dry flower on, with one drop of the viewer's own.
fn finish_with_a_drop(tab: BrowserTab) -> List<u8> {
  tab.click("1×")
  wait(1500ms)
  Sight(tab).tap(vec2(0, 12))
  finish_the_day(tab)
  save(tab)
}

test "one flower under a west wind and an east one trails each way, and neither has a dry speck"
    with test_tabs {
  set_time_limit(25m)
  tab = open_steppe()
  tab.type("Storm", "west")
  skip_to_the_rain(tab)
  wait(1s)
  slide_to(tab, (packed_camp().ticks - 1) / 60)
  (flower, time) = (save(tab), times(tab)[..4] + "")
  tab.click("Back to now")
  from_the_west = Png(finish_with_a_drop(tab))

  ask_and_answer(tab, "Rain again", "Go back")
  is_the_same_flower = save(tab) == flower
  expect is_the_same_flower and times(tab) == "{time} / {time}"
  tab.type("Storm", "east")
  wait(250ms)
  dry_ones = [Png(flower), Png(save(tab))]
  second_file = finish_with_a_drop(tab)
  from_the_east = Png(second_file)
  expect (dry_specks(from_the_west, dry_ones), dry_specks(from_the_east, dry_ones)) == (0, 0)

  // Each is streaked on its lee side, and smooth on the other.
  for (left, lee, weather) in [
    (40, from_the_east, from_the_west),
    (470, from_the_west, from_the_east),
  ] {
    expect banding(lee, left, left + 70) > max(8.0, banding(weather, left, left + 70) * 2.0)
  }

  // Nothing of the first rain is found on the way back through the second.
  slide_to(tab, packed_camp().ticks / 60 + 5)
  tab.click("Back to now")
  wait_until_painted(tab)
  is_the_second_painting = save(tab) == second_file
  expect is_the_second_painting
}

test "after a change, the day is the one that the viewer would have had by acting so at first" (
  first: [Act; 6],
  second: [Act; 6],
  place: u16,
) {
  set_time_limit(5m)
  var diary = Diary()
  diary.live([Act.wait(2)] + first + [Act.wait(255), :wait(200)] + first)
  from = place % (diary.seconds.size - 1)
  diary.day.grant(:look_at(from), 1.6)
  diary.day.change(:from_tick(from * 60))
  diary.seconds.truncate(from + 1)
  expect not diary.day.is_looking_back() and diary.day.camp == diary.seconds[from]

  // Nothing of the old day comes back, however the new one is looked at.
  diary.live(second + [Act.wait(40)])
  for at in max(from - 1, 0)..diary.seconds.size - 1 by 7 {
    diary.day.grant(:look_at(at), 1.6)
    expect diary.day.shown() == diary.seconds[at]
  }
}

test "a change can be made partway through a second, but not from a moment that has gone" {
  var day = Day(1.6)
  day.pass(30.0, 1)
  day.grant(:look_at(10), 1.6)
  day.pass(0.5, 1)
  shown = copy day.shown()
  day.change(:from_tick(Report(day).past_tick else panic("it isn't looking back")))
  expect day.camp == shown and shown.ticks == 630

  day.change(:from_tick(20 * 60))
  day.change(:rain_again)
  expect day.camp == shown and day.changes == 1
}

test "raining again goes back to the last whole second before the last knot, with a hint" {
  var day = Day(1.6), knot = 0
  day.grant(:gather_carts(Compass.all[each(0..8)]), 1.6)
  while not day.camp.is_packed() {
    day.pass(1.0 / 60.0, 1)
    knot += 1
  }

  grant(edit day, [:press(vec2(0.7, 0.5)), :lift(true)])
  day.pass(each(0.0, 40.0), 1)
  day.grant(:look_at(each(5, 1000)), 1.6)
  day.change(:rain_again)
  expect day.camp.ticks % 60 == 0 and knot - 60 <= day.camp.ticks < knot
  expect day.shown().storm.sprinkle_count() == 0 and not day.shown().is_packed()

  day.grant(:bring_storm_from(:east), 1.6)
  expect hint_words(day) == "Move the cloud, and then choose a pace."
  day.pass(1.0, 1)
  expect Report(day).hint is none and Report(day).storm == :east and day.camp.last_knot() == knot
}
