// How the day's time goes: its pace, a pause, a skip and a hidden tab.
import test_tabs { css, role, wait }
import ./helpers/days { grant }
import ./helpers/page { open_steppe, times }

test "time goes at the pace that's asked for" {
  var day = Day(1.6)
  day.pass(2.0, 0)
  expect day.camp.ticks == 0
  day.pass(2.0, 3)
  expect day.camp.ticks == 360
}

test "frames that come a little early or late still get their ticks evenly" {
  frames_per_tick = each(1, 2)
  var day = Day(1.6)
  for frame in 1..=600 {
    jitter = [-0.001, 0.002, -0.001][frame % 3]
    day.pass(1.0 / F64(60 * frames_per_tick) + jitter, 1)
    expect day.camp.ticks == frame / frames_per_tick
  }
}

test "skipping stops at the last knot, and makes just the marks that watching would" {
  var skipped = Day(1.6), watched = Day(1.6)
  skipped.grant(:skip_to_rain, 1.6)
  skipped.pass(60.0, 1)
  while not watched.camp.is_packed() { watched.pass(0.01, 1) }
  expect skipped.camp.beat() == 0 and skipped.camp.marks == watched.camp.marks
}

test "the clock stops once the paper is dry and the family has gone, until a drop is added" {
  var day = Day(1.6)
  day.grant(:skip_to_rain, 1.6)
  for _ in 0..2 { day.pass(60.0, 1) }
  end = day.camp.ticks
  day.pass(300.0, 1)
  expect day.camp.ticks == end

  grant(edit day, [:press(vec2(0.7, 0.5)), :lift(true)])
  day.pass(1.0, 1)
  expect day.camp.ticks == end + 60
  day.pass(300.0, 1)
  expect (day.camp.ticks - end) / 60 == 16
}

test "a second press of Pause goes on at 1×, whatever the pace was" with test_tabs {
  set_time_limit(3m)
  tab = open_steppe()
  tab.set_gpu_drawing(false)
  for button in ["8×", "Pause", "Pause"] { tab.click(button) }
  expect times(tab) == "0:00 / 0:00" and tab.texts(css("[aria-pressed=true]")) == ["1×"]
  wait(4s)
  expect times(tab) == "0:04 / 0:04"
}

test "a minute in a hidden tab counts as half a second" with test_tabs {
  set_time_limit(3m)
  tab = open_steppe()
  tab.set_gpu_drawing(false)
  wait(5s)
  expect times(tab) == "0:05 / 0:05"
  tab.hide()
  wait(1m)
  tab.show()
  wait(500ms)
  expect times(tab) == "0:06 / 0:06" and tab.texts(role(:status)) == ["Taking a last look"]
}
