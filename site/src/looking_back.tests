// Going back through the day, and comparing what's shown with what was first seen.
import shading { Vec2, vec2 }
import test_tabs { BrowserTab, TestColor, css, role, wait }
import ./camp { Camp }
import ./compass { Compass }
import ./day { Day, Wish }
import ./hand { Hand }
import ./helpers/days { bare_camp, camp_at, grant, packed_camp }
import ./helpers/page {
  finish_the_day, is_paused, open_steppe, save, skip_to_the_rain, slide_to, times,
  wait_until_painted,
}
import ./helpers/sight { Sight, is_like, shows }
import ./lens { Slide }

fn uv_of(at: Vec2) -> Vec2 { at / vec2(48, 30) + 0.5 }

fn finish(edit day: Day) { day.pass(600.0, 1) }

pub type Act =
  | wait(seconds: u8)
  | call_carts(Compass)
  | turn_storm(Compass)
  | drag_cart(to: (i8, i8))
  | touch(at: (i8, i8))
  | tap_the_yurt(at: (i8, i8))
  | let_go

fn place_of(spot: (i8, i8)) -> Vec2 { uv_of(vec2(F32(spot.0) / 6, F32(spot.1) / 9)) }

fn wishes_for(act: Act, day: Day) -> List<Wish> {
  match act {
    :wait(_) => []
    :call_carts(side) => [:gather_carts(side)]
    :turn_storm(side) => [:bring_storm_from(side)]
    :drag_cart(to) => [:press(uv_of(day.camp.yard.cart(:felts).walker.at)), :point(place_of(to))]
    :touch(at) => [:press(place_of(at)), :lift(true)]
    :tap_the_yurt(at) => [:press(uv_of(vec2(F32(at.0), F32(at.1)) / 32)), :lift(true)]
    :let_go => [:lift(false)]
  }
}

// A day, and a copy of each of its whole seconds as that first arrived.
pub data Diary { day: Day, seconds: List<Camp> }

pub fn Diary.new() -> Diary { Diary { day: Day(1.6), seconds: [Day(1.6).camp] } }

pub fn Diary.live(edit self, acts: [Act]) {
  for act in acts {
    grant(edit @day, wishes_for(act, @day))
    for _ in 0..(if act is :wait(seconds) { Int(seconds) * 30 } else { 17 }) {
      @day.pass(1.0 / 60.0, 1)
      if @day.camp.ticks == @seconds.size * 60 { @seconds.push(@day.camp) }
    }
  }
}

test "each second is just as it first was, whether it's slid to or replayed at any pace" (
  acts: [Act; 12],
  visits: [(u16, u8); 4],
) {
  set_time_limit(5m)
  var diary = Diary()
  diary.live([Act.wait(2)] + acts[..6] + [Act.wait(255), :wait(150)] + acts[6..])
  var day = copy diary.day
  last = day.camp.ticks / 60
  for (place, pace) in visits {
    second = place % last
    day.grant(:look_at(second), 1.6)
    expect day.shown() == diary.seconds[second]

    ahead = Int(pace) % 8 + 1
    if second + ahead < last {
      for _ in 0..4 { day.pass(0.25, ahead) }
      expect day.shown() == diary.seconds[second + ahead]
    }

    expect day.camp == diary.day.camp
  }

  day.grant(:look_at(last), 1.6)
  expect not day.is_looking_back() and day.shown() == diary.day.camp
}

test "a replay has the viewer's own moves and drops, when they were made" {
  var day = Day(1.6)
  day.pass(12.0, 1)
  day.grant(:gather_carts(:west), 1.6)
  day.pass(48.0, 1)
  grant(edit day, [:bring_storm_from(:south), :skip_to_rain])
  finish(edit day)
  for x in [0.2, 0.4, 0.7] {
    day.pass(5.0, 1)
    grant(edit day, [:press(vec2(F32(x), 0.5)), :lift(true)])
  }

  finish(edit day)
  day.grant(:look_at(0), 1.6)
  day.pass(1.5, 8)
  expect day.shown().yard.carts.all(cart => cart.walker.speed == 0)
  day.pass(0.125, 8)
  expect day.shown().yard.carts.all(cart => cart.walker.speed > 0 and cart.goal.x < 0)
  day.pass(0.75, 8)
  expect day.shown().is_looking()
  day.pass(0.125, 8)
  expect not day.shown().is_looking()
  day.pass(5.0, 8)
  expect Compass.nearest(day.shown().storm.bearing) == :north_west
  day.pass(0.125, 8)
  expect Compass.nearest(day.shown().storm.bearing) == :south

  day.grant(:skip_to_rain, 1.6)
  finish(edit day)
  expect day.is_looking_back() and day.shown().is_packed() and day.shown().beat() == 0
  for drops in 0..3 {
    day.pass(5.0, 1)
    expect day.shown().storm.sprinkle_count() == drops
  }

  finish(edit day)
  expect not day.is_looking_back() and day.camp.storm.sprinkles.keys() == [101, 201, 301]
}

test "whatever is tried while looking back, the day ends as if the slider was never touched" (
  tries: [(u8, Act); 6],
  replays: Bool,
) {
  set_time_limit(5m)
  var day = Day(1.6), untouched = Day(1.6)
  day.pass(100.4, 1)
  for (second, act) in tries {
    day.grant(:look_at(second % 100), 1.6)
    grant(edit day, wishes_for(act, day))
  }

  if not replays { day.grant(:look_at(100), 1.6) }
  finish(edit day)
  finish(edit untouched)
  expect day.shown() == untouched.camp
}

test "the slider ends a skip, and a skip from the past goes on through now to the rain" {
  var day = Day(1.6)
  day.grant(:skip_to_rain, 1.6)
  day.pass(0.5, 0)
  day.grant(:look_at(each(20, 50)), 1.6)
  day.pass(5.0, 0)
  expect day.camp.ticks == 50 * 60

  day.grant(:skip_to_rain, 1.6)
  day.pass(5.0, 0)
  expect not day.is_looking_back() and day.camp.is_packed() and day.camp.beat() == 0
}

test "the slider makes the hand let go, so that no drops fall from it afterward" {
  var day = Day(1.6)
  day.grant(:skip_to_rain, 1.6)
  finish(edit day)
  grant(edit day, [:press(vec2(0.7, 0.5)), :look_at(5), :lift(false), :look_at(1000)])
  day.pass(5.0, 1)
  expect day.camp.storm.sprinkle_count() == 1
}

test "the slider leaves the view as it is, and while looking back any drag looks around" {
  var day = Day(1.6)
  day.pass(30.0, 1)
  day.grant(:slide(Slide { at: Vec2.zero(), by: Vec2.zero(), scale: 2 }), 1.6)
  view = day.camera(1.6)
  day.grant(:look_at(3), 1.6)
  expect day.camera(1.6) == view

  // This begins on the cloud.
  (from, to) = (vec2(0.12, 0.3), vec2(0.02, 0.3))
  grant(edit day, [:press(from), :slide(Slide { at: to, by: to - from, scale: 1 }), :point(to)])
  expect (day.camera(1.6).top_left - vec2(-21.6, -15)).length() < 0.01
}

// The hand comes down on a cart, the cloud, the grass or the yurt, moves, and stays a while before
// it lifts.
data Gesture { after: u8, target: u8, to: (i8, i8), lasting: u8, is_tap: Bool, only_rests: Bool }

test "whatever the hand does, a camp that retraces the day is the same at every tick" (
  gestures: [Gesture; 8],
  starts_in_the_rain: Bool,
) {
  set_time_limit(3m)
  var camp = bare_camp(), hand = Hand()
  while starts_in_the_rain and not camp.is_packed() { camp.tick() }
  var again = copy camp
  for gesture in gestures {
    for _ in 0..Int(gesture.after) * 3 { tick_both(edit camp, edit again) }
    places = camp.yard.carts.map(cart => cart.walker.at)
      + [camp.cloud_at(), vec2(-9, 4), vec2(-2, -2), vec2(0, 2.4)]
    at = places[gesture.target % 7]
    if gesture.only_rests { hand.rest(at, camp) } else { hand.press(at, edit camp) }
    hand.move_to(vec2(F32(gesture.to.0), F32(gesture.to.1)) / 5, edit camp)
    for _ in 0..gesture.lasting {
      hand.hold(edit camp)
      tick_both(edit camp, edit again)
    }

    hand.lift(gesture.is_tap, edit camp)
    tick_both(edit camp, edit again)
    expect again == camp
  }
}

fn tick_both(edit camp: Camp, edit again: Camp) {
  camp.tick()
  again.retrace(camp)
  expect again.yard == camp.yard and again.work_begins == camp.work_begins
  expect again.ribbon == camp.ribbon
}

fn view_of(sight: Sight) -> List<TestColor> { sight.colours_near(Vec2.zero(), 14) }

test "a finished day can be seen at 0:10 but not touched, and comes back as it was, at rest"
    with test_tabs {
  set_time_limit(15m)
  tab = open_steppe()
  sight = Sight(tab)
  wait(9400ms)
  tab.click("Pause")
  (first_file, first_view) = (save(tab), view_of(sight))
  skip_to_the_rain(tab)
  finish_the_day(tab)
  (painting, last_view) = (save(tab), view_of(sight))

  tab.click("1×")
  slide_to(tab, 10)
  expect is_paused(tab) and times(tab).starts_with("0:10 / ")
  expect tab.texts(css("hgroup span")) == ["Taking a last look", "0 of 84 loaded"]
  expect tab.is_disabled("Carts") and tab.is_disabled("Storm")
  expect is_like(sight.colour_at(vec2(0, -2.45)), 0xe2651f)
  expect not shows(sight.colours_along(vec2(5, 0), vec2(12, 0)), 0xfbf3dc)

  sight.drag(camp_at(0.5).yard.cart(:felts).walker.at - vec2(0, 1), vec2(-17, 7))
  sight.tap(vec2(-8, -8))
  is_as_it_first_was = save(tab) == first_file
  expect is_as_it_first_was and view_of(sight) == first_view and tab.value("Carts") == "east"

  // On the way back, each frame shows one moment or the other.
  tab.click("Back to now")
  for _ in 0..3 {
    wait(250ms)
    expect [first_view, last_view].has(view_of(sight))
  }

  is_the_painting = save(tab) == painting
  expect is_the_painting and view_of(sight) == last_view and is_paused(tab)
  expect tab.is_disabled("Back to now")

  // Five more minutes add nothing to the slider, but a drop does.
  end = times(tab)
  tab.set_gpu_drawing(false)
  tab.click("8×")
  wait(38s)
  expect times(tab) == end
  sight.tap(vec2(9, 0))
  expect times(tab) > end and tab.is_disabled("Back to now")
}

test "a replay at 8× has the viewer's moves and drops, and ends in the same picture"
    with test_tabs {
  set_time_limit(20m)
  tab = open_steppe()
  wait(11400ms)
  tab.type("Carts", "west")
  tab.click("8×")
  wait(6s)
  tab.type("Storm", "south")
  skip_to_the_rain(tab)
  for x in [-15, 0, 15] {
    wait(1s)
    Sight(tab).tap(vec2(F32(x), 11))
  }

  finish_the_day(tab)
  painting = save(tab)

  tab.press_in("The day", "home")
  tab.click("8×")
  wait(1500ms)
  expect tab.value("The day") == "12" and tab.value("Carts") == "east"
  wait(750ms)
  expect tab.value("Carts") == "west" and tab.texts(role(:status)) == ["Taking a last look"]
  wait(250ms)
  expect tab.value("The day") == "20" and tab.texts(role(:status)) == ["Unwinding the ropes"]
  wait(5s)
  expect tab.value("The day") == "60" and tab.value("Storm") == "north_west"
  wait(250ms)
  expect tab.value("Storm") == "south"

  skip_to_the_rain(tab)
  finish_the_day(tab)
  is_the_painting = save(tab) == painting
  expect is_the_painting and tab.is_disabled("Back to now")
}

// Lives on to a whole second, the last twelve of them at 1× if it's to be `slowly`.
fn live_until(tab: BrowserTab, second: Int, slowly: Bool) {
  ahead = second - (tab.value("The day").to_int() else panic("the slider has no value"))
  at_one = if slowly { 12 } else { 0 }
  tab.click("8×")
  wait(125ms * (ahead - at_one))
  tab.click("1×")
  wait(1s * at_one)
  tab.click("Pause")
  expect tab.value("The day") == "{second}"
}

test "a moment is the same at 1× or 8×, from earlier or later, and after a lost GPU"
    with test_tabs {
  set_time_limit(25m)
  moments = [121, packed_camp().ticks / 60 + 10]
  var firsts = List<List<u8>>()
  for slowly in [true, false] {
    tab = open_steppe()
    wait(400ms)
    for k, second in moments {
      live_until(tab, second, slowly)
      expect tab.texts(role(:status)) == [["Drawing out the roof poles", "Here comes the rain"][k]]
      if slowly { firsts.push(save(tab)) } else { expect_to_save(tab, firsts[k]) }
    }

    if not slowly {
      live_until(tab, moments[1] + 4, false)
      for k, second in moments {
        for from in [second + 3, second - 1] {
          slide_to(tab, from)
          slide_to(tab, second)
          expect_to_save(tab, firsts[k])
        }

        before = times(tab)
        tab.lose_gpu(missing_for: 1s)
        wait(1s)
        wait_until_painted(tab)
        expect_to_save(tab, firsts[k])
        expect times(tab) == before
      }
    }

    tab.close()
  }
}

fn expect_to_save(tab: BrowserTab, file: [u8]) {
  is_the_same_file = save(tab) == file
  expect is_the_same_file and file.size > 100_000
}
