// Going back through the day, without a picture.
import shading { Vec2, vec2 }
import ./camp { Camp }
import ./compass { Compass }
import ./day { Day, Wish }
import ./hand { Hand }
import ./helpers/days { bare_camp, grant }
import ./lens { Slide }
import ./report { Report }

fn uv_of(at: Vec2) -> Vec2 { at / vec2(48, 30) + 0.5 }

fn finish(edit day: Day) { day.pass(600.0, 1) }

type Act =
  | wait(seconds: u8)
  | call_carts(Compass)
  | turn_storm(Compass)
  | drag_cart(to: (i8, i8))
  | touch(at: (i8, i8))
  | tap_the_yurt(at: (i8, i8))
  | let_go

fn place_of(spot: (i8, i8)) -> Vec2 { uv_of(vec2(F32(spot.0) / 6, F32(spot.1) / 9)) }

fn wishes_for(act: Act, day: Day) -> List<Wish> {
  match act {
    :wait(_) => []
    :call_carts(side) => [:gather_carts(side)]
    :turn_storm(side) => [:bring_storm_from(side)]
    :drag_cart(to) => [:press(uv_of(day.camp.yard.cart(:felts).walker.at)), :point(place_of(to))]
    :touch(at) => [:press(place_of(at)), :lift(true)]
    :tap_the_yurt(at) => [:press(uv_of(vec2(F32(at.0), F32(at.1)) / 32)), :lift(true)]
    :let_go => [:lift(false)]
  }
}

// A day, and a copy of each of its whole seconds as that first arrived.
data Diary { day: Day, seconds: List<Camp> }

fn Diary.new() -> Diary { Diary { day: Day(1.6), seconds: [Day(1.6).camp] } }

fn Diary.live(edit self, acts: [Act]) {
  for act in acts {
    grant(edit @day, wishes_for(act, @day))
    for _ in 0..(if act is :wait(seconds) { Int(seconds) * 30 } else { 17 }) {
      @day.pass(1.0 / 60.0, 1)
      if @day.camp.ticks == @seconds.size * 60 { @seconds.push(@day.camp) }
    }
  }
}

test "each second is just as it first was, whether it's slid to or replayed at any pace" (
  acts: [Act; 12],
  visits: [(u16, u8); 4],
) {
  set_time_limit(5m)
  var diary = Diary()
  diary.live([Act.wait(2)] + acts[..6] + [Act.wait(255), :wait(150)] + acts[6..])
  var day = copy diary.day
  last = day.camp.ticks / 60
  for (place, pace) in visits {
    second = place % last
    day.grant(:look_at(second), 1.6)
    expect day.shown() == diary.seconds[second]

    ahead = Int(pace) % 8 + 1
    if second + ahead < last {
      for _ in 0..4 { day.pass(0.25, ahead) }
      expect day.shown() == diary.seconds[second + ahead]
    }

    expect day.camp == diary.day.camp
  }

  day.grant(:look_at(last), 1.6)
  expect not day.is_looking_back() and day.shown() == diary.day.camp
}

test "a replay has the viewer's own moves and drops, when they were made" {
  var day = Day(1.6)
  day.pass(12.0, 1)
  day.grant(:gather_carts(:west), 1.6)
  day.pass(48.0, 1)
  grant(edit day, [:bring_storm_from(:south), :skip_to_rain])
  finish(edit day)
  for x in [0.2, 0.4, 0.7] {
    day.pass(5.0, 1)
    grant(edit day, [:press(vec2(F32(x), 0.5)), :lift(true)])
  }

  finish(edit day)
  day.grant(:look_at(0), 1.6)
  day.pass(1.5, 8)
  expect day.shown().yard.carts.all(cart => cart.walker.speed == 0)
  day.pass(0.125, 8)
  expect day.shown().yard.carts.all(cart => cart.walker.speed > 0 and cart.goal.x < 0)
  day.pass(0.75, 8)
  expect day.shown().is_looking()
  day.pass(0.125, 8)
  expect not day.shown().is_looking()
  day.pass(5.0, 8)
  expect Compass.nearest(day.shown().storm.bearing) == :north_west
  day.pass(0.125, 8)
  expect Compass.nearest(day.shown().storm.bearing) == :south

  day.grant(:skip_to_rain, 1.6)
  finish(edit day)
  expect day.is_looking_back() and day.shown().is_packed() and day.shown().beat() == 0
  for drops in 0..3 {
    day.pass(5.0, 1)
    expect day.shown().storm.sprinkle_count() == drops
  }

  finish(edit day)
  expect not day.is_looking_back() and day.camp.storm.sprinkles.keys() == [101, 201, 301]
}

test "whatever is tried while looking back, the day ends as if the slider was never touched" (
  tries: [(u8, Act); 6],
  replays: Bool,
) {
  set_time_limit(5m)
  var day = Day(1.6), untouched = Day(1.6)
  day.pass(100.4, 1)
  for (second, act) in tries {
    day.grant(:look_at(second % 100), 1.6)
    grant(edit day, wishes_for(act, day))
  }

  if not replays { day.grant(:look_at(100), 1.6) }
  finish(edit day)
  finish(edit untouched)
  expect day.shown() == untouched.camp
}

test "the slider ends a skip, and a skip from the past goes on through now to the rain" {
  var day = Day(1.6)
  day.grant(:skip_to_rain, 1.6)
  day.pass(0.5, 0)
  day.grant(:look_at(each(20, 50)), 1.6)
  day.pass(5.0, 0)
  expect day.camp.ticks == 50 * 60

  day.grant(:skip_to_rain, 1.6)
  day.pass(5.0, 0)
  expect not day.is_looking_back() and day.camp.is_packed() and day.camp.beat() == 0
}

test "the slider makes the hand let go, so that no drops fall from it afterward" {
  var day = Day(1.6)
  day.grant(:skip_to_rain, 1.6)
  finish(edit day)
  grant(edit day, [:press(vec2(0.7, 0.5)), :look_at(5), :lift(false), :look_at(1000)])
  day.pass(5.0, 1)
  expect day.camp.storm.sprinkle_count() == 1
}

test "the slider leaves the view as it is, and while looking back any drag looks around" {
  var day = Day(1.6)
  day.pass(30.0, 1)
  day.grant(:slide(Slide { at: Vec2.zero(), by: Vec2.zero(), scale: 2 }), 1.6)
  view = day.camera(1.6)
  day.grant(:look_at(3), 1.6)
  expect day.camera(1.6) == view

  // This begins on the cloud.
  (from, to) = (vec2(0.12, 0.3), vec2(0.02, 0.3))
  grant(edit day, [:press(from), :slide(Slide { at: to, by: to - from, scale: 1 }), :point(to)])
  expect (day.camera(1.6).top_left - vec2(-21.6, -15)).length() < 0.01
}

test "after a change, the day is the one that the viewer would have had by acting so at first" (
  first: [Act; 6],
  second: [Act; 6],
  place: u16,
) {
  set_time_limit(5m)
  var diary = Diary()
  diary.live([Act.wait(2)] + first + [Act.wait(255), :wait(200)] + first)
  from = place % (diary.seconds.size - 1)
  diary.day.grant(:look_at(from), 1.6)
  diary.day.change(:from_tick(from * 60))
  diary.seconds.truncate(from + 1)
  expect not diary.day.is_looking_back() and diary.day.camp == diary.seconds[from]

  // Nothing of the old day comes back, however the new one is looked at.
  diary.live(second + [Act.wait(40)])
  for at in max(from - 1, 0)..diary.seconds.size - 1 by 7 {
    diary.day.grant(:look_at(at), 1.6)
    expect diary.day.shown() == diary.seconds[at]
  }
}

test "a change can be made partway through a second, but not from a moment that has gone" {
  var day = Day(1.6)
  day.pass(30.0, 1)
  day.grant(:look_at(10), 1.6)
  day.pass(0.5, 1)
  shown = copy day.shown()
  day.change(:from_tick(Report(day).past_tick else panic("it isn't looking back")))
  expect day.camp == shown and shown.ticks == 630

  day.change(:from_tick(20 * 60))
  day.change(:rain_again)
  expect day.camp == shown and day.changes == 1
}

test "raining again goes back to the last whole second before the last knot, with a hint" {
  var day = Day(1.6), knot = 0
  day.grant(:gather_carts(Compass.all[each(0..8)]), 1.6)
  while not day.camp.is_packed() {
    day.pass(1.0 / 60.0, 1)
    knot += 1
  }

  grant(edit day, [:press(vec2(0.7, 0.5)), :lift(true)])
  day.pass(each(0.0, 40.0), 1)
  day.grant(:look_at(each(5, 1000)), 1.6)
  day.change(:rain_again)
  expect day.camp.ticks % 60 == 0 and knot - 60 <= day.camp.ticks < knot
  expect day.shown().storm.sprinkle_count() == 0 and not day.shown().is_packed()

  day.grant(:bring_storm_from(:east), 1.6)
  expect Report(day).hint?.words == "Move the cloud, and then choose a pace."
  day.pass(1.0, 1)
  expect Report(day).hint is none and Report(day).storm == :east and day.camp.last_knot() == knot
}

// The hand comes down on a cart, the cloud, the grass or the yurt, moves, and stays a while before
// it lifts.
data Gesture { after: u8, target: u8, to: (i8, i8), lasting: u8, is_tap: Bool, only_rests: Bool }

test "whatever the hand does, a camp that retraces the day is the same at every tick" (
  gestures: [Gesture; 8],
  starts_in_the_rain: Bool,
) {
  set_time_limit(3m)
  var camp = bare_camp(), hand = Hand()
  while starts_in_the_rain and not camp.is_packed() { camp.tick() }
  var again = copy camp
  for gesture in gestures {
    for _ in 0..Int(gesture.after) * 3 { tick_both(edit camp, edit again) }
    places = camp.yard.carts.map(cart => cart.walker.at)
      + [camp.cloud_at(), vec2(-9, 4), vec2(-2, -2), vec2(0, 2.4)]
    at = places[gesture.target % 7]
    if gesture.only_rests { hand.rest(at, camp) } else { hand.press(at, edit camp) }
    hand.move_to(vec2(F32(gesture.to.0), F32(gesture.to.1)) / 5, edit camp)
    for _ in 0..gesture.lasting {
      hand.hold(edit camp)
      tick_both(edit camp, edit again)
    }

    hand.lift(gesture.is_tap, edit camp)
    tick_both(edit camp, edit again)
    expect again == camp
  }
}

fn tick_both(edit camp: Camp, edit again: Camp) {
  camp.tick()
  again.retrace(camp)
  expect again.yard == camp.yard and again.work_begins == camp.work_begins
  expect again.ribbon == camp.ribbon
}
