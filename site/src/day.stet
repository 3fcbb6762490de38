// A camp as the viewer meets it: how fast its time goes, and what can be asked of it.
import shading { Camera2d, Vec2, direction, vec2 }
import ./camp { Bookmark, Camp }
import ./compass { Compass }
import ./hand { Hand }
import ./lens { Lens, Slide }
import ./milestones { Milestones }
import ./palette { Season }
import ./sheet { Sheet }
import ./walker { ticks_per_second }

// Skipping to the rain plays the rest of the work as a time lapse of a few seconds.
const skipping_pace = 100

// A frame lasts about one tick, or half of one on a fast screen. Counted from 0, the ticks that are
// due would hover at a whole number, and the least jitter would give one frame none and the next
// two. So the count starts this far into a tick, which keeps it clear on both sorts of screen.
const head_start = 0.25

// Looking back starts from a bookmark, and lives the day again from there.
const ticks_between_bookmarks = 5 * ticks_per_second
const most_bookmarks = 64

// A pointer's place runs from (0, 0) to (1, 1) across the canvas. A finger presses in two steps: it
// rests, and later takes hold. To look at the last whole second that has been reached is to come
// back to now.
pub type Wish =
  | rest(Vec2)
  | take_hold
  | press(Vec2)
  | point(Vec2)
  | lift(is_tap: Bool)
  | slide(Slide)
  | gather_carts(Compass)
  | bring_storm_from(Compass)
  | skip_to_rain
  | look_at(second: Int)

// Where the day is cut short, to be painted another way.
pub type Change = from_tick(Int) | rain_again

// `camp` is at the latest moment, and `past` at the one that the viewer is looking back on.
// `number` counts the camps, from 1, and `changes` the times that this one has been cut short.
pub type Day {
  pub readonly camp: Camp,
  pub readonly number: Int = 1,
  pub readonly season: Season = :summer,
  pub readonly hand: Hand = Hand(),
  pub readonly changes: Int = 0,
  pub readonly is_about_to_rain_again: Bool = false,
  past: Camp? = none,
  bookmarks: Milestones<Bookmark>,
  lens: Lens = Lens(),
  is_skipping: Bool = false,
  ticks_due: F64 = head_start,
}
  // No wish, and no time that passes, loses any of the painting.
  claim every method except [change] { @camp.keeps_painting_of(old @camp) }
  // Nothing that's done while looking back touches the day itself. Time may pass on through now.
  claim every method except [pass, change] {
    if old @is_looking_back() { identical(@camp, old @camp) }
  }

// The carts start at one end of the sheet, and the storm at the other.
pub fn Day.new(aspect: F32) -> Day {
  carts_at = if aspect < 1 { vec2(5, 19) } else { vec2(19, 6) }
  day_of(Camp(Sheet(aspect), carts_at, if aspect < 1 { 4.3 } else { 3.6 }, 1))
}

fn day_of(take camp: Camp) -> Day {
  Day { bookmarks: Milestones(camp.bookmark(), ticks_between_bookmarks, most_bookmarks), camp }
}

pub fn Day.is_looking_back(self) -> Bool { @past is not none }

pub fn Day.shown(self) -> read Camp {
  if @past is some(past) { past } else { @camp }
}

// `aspect` is the canvas's width over its height.
pub fn Day.grant(edit self, wish: Wish, aspect: F32) {
  // Moving the slider changes nothing in the day.
  claim if wish is :look_at(_) { identical(@camp, old @camp) }

  camera = @camera(aspect)
  match wish {
    :slide(slide) => if @hand.grip() is none | some(:ground) | some(:piece(_)) {
      @lens.follow(slide)
    }
    :skip_to_rain => @is_skipping = not @shown().is_packed()
    :look_at(second) => @look_at(second)
    _ if @is_looking_back() => {}
    :rest(uv) => @hand.rest(camera.top_left + camera.size * uv, @camp)
    :take_hold => @hand.take_hold(edit @camp)
    :press(uv) => @hand.press(camera.top_left + camera.size * uv, edit @camp)
    :point(uv) => @hand.move_to(camera.top_left + camera.size * uv, edit @camp)
    :lift(is_tap) => @hand.lift(is_tap, edit @camp)
    :gather_carts(side) => @camp.apply(:gather_carts(direction(side.bearing()) * 20))
    :bring_storm_from(side) => @camp.apply(:turn_storm(side.bearing()))
  }
}

fn Day.look_at(edit self, second: Int) {
  is_now = second >= @camp.ticks / ticks_per_second
  @show(if is_now { none } else { @camp_at(second * ticks_per_second) })
}

// A jump to another moment ends any skip, and the hand lets go.
fn Day.show(edit self, take past: Camp?) {
  (@past, @hand, @is_skipping, @ticks_due) = (past, Hand(), false, head_start)
}

// Discards all that came after a moment, which becomes the latest. That moment may itself have gone
// while the viewer was being asked, and then there's nothing to do.
pub fn Day.change(edit self, change: Change) {
  tick = match change {
    :from_tick(tick) => tick
    :rain_again => {
      knot = @camp.last_knot() else return
      (knot - 1) / ticks_per_second * ticks_per_second
    }
  }

  if tick > @camp.ticks { return }
  @camp = @camp_at(tick)
  @bookmarks.forget_after(tick)
  @show(none)
  @changes += 1
  @is_about_to_rain_again = change == :rain_again
}

// The camp as it arrived at an earlier tick, before anything that the viewer did there.
fn Day.camp_at(self, tick: Int) -> Camp {
  var camp = @camp.back_at(@bookmarks.state_by(tick))
  while camp.ticks < tick { camp.retrace(@camp) }
  camp
}

pub fn Day.camera(self, aspect: F32) -> Camera2d { @lens.narrow(@camp.sheet.fitted_to(aspect)) }

// Each camp starts with its carts and its storm somewhere new.
pub fn Day.next(self, aspect: F32) -> Day {
  bearing = 0.3 + F32(@number) * 2.4
  camp = Camp(Sheet(aspect), direction(bearing) * 20, bearing + 2.6, @number * 1_000_003)
  Day { ..day_of(camp), number: @number + 1, season: @season.next() }
}

// A `pace` of 0 is a pause.
pub fn Day.pass(edit self, seconds: F64, pace: Int) {
  @ticks_due += seconds * F64(ticks_per_second * (if @is_skipping { skipping_pace } else { pace }))
  while @ticks_due >= 1.0 {
    invariant @camp.keeps_painting_of(old @camp)

    @tick()
    @ticks_due -= 1.0
    if @is_skipping and @shown().is_packed() { (@is_skipping, @ticks_due) = (false, head_start) }
  }
}

fn Day.tick(edit self) {
  if edit @past is some(past) {
    past.retrace(@camp)
    if past.ticks == @camp.ticks { @past = none }
    return
  }

  @hand.hold(edit @camp)
  if @camp.is_at_rest() { return }
  @camp.tick()
  @is_about_to_rain_again = false
  if @bookmarks.is_due(@camp.ticks) { @bookmarks.add(@camp.bookmark()) }
}
