// A camp as the viewer meets it: how fast its time goes, and what can be asked of it.
import shading { Camera2d, Vec2, direction, vec2 }
import ./camp { Camp }
import ./compass { Compass }
import ./hand { Hand }
import ./lens { Lens, Slide }
import ./palette { Season }
import ./sheet { Sheet }
import ./walker { ticks_per_second }

// Skipping to the rain plays the rest of the work as a time lapse of a few seconds.
const skipping_pace = 100

// A pointer's place runs from (0, 0) to (1, 1) across the canvas. A finger rests before it presses.
pub type Wish =
  | rest(Vec2)
  | press(Vec2)
  | point(Vec2)
  | lift(is_tap: Bool)
  | slide(Slide)
  | gather_carts(Compass)
  | bring_storm_from(Compass)
  | skip_to_rain

// `number` counts the camps, from 1.
pub type Day {
  pub readonly camp: Camp,
  pub readonly number: Int = 1,
  pub readonly season: Season = :summer,
  pub readonly hand: Hand = Hand(),
  lens: Lens = Lens(),
  is_skipping: Bool = false,
  ticks_due: F64 = 0.25,
}
  // No wish, and no time that passes, loses any of the painting.
  claim every method { @camp.keeps_painting_of(old @camp) }

// The carts start at one end of the sheet, and the storm at the other.
pub fn Day.new(aspect: F32) -> Day {
  carts_at = if aspect < 1 { vec2(5, 19) } else { vec2(19, 6) }
  Day { camp: Camp(Sheet(aspect), carts_at, if aspect < 1 { 4.3 } else { 3.6 }, 1) }
}

// `aspect` is the canvas's width over its height.
pub fn Day.grant(edit self, wish: Wish, aspect: F32) {
  camera = @camera(aspect)
  match wish {
    :rest(uv) => @hand.rest(camera.top_left + camera.size * uv, @camp)
    :press(uv) => @hand.press(camera.top_left + camera.size * uv, edit @camp)
    :point(uv) => @hand.move_to(camera.top_left + camera.size * uv, edit @camp)
    :lift(is_tap) => @hand.lift(is_tap, edit @camp)
    :slide(slide) => if @hand.grip is none | some(:ground) { @lens.follow(slide) }
    :gather_carts(side) => @camp.apply(:gather_carts(direction(side.bearing()) * 20))
    :bring_storm_from(side) => @camp.apply(:turn_storm(side.bearing()))
    :skip_to_rain => @is_skipping = not @camp.is_packed()
  }
}

pub fn Day.camera(self, aspect: F32) -> Camera2d { @lens.narrow(@camp.sheet.fitted_to(aspect)) }

// Each camp starts with its carts and its storm somewhere new.
pub fn Day.next(self, aspect: F32) -> Day {
  bearing = 0.3 + F32(@number) * 2.4
  camp = Camp(Sheet(aspect), direction(bearing) * 20, bearing + 2.6, @number * 1_000_003)
  Day { camp, number: @number + 1, season: @season.next() }
}

// A `pace` of 0 is a pause.
pub fn Day.pass(edit self, seconds: F64, pace: Int) {
  @ticks_due += seconds * F64(ticks_per_second * (if @is_skipping { skipping_pace } else { pace }))
  while @ticks_due >= 1.0 {
    invariant @camp.keeps_painting_of(old @camp)

    @hand.hold(edit @camp)
    if not @camp.is_at_rest() { @camp.tick() }
    @ticks_due -= 1.0
    if @is_skipping and @camp.is_packed() { (@is_skipping, @ticks_due) = (false, 0.25) }
  }
}
