// How anyone gets about, whether on two legs, four legs or wheels.
import shading { Vec2, clamp, direction, exp, mix }
import ./sheet { Sheet, bearing_of, home_radius, turn_between }

pub const ticks_per_second = 60
pub const tick_seconds: F32 = 1.0 / 60.0

// From one footprint to the next, in metres.
pub const pace_length: F32 = 0.95

// Radians in a second.
const turning_speed: F32 = 7

const edge_margin: F32 = 2

// Someone who's keeping up with a place stops once they're this near to it.
pub const near_enough: F32 = 0.15

// `walked` is the length of the whole way so far, and `speed` is that of the last tick.
pub type Walker {
  pub readonly at: Vec2,
  pub readonly heading: F32 = 0,
  pub readonly speed: F32 = 0,
  pub readonly walked: F32 = 0,
  sheet: Sheet,
}

pub fn Walker.new(at: Vec2, sheet: Sheet) -> Walker {
  Walker { at, heading: bearing_of(-at), sheet }
}

pub fn Walker.distance_to(self, place: Vec2) -> F32 { (place - @at).length() }

// It's 1 for east and -1 for west.
pub fn Walker.facing(self) -> F32 {
  if @heading.cos() < 0 { -1 } else { 1 }
}

pub fn Walker.stand(edit self) { @speed = 0 }

// Walks for one tick. A walker slows down for a sharp turn, and so can't end up circling a goal.
pub fn Walker.head_for(edit self, goal: Vec2, speed: F32) {
  turn = turn_between(@heading, bearing_of(goal - @at))
  most = turning_speed * tick_seconds
  @heading = turn_between(0, @heading + clamp(turn * 0.2, -most, most))
  @speed = speed * max(turn.cos(), 0)
  @at += direction(@heading) * (@speed * tick_seconds)
  @walked += @speed * tick_seconds
}

// The same, but on a curve that swings in toward the home, round it and out again. It comes no
// nearer to the middle than `berth`, or to the sheet's edge than `edge_margin`, unless the goal
// does.
pub fn Walker.go_round_to(edit self, goal: Vec2, speed: F32, berth: F32 = 4.5) {
  (radius, outward) = (@at.length(), @at.normalize_or_zero())
  turn = turn_between(bearing_of(@at), bearing_of(goal))
  wanted_radius = mix(min(berth, goal.length()), goal.length(), exp(-2.2 * turn.abs()))

  // Coming in is more urgent than going out, or the curve would hug a narrow sheet's edge.
  out = (wanted_radius - radius) * (if wanted_radius < radius { 2.5 } else { 1 })
  way = outward * out + outward.perpendicular() * (turn * radius)
  shyness = max(home_radius + 0.5 - radius, 0) * 3
  ahead = @at + way.normalize_or_zero() + outward * shyness
  room = (@sheet.size / 2 - edge_margin).max(goal.abs())
  @head_for(ahead.max(-room).min(room), speed)
}

// Catches up with a place that may be moving, and then matches its pace.
pub fn Walker.keep_up_with(edit self, goal: Vec2, top_speed: F32, berth: F32 = 4.5) {
  distance = @distance_to(goal)
  if distance < near_enough { return @stand() }
  @go_round_to(goal, min(top_speed, 0.3 + distance * 2), berth: berth)
}
