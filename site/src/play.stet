// The youngest and the dog, who have no chores, and scribble through everyone else's.
import math { tau }
import shading { Vec2, direction, mix, noise, random, smoothstep, vec2 }
import ./brush { Brush, Mark, Pigment }
import ./carts { Cart }
import ./sheet { Sheet, home_radius }
import ./walker { Walker, tick_seconds, ticks_per_second }

// The child runs for the first part of each game, and then stops to look at something in the grass.
const ticks_in_a_game = 19 * ticks_per_second
const ticks_of_running = 8 * ticks_per_second

// `twirl` is the way that a sudden fancy pulls. It keeps turning, which is what makes the loops.
pub type Playmate {
  pub readonly walker: Walker,
  pub readonly brush: Brush,
  pigment: Pigment,
  twirl: F32 = 0,
}
  claim every method except [paint] { identical(@brush, old @brush) }

pub type Play { pub readonly child: Playmate, pub readonly dog: Playmate }

pub fn Play.new(sheet: Sheet) -> Play {
  Play {
    child: playmate(Walker(vec2(2.2, 5.6), sheet), :child_pink),
    dog: playmate(Walker(vec2(3.8, 6), sheet), :dog_blue),
  }
}

fn playmate(walker: Walker, pigment: Pigment) -> Playmate {
  Playmate { walker, brush: Brush(walker), pigment }
}

pub fn Play.romp(edit self, sheet: Sheet, ticks: Int, seed: Int) {
  (game, ticks_played) = (ticks / ticks_in_a_game, ticks % ticks_in_a_game)
  bearing = 2.3 + F32(game) * 0.52

  // Every third game is played right under the grown-ups' feet.
  distance = if game % 3 == 2 {
    5
  } else {
    mix(9, sheet.reach(bearing, 2), random(seed + game).sqrt())
  }

  goal = direction(bearing) * distance
  fancy = fancy_at(ticks, seed)

  @child.walker.stand()
  @dog.walker.stand()
  if ticks_played < ticks_of_running { @child.scamper_to(goal, 2.9, 1.6 + fancy * 3.6, sheet) }
  if ticks_played < ticks_of_running or @dog.walker.distance_to(@child.walker.at) > 1.6 {
    @dog.scamper_to(@child.walker.at, 4, fancy * 4 - 5.5, sheet)
  }
}

// It wanders between 0 and 1.
fn fancy_at(ticks: Int, seed: Int) -> F32 { noise(vec2(F32(ticks) * 0.012, F32(seed % 100))) }

// With no `sheet`, there's no edge to keep from.
fn Playmate.scamper_to(edit self, goal: Vec2, speed: F32, twirl_speed: F32, sheet: Sheet?) {
  at = @walker.at
  @twirl = (@twirl + twirl_speed * tick_seconds) % tau
  from_home = smoothstep(home_radius + 2.2, home_radius + 0.8, at.length())
  from_edge = sheet.map(paper => smoothstep(3, 1, paper.depth_of(at))) else 0
  way = (goal - at).normalize_or_zero() * 0.8
    + direction(@twirl)
    + at.normalize_or_zero().rotate(vec2(3, 1)) * (from_home - from_edge)
  @walker.head_for(at + way, speed)
}

// They scribble all the way to a cart and after it, and only rest beside one that stands still.
// They keep to the `sheet`, which is none once it's time to leave.
pub fn Play.follow(edit self, cart: Cart, sheet: Sheet?, ticks: Int, seed: Int) {
  fancy = fancy_at(ticks, seed)
  @child.tag_along(cart, -1.8, 3.4, 2.6 + fancy * 3, sheet)
  @dog.tag_along(cart, -2.4, 4, fancy * 3 - 5.5, sheet)
}

fn Playmate.tag_along(
  edit self,
  cart: Cart,
  along: F32,
  speed: F32,
  twirl_speed: F32,
  sheet: Sheet?,
) {
  goal = cart.beside(along)
  if cart.walker.speed == 0 and @walker.distance_to(goal) < 1.6 { return @walker.stand() }
  @scamper_to(goal, speed, twirl_speed, sheet)
}

pub fn Play.paint(edit self, edit marks: List<Mark>) {
  if @child.paint() is some(mark) { marks.push(mark) }
  if @dog.paint() is some(mark) { marks.push(mark) }
}

fn Playmate.paint(edit self) -> Mark? {
  claim identical(@brush.touch.at, if result is none { old @brush.touch.at } else { @walker.at })

  @brush.follow(@walker, @pigment, 0.9)
}
