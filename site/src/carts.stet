// The three carts, each behind a camel. The viewer says where they should wait, and they walk
// there.
import shading { Vec2, clamp, step, vec2 }
import ./parking { Outline, away_from_home, nearest }
import ./pieces { Cargo }
import ./sheet { Sheet }
import ./walker { Walker, tick_seconds }

const speed_when_led: F32 = 6
const speed_on_the_road: F32 = 1.1

// `facing` is 1 for east and -1 for west, and passes through 0 as the cart turns.
pub type Cart {
  pub readonly cargo: Cargo,
  pub readonly walker: Walker,
  pub readonly goal: Vec2,
  pub readonly facing: F32,
  is_hailed: Bool = false,
}

pub fn Cart.new(cargo: Cargo, place: Vec2, sheet: Sheet) -> Cart {
  Cart { cargo, walker: Walker(place, sheet), goal: place, facing: away_from_home(place) }
}

pub fn Cart.send_to(edit self, place: Vec2) { @goal = place }

// For its next tick, the cart goes slowly enough to be caught and loaded. It doesn't stop, since it
// may be passing through another.
pub fn Cart.hail(edit self) { @is_hailed = true }

pub fn Cart.wait(edit self) {
  speed = if replace(edit @is_hailed, false) { speed_on_the_road } else { speed_when_led }

  // A goal that's whirled round the home would draw the cart in, a little at each turn.
  if @walker.at.length() < nearest - 0.5 {
    @walker.head_for(@walker.at * 2, speed)
  } else {
    @walker.keep_up_with(@goal, speed, berth: nearest)
  }

  // Due north or south of the home, it may stop on the other side of the line from its goal.
  @turn_to(away_from_home(if @walker.distance_to(@goal) < 0.5 { @goal } else { @walker.at }))
}

// The family leaves together, by whichever side most of the carts are on. It's 1 for the east.
pub fn way_out(carts: [Cart]) -> F32 {
  if carts.count(cart => cart.goal.x < 0) * 2 > carts.size { -1 } else { 1 }
}

// Sets off for the next pasture, and stops once it's well out of sight. A cart that starts on the
// wrong side steers clear of the place where the home stood.
pub fn Cart.leave(edit self, way: F32, sheet: Sheet) {
  at = @walker.at
  if sheet.depth_of(at) < -8 { return @walker.stand() }
  is_home_ahead = at.x * way < 0 and at.y.abs() < 6
  drift = if is_home_ahead { step(0, at.y) * 2 - 1 } else { (at.x * 0.3).sin() * 0.15 }
  @turn_to(way)
  @walker.head_for(at + vec2(way, drift), speed_on_the_road)
}

fn Cart.turn_to(edit self, way: F32) {
  @facing += clamp(way - @facing, -5 * tick_seconds, 5 * tick_seconds)
}

// A place to stand at the cart's near side. `along` runs from -1 at its tail to 1 at its head.
pub fn Cart.beside(self, along: F32) -> Vec2 { @walker.at + vec2(along * @facing * 1.3, 1.1) }

// Where someone can follow this cart on the road: `offset` from its middle, with x running
// backward. If that would put them over another's load, they follow that one instead.
pub fn Cart.place_behind(self, offset: Vec2, carts: [Cart]) -> Vec2 {
  way = way_out(carts)
  var place = @walker.at + vec2(offset.x * -way, offset.y)
  for cart in carts.sorted_by(cart => cart.walker.at.x * -way) {
    from_cart = place - cart.walker.at
    if from_cart.x.abs() < 2.2 and -2.4 < from_cart.y < 1.8 {
      place.x = cart.walker.at.x - offset.x * way
    }
  }

  place
}

pub fn Cart.covers(self, at: Vec2) -> Bool {
  outline = Outline(@walker.at, @facing)
  outline.west <= at.x <= outline.east and outline.north <= at.y <= outline.south
}
