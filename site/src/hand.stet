// What the viewer's pointer does to the camp.
import shading { Vec2, vec2 }
import ./camp { Camp, Ribbon }
import ./carts { Cart }
import ./draw/scene { ribbon_for }
import ./pieces { Cargo }
import ./sheet { bearing_of }

pub type Grip = cart(Cargo) | cloud | piece(Ribbon) | ground | rain

// Where a hand came down, and what was there at that moment. `offset` is from there to a cart, so
// that the cart doesn't jump when it's taken.
data Landing { at: Vec2, on: Grip, offset: Vec2 }

// `at` is where it is now. A landing is `resting` until the hand takes hold, and then it's `held`.
// There may be one of each, since a finger can come down while the keys are holding something.
pub type Hand { at: Vec2 = Vec2.zero(), resting: Landing? = none, held: Landing? = none }

pub fn Hand.new() -> Hand { Hand {} }

pub fn Hand.grip(self) -> Grip? { @held?.on }

spec fn Hand.is_up(self) -> Bool { @held is none and @resting is none }

// A hand that has let go does nothing to the camp, until it comes down again.
spec fn Hand.has_stayed_up(self, camp: Camp, earlier_camp: Camp) -> Bool {
  @is_up() and identical(camp, earlier_camp)
}

// What a press would take hold of.
pub fn Hand.over(self, camp: Camp) -> Grip {
  if camp.is_packed() { return :rain }
  cart = camp.yard.carts.min_by(cart => (not cart.covers(@at), @reach_to(cart)))
    else panic("a camp has three carts")
  if cart.covers(@at) { return :cart(cart.cargo) }
  if ((@at - camp.cloud_at()) / vec2(2.4, 1.5)).length() < 1 { return :cloud }
  if @reach_to(cart) < 1 { return :cart(cart.cargo) }
  if ribbon_for(camp, @at) is some(ribbon) { :piece(ribbon) } else { :ground }
}

// It's 0 midway between a cart and its camel, and 1 at the edge of an oval round the two.
fn Hand.reach_to(self, cart: Cart) -> F32 {
  middle = cart.walker.at + vec2(cart.facing * 1.3, -0.9)
  ((@at - middle) / vec2(3.2, 1.6)).length()
}

pub fn Hand.rest(edit self, at: Vec2, camp: Camp) {
  @at = at
  on = @over(camp)
  offset = if on is :cart(cargo) { camp.yard.cart(cargo).walker.at - at } else { Vec2.zero() }
  @resting = Landing { at, on, offset }
}

// It takes what it landed on, wherever that has gone since.
pub fn Hand.take_hold(edit self, edit camp: Camp) {
  claim if old @is_up() { @has_stayed_up(camp, old camp) }

  landing = @resting.take() else return
  (@at, @held) = (landing.at, landing)
  if landing.on == :rain { camp.apply(:sprinkle(@at)) }
}

pub fn Hand.press(edit self, at: Vec2, edit camp: Camp) {
  @rest(at, camp)
  @take_hold(edit camp)
}

pub fn Hand.move_to(edit self, at: Vec2, edit camp: Camp) {
  claim if old @is_up() { @has_stayed_up(camp, old camp) }

  @at = at
  landing = @held else return
  if landing.on is :cart(cargo) { camp.apply(:send_cart(cargo, at + landing.offset)) }
  if landing.on == :cloud { camp.apply(:turn_storm(bearing_of(at))) }
}

// What the hand does before each tick, just by staying down.
pub fn Hand.hold(self, edit camp: Camp) {
  claim if @is_up() { @has_stayed_up(camp, old camp) }

  if camp.is_looking() and @grip() is some(:cart(_)) { camp.apply(:hold_a_cart) }
  if camp.is_looking() and @resting?.on is some(:cart(_)) { camp.apply(:rest_on_a_cart) }

  // Drops keep falling, one on each beat.
  if @grip() == :rain and not camp.storm.sprinkles.has(camp.beat() + 1) {
    camp.apply(:sprinkle(@at))
  }
}

pub fn Hand.lift(edit self, is_tap: Bool, edit camp: Camp) {
  claim @is_up()
  claim if old @is_up() { @has_stayed_up(camp, old camp) }

  if is_tap and @grip() == :ground { camp.apply(:gather_carts(@at)) }
  if is_tap and @grip() is some(:piece(ribbon)) { camp.apply(:ask_for(ribbon)) }
  if @grip() is some(:cart(_)) { camp.apply(:hold_a_cart) }
  (@resting, @held) = (none, none)
}
