// One grown member of the family, working through the steps of a chore.
import shading { Vec2, vec2 }
import ./brush { Brush, Mark, Pigment, pigment_of }
import ./carts { Cart }
import ./chores { Step }
import ./packing { Packing }
import ./pieces { Adult, Cargo, Piece, Place }
import ./walker { Walker, near_enough, ticks_per_second }

const speed: F32 = 3.4
pub const ticks_to_handle = 26
const ticks_to_tie = 200
const longest_chase = 8 * ticks_per_second

// What the workers share. `laid` says where each pole was put down on the grass.
pub data Yard { packing: Packing, carts: List<Cart>, laid: Map<Size, Vec2> = Map() }

pub fn Yard.cart(self, cargo: Cargo) -> Cart { @carts[Int(cargo)] }

// `effort` counts the ticks that have gone into lifting or tying something. `train` is a chain of
// places that trails behind, for a load that's dragged. `chased` counts the ticks of this chore
// that have gone into following a cart on the move.
pub type Worker {
  pub readonly adult: Adult,
  pub readonly walker: Walker,
  pub readonly effort: Int = 0,
  pub readonly train: [Vec2; 6],
  picked_up_at: F32 = 0,
  chased: Int = 0,
  steps: List<Step> = [],
  pub readonly brush: Brush,
}
  // The brush only moves by painting, so a worker's marks make one unbroken trail.
  claim every method except [paint] { identical(@brush, old @brush) }

pub fn Worker.new(adult: Adult, walker: Walker) -> Worker {
  Worker { adult, walker, train: [walker.at; 6], brush: Brush(walker) }
}

pub fn Worker.is_free(self) -> Bool { @steps.is_empty() }

// The piece that this chore ends with. Waiting for it to be uncovered isn't work on it.
pub fn Worker.piece_at_work(self, packing: Packing) -> Piece? {
  some(:load(id) | :lay_down(id)) = @steps.last() else return none
  is_covered = packing.is_standing(id) and not packing.can_move(id, :carried(@adult))
  if is_covered { none } else { packing.pieces[id] }
}

pub fn Worker.begin(edit self, take steps: List<Step>) { (@steps, @chased) = (steps, 0) }

pub fn Worker.tick(edit self, edit yard: Yard) {
  @walker.stand()
  step = @steps.first() else return @stay_with_a_cart(yard)
  if @work_on(step, edit yard) {
    if @steps.remove(0) is :pick_up(_) {
      (@train, @picked_up_at) = ([@walker.at; 6], @walker.walked)
    }

    @effort = 0
  }

  @pull_train()
  @pull_load_clear(edit yard.packing)
}

// A load comes free once it has been pulled far enough, and at the latest where its route ends.
fn Worker.pull_load_clear(self, edit packing: Packing) {
  id = packing.pieces.find_where(piece => piece.is_on_the_yurt and piece.place == :carried(@adult))
    else return
  if @carried_for() >= packing.pieces[id].kind.metres_to_free or not @is_on_a_route() {
    packing.pull_clear(id)
  }
}

fn Worker.pull_train(edit self) {
  var ahead = @walker.at
  for edit link in @train {
    link = ahead + (link - ahead).normalize_or_zero() * min((link - ahead).length(), 0.45)
    ahead = link
  }
}

// How far the worker has walked since last picking something up.
pub fn Worker.carried_for(self) -> F32 { @walker.walked - @picked_up_at }

pub fn Worker.is_on_a_route(self) -> Bool { @steps.first() is some(:go_straight_to(_)) }

// A load bears down while it's dragged along its route, and is held clear on the way to the cart.
pub fn Worker.paint(edit self, packing: Packing) -> Mark? {
  claim identical(self, Worker { ..old self, brush: @brush })
  claim identical(@brush.touch.at, if result is none { old @brush.touch.at } else { @walker.at })
  claim if result is some(mark) {
    mark.joins(old @brush, @walker) and is_in_hand(mark.pigment, @adult, packing)
  }

  load = packing.carried_by(@adult)
  piece = load.first() else return @brush.follow(@walker, :dust, 1)
  pressure = if @is_on_a_route() { 1 } else { 0.36 + F32(load.size) * 0.05 }
  @brush.follow(@walker, pigment_of(piece), pressure)
}

// It's the colour of something that this person is carrying, or dust if their hands are empty.
spec fn is_in_hand(pigment: Pigment, adult: Adult, packing: Packing) -> Bool {
  if pigment == :dust {
    every piece in packing.pieces { piece.place != :carried(adult) }
  } else {
    any piece in packing.pieces {
      piece.place == :carried(adult) and pigment_of(piece) == pigment
    }
  }
}

// Returns true once the step is done.
fn Worker.work_on(edit self, step: Step, edit yard: Yard) -> Bool {
  match step {
    :go_straight_to(goal) => @go_straight_to(goal)
    :go_round_to(goal) => @go_round_to(goal)
    :go_to_pole(id) => {
      pole = yard.laid.get(id) else return false
      if @walker.distance_to(pole) < 5 { @go_straight_to(pole) } else { @go_round_to(pole) }
    }
    :wait_for(id) => yard.packing.can_move(id, :carried(@adult))
    :pick_up(id) => @handle(id, :carried(@adult), edit yard.packing)
    :load(id) => {
      cargo = yard.packing.pieces[id].kind.cargo
      @go_to_cart(edit yard.carts[Int(cargo)]) and @handle(id, :loaded, edit yard.packing)
    }
    :lay_down(id) => {
      yard.laid[id] = @walker.at
      @handle(id, :on_grass, edit yard.packing)
    }
    :tie(cargo) => {
      if @go_to_cart(edit yard.carts[Int(cargo)]) and yard.packing.is_full(cargo) { @effort += 1 }
      @effort >= ticks_to_tie and yard.packing.tie(cargo)
    }
  }
}

// The goal counts as reached a little early, which rounds off the corners of a route.
fn Worker.go_straight_to(edit self, goal: Vec2) -> Bool {
  @walker.head_for(goal, speed)
  @walker.distance_to(goal) < 0.7
}

fn Worker.go_round_to(edit self, goal: Vec2) -> Bool {
  if @walker.distance_to(goal) < 0.3 { return true }
  @walker.go_round_to(goal, speed, berth: 3.7 + F32(Int(@adult)) * 0.4)
  false
}

// A cart may be led away at any moment, so whoever is loading it has to be ready to follow. It's
// quicker than they are, and may never be left to stand, so in the end they hail it.
fn Worker.go_to_cart(edit self, edit cart: Cart) -> Bool {
  if cart.walker.speed > 0 { @chased += 1 }
  if @chased > longest_chase { cart.hail() }
  @go_round_to(@place_at(cart))
}

// Someone who comes too early for a piece waits beside it.
fn Worker.handle(edit self, id: Size, to: Place, edit packing: Packing) -> Bool {
  if packing.can_move(id, to) { @effort += 1 }
  @effort >= ticks_to_handle and packing.move(id, to)
}

fn Worker.stay_with_a_cart(edit self, yard: Yard) {
  if yard.packing.is_done() { return @walk_with(yard.carts) }
  @walker.keep_up_with(@place_at(yard.carts[Int(@adult) % yard.carts.size]), speed)
}

// Each follows the nearest cart. Close to it there's no room for a curve, which might swing across
// a load.
fn Worker.walk_with(edit self, carts: [Cart]) {
  offset = vec2(2.4 + F32(Int(@adult) / 3) * 0.7, F32(Int(@adult) % 3) * 0.3)
  place = carts.map(cart => cart.place_behind(offset, carts)).min_by(at => @walker.distance_to(at))
    else panic("a camp has three carts")
  distance = @walker.distance_to(place)
  if distance > 4 { return @walker.go_round_to(place, speed) }
  if distance > near_enough { @walker.head_for(place, min(speed, 0.3 + distance * 4)) }
}

// Each person has their own place at a cart.
fn Worker.place_at(self, cart: Cart) -> Vec2 { cart.beside(F32(Int(@adult)) * 0.5 - 1) }
