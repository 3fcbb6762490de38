// The day's work, as a list of chores, and each chore as the steps that one person takes.
import math { pi }
import shading { Vec2, direction, random }
import ./pieces { Cargo, Kind, Piece }
import ./routes { Lean, by_the_wall }

const poles_in_a_bundle = 7

// The roof poles are laid out on the grass one by one, and then gathered up in bundles. A number
// here is a piece's position in the Packing.
pub type Chore = carry(id: Size) | lay_out(id: Size) | gather(first: Size) | tie(Cargo)

// To load or to tie, a person first walks to the cart. They wait for a piece that's indoors before
// they go in, since until it can be taken there may be a wall in the way.
pub type Step =
  | go_round_to(Vec2)
  | go_straight_to(Vec2)
  | go_to_pole(id: Size)
  | wait_for(id: Size)
  | pick_up(id: Size)
  | lay_down(id: Size)
  | load(id: Size)
  | tie(Cargo)

pub fn all_of(pieces: [Piece]) -> List<Chore> {
  var chores = List<Chore>()
  for id, piece in pieces {
    if piece.kind != :pole { chores.push(:carry(id)) }
    if piece.kind == :pole and piece.number == 0 { chores += pole_chores(id) }
  }

  chores + Cargo.all.map(cargo => Chore.tie(cargo))
}

// Every tenth pole is taken, round and round, so that the crown stays balanced on those that are
// left.
fn pole_chores(first: Size) -> List<Chore> {
  count = Kind.pole.count
  List.filled_by(count, k => Chore.lay_out(first + k * 10 % count))
    + List.filled_by(count / poles_in_a_bundle, k => Chore.gather(first + k * poles_in_a_bundle))
}

// The position of the chore that someone at this place should do next. A piece that's `asked` for
// comes first, once people have been sent for all that covers it. Any sooner, and the whole family
// could end up waiting beside pieces that nobody is left to uncover.
pub fn next_for(at: Vec2, chores: [Chore], pieces: [Piece], asked: Size?) -> Size {
  claim if asked is none { result == next_in_turn(at, chores, pieces) }
  claim if asked is some(id)
      and are_for_the_yurt(chores, pieces)
      and (any chore in chores { chore.takes_down() == id }) {
    chores[result].takes_down() is some(next)
      and if is_still_covered(pieces[id], chores, pieces) {
        pieces[next].kind.layer < pieces[id].kind.layer
      } else {
        next == id
      }
  }

  id = asked else return next_in_turn(at, chores, pieces)
  own = chores.find_where(chore => chore.takes_down() == id)
    else return next_in_turn(at, chores, pieces)
  covering = chores.find_where(chore => chore.uncovers(pieces[id], pieces)) else return own
  covering + next_in_turn(at, chores[covering..], pieces)
}

// Each piece that they take down is one of these, and only poles are laid out.
spec fn are_for_the_yurt(chores: [Chore], pieces: [Piece]) -> Bool {
  every chore in chores {
    match chore {
      :carry(id) => id < pieces.size
      :lay_out(id) => id < pieces.size and pieces[id].kind == :pole
      else => true
    }
  }
}

// Nobody has yet been sent for something that has to come off first.
spec fn is_still_covered(piece: Piece, chores: [Chore], pieces: [Piece]) -> Bool {
  any chore in chores {
    chore is :carry(id) | :lay_out(id) and pieces[id].kind.layer < piece.kind.layer
  }
}

// That's the first, except that they pick the nearest of the next few poles.
fn next_in_turn(at: Vec2, chores: [Chore], pieces: [Piece]) -> Size {
  claim result == 0
    or (result < chores.size and chores[0] is :lay_out(_) and chores[result] is :lay_out(_))

  var best = 0, least: F32 = 1000
  for k, chore in chores[..min(chores.size, 5)] {
    :lay_out(id) = chore else break
    distance = (by_the_wall(pieces[id].bearing()) - at).length()
    if distance < least { (best, least) = (k, distance) }
  }

  best
}

// The piece that a chore takes off the yurt.
pub fn Chore.takes_down(self) -> Size? {
  if self is :carry(id) | :lay_out(id) { id } else { none }
}

fn Chore.uncovers(self, piece: Piece, pieces: [Piece]) -> Bool {
  @takes_down() is some(id) and pieces[id].kind.layer < piece.kind.layer
}

pub fn Chore.cargo(self, pieces: [Piece]) -> Cargo {
  match self {
    :carry(id) | :lay_out(id) | :gather(id) => pieces[id].kind.cargo
    :tie(cargo) => cargo
  }
}

// Where a piece stands on the floor, unless it can be reached from outside.
pub fn indoor_place(piece: Piece) -> Vec2? {
  match piece.kind {
    :crown | :stove => Vec2.zero()
    :chest => direction(piece.bearing()) * 2.3
    :rug => direction(piece.bearing()) * 1.7
    else => none
  }
}

pub fn Chore.steps(self, pieces: [Piece], lean: Lean, seed: Int) -> List<Step> {
  match self {
    :carry(id) => carry(id, pieces[id], lean, random(seed + id))
    :lay_out(id) => lay_out(id, pieces[id], lean, random(seed + id))
    :gather(first) => gather(first, pieces[first], lean)
    :tie(cargo) => [:tie(cargo)]
  }
}

// `whim` runs from 0 to 1, and keeps any two trips from being alike.
fn carry(id: Size, piece: Piece, lean: Lean, whim: F32) -> List<Step> {
  wall = by_the_wall(piece.bearing())
  fetch: List<Step> = if indoor_place(piece) is some(inside) {
    [
      :go_round_to(wall),
      :wait_for(id),
      :go_straight_to(inside.mix(wall, 0.15)),
      :pick_up(id),
      :go_straight_to(wall),
    ]
  } else {
    [:go_round_to(wall), :pick_up(id)]
  }

  fetch + along(route_of(piece, lean, whim)) + [:load(id)]
}

fn along(route: [Vec2]) -> List<Step> { route.map(at => Step.go_straight_to(at)) }

fn route_of(piece: Piece, lean: Lean, whim: F32) -> List<Vec2> {
  bearing = piece.bearing()
  match piece.kind {
    :rope => lean.loops(bearing, 12.6 + whim * 2.6, 3)
    :roof_felt => lean.petal(bearing, 6.8 + whim * 1.4, 1.6)
    :wall_felt => lean.petal(bearing, 4.8 + whim * 1.2, 1)
    :flap => lean.petal(bearing, 8 + whim * 2, 2.6)
    :lattice => lean.petal(bearing, 4 + whim * 1.2, 1.5)
    else => lean.petal(bearing, 2.2 + whim, 0.5)
  }
}

// The middle poles of a bundle go farthest, so that there's room to walk between the bundles.
fn lay_out(id: Size, pole: Piece, lean: Lean, whim: F32) -> List<Step> {
  arch = ((F32(pole.number % poles_in_a_bundle) + 0.5) / poles_in_a_bundle * pi).sin()
  ray = lean.ray(pole.bearing(), 4.2 + arch * 4.2 + whim * 0.8)
  [Step.go_round_to(by_the_wall(pole.bearing())), :pick_up(id)] + along(ray) + [:lay_down(id)]
}

// A bundle is gathered from its far end, working toward the cart.
fn gather(first: Size, pole: Piece, lean: Lean) -> List<Step> {
  var ids = List<Size>.filled_by(poles_in_a_bundle, k => first + k)
  if direction(pole.bearing() + 0.4).cross(lean.cart) < 0 { ids.reverse() }
  ids.flat_map(id => [Step.go_to_pole(id), Step.pick_up(id)]) + ids.map(id => Step.load(id))
}
