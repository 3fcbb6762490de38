// The rules of moving day. Other modules can only change a Packing through these methods, so its
// claims hold however the family walks, and whatever the viewer does.
import ./pieces { Adult, Cargo, Kind, Piece, Place, whole_yurt }

// `tied` has the carts whose loads are knotted down, and `rain_ticks` says how long it has rained.
pub type Packing {
  pub readonly pieces: List<Piece>,
  pub readonly tied: List<Cargo> = [],
  pub readonly rain_ticks: Int = 0,
}
  // A piece leaves the yurt in someone's hands, before it's put down.
  claim every piece in @pieces {
    piece.place is :carried(_) or piece.is_on_the_yurt == (piece.place == :standing)
  }
  // The yurt comes apart from the outside in.
  claim every outer in @pieces {
    every inner in @pieces {
      if outer.is_on_the_yurt and outer.kind.layer < inner.kind.layer { inner.place == :standing }
    }
  }
  // Nothing is ever left on the yurt without what holds it up.
  claim every upper in @pieces {
    every lower in @pieces {
      if upper.is_on_the_yurt and rests_on(upper.kind, lower.kind) { lower.place == :standing }
    }
  }
  // No cart is tied down without all of its load.
  claim every piece in @pieces {
    if @tied.has(piece.kind.cargo) { piece.place == :loaded }
  }
  claim @rain_ticks >= 0
  // Nothing is left out in the rain, or loose on a cart.
  claim if @rain_ticks != 0 {
    every piece in @pieces { piece.place == :loaded }
  }
  claim if @rain_ticks != 0 {
    every cargo: Cargo { @tied.has(cargo) }
  }
  // Whatever the method, a piece only travels in someone's hands, and no work is undone.
  claim every method {
    @follows(old self)
      and every id in 0..@pieces.size { is_by_hand((old @pieces)[id].place, @pieces[id].place) }
  }
  // Each method does its own job, and no other's.
  claim every method except [move, pull_clear] { @pieces == old @pieces }
  claim every method except [tie] { @tied == old @tied }
  claim every method except [let_it_rain] { @rain_ticks == old @rain_ticks }

// A piece stays where it is, or is picked up, or is put down.
spec fn is_by_hand(from: Place, to: Place) -> Bool {
  from == to or (from is :carried(_)) != (to is :carried(_))
}

// The day only goes forward. No piece is lost, swapped, put back on the yurt or taken off its cart,
// no knot is undone, and the rain's clock doesn't run back.
pub spec fn Packing.follows(self, earlier: Packing) -> Bool {
  @pieces.size == earlier.pieces.size
    and (every id in 0..@pieces.size { is_no_less_packed(@pieces[id], earlier.pieces[id]) })
    and (every cargo: Cargo {
      if earlier.tied.has(cargo) { @tied.has(cargo) }
    })
    and @rain_ticks >= earlier.rain_ticks
}

spec fn is_no_less_packed(piece: Piece, earlier: Piece) -> Bool {
  piece.kind == earlier.kind
    and piece.number == earlier.number
    and (piece.place != :standing or earlier.place == :standing)
    and (not piece.is_on_the_yurt or earlier.is_on_the_yurt)
    and (piece.place == :loaded or earlier.place != :loaded)
}

// This is how a yurt stands up. It doesn't use the layers, so that it can judge them.
spec fn rests_on(upper: Kind, lower: Kind) -> Bool {
  match upper {
    :rope => lower is :flap | :roof_felt | :wall_felt | :pole | :crown | :door | :lattice
    :flap | :roof_felt | :wall_felt => lower is :pole | :crown | :door | :lattice
    :pole => lower is :crown | :door | :lattice
    :chest => lower is :rug
    else => false
  }
}

pub fn Packing.new() -> Packing {
  claim every piece in result.pieces { piece.place == :standing }
  claim result.pieces == whole_yurt()
  claim result.tied.is_empty() and result.rain_ticks == 0

  Packing { pieces: whole_yurt() }
}

// Moves a piece on, and returns false if it isn't ready to go there.
pub fn Packing.move(edit self, id: Size, to: Place) -> Bool {
  require id < @pieces.size
  claim result == old @can_move(id, to)
  claim if result {
    @pieces[id] == Piece { ..old @pieces[id], place: to }
  } else {
    identical(self, old self)
  }

  // No other piece moves, and staying put doesn't count as a move.
  claim every other in 0..@pieces.size { other == id or @pieces[other] == (old @pieces)[other] }
  claim if result { to != old @pieces[id].place }

  if not @can_move(id, to) { return false }
  @pieces[id].place = to
  true
}

pub fn Packing.can_move(self, id: Size, to: Place) -> Bool {
  require id < @pieces.size

  match (@pieces[id].place, to) {
    (:standing, :carried(_)) => @is_uncovered(@pieces[id].kind)
    (:on_grass, :carried(_)) => true
    (:carried(_), :on_grass) | (:carried(_), :loaded) => not @pieces[id].is_on_the_yurt
    else => false
  }
}

pub fn Packing.is_standing(self, id: Size) -> Bool {
  id < @pieces.size and @pieces[id].place == :standing
}

fn Packing.is_uncovered(self, kind: Kind) -> Bool {
  @pieces.all(piece => not piece.is_on_the_yurt or piece.kind.layer >= kind.layer)
}

// The last of a piece that's in someone's hands comes off the yurt.
pub fn Packing.pull_clear(edit self, id: Size) {
  require id < @pieces.size and @pieces[id].place is :carried(_)
  claim @pieces[id] == Piece { ..old @pieces[id], is_on_the_yurt: false }
  claim every other in 0..@pieces.size { other == id or @pieces[other] == (old @pieces)[other] }

  @pieces[id].is_on_the_yurt = false
}

pub fn Packing.is_full(self, cargo: Cargo) -> Bool {
  @pieces.all(piece => piece.kind.cargo != cargo or piece.place == :loaded)
}

// Ties a cart's load down, and returns false if some of it has yet to come.
pub fn Packing.tie(edit self, cargo: Cargo) -> Bool {
  claim result == old @is_full(cargo) and result == @tied.has(cargo)

  if not @is_full(cargo) { return false }
  if not @tied.has(cargo) { @tied.push(cargo) }
  true
}

pub fn Packing.is_done(self) -> Bool { Cargo.all.all(cargo => @tied.has(cargo)) }

// The rain waits for the last knot, and no longer.
pub fn Packing.let_it_rain(edit self) {
  spec is_all_tied = every cargo: Cargo { (old @tied).has(cargo) }
  claim @rain_ticks == old @rain_ticks + (if is_all_tied { 1 } else { 0 })

  if @is_done() { @rain_ticks += 1 }
}

pub fn Packing.loaded_count(self) -> Size { @pieces.count(piece => piece.place == :loaded) }

pub fn Packing.carried_by(self, adult: Adult) -> List<Piece> {
  @pieces.filter(piece => piece.place == :carried(adult))
}
