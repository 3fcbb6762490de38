// What a yurt is made of, and where each piece of it can be.
import math { tau }
import ./sheet { door_bearing }

// Each of the three carts takes one sort of load.
pub type Cargo = felts | timber | household

// A piece can't be taken down while any piece of a lower `layer` is on the yurt. `metres_to_free`
// is how far it has to be pulled before the last of it leaves the yurt.
pub table Kind | count: Size | layer: Int | cargo: Cargo | metres_to_free: F32 {
  rope         | 5           | 0          | :felts       | 16
  flap         | 1           | 1          | :felts       | 2.4
  roof_felt    | 7           | 2          | :felts       | 2.4
  wall_felt    | 7           | 3          | :felts       | 2.4
  pole         | 49          | 4          | :timber      | 1.2
  crown        | 1           | 5          | :household   | 0
  door         | 1           | 6          | :household   | 0
  lattice      | 5           | 7          | :timber      | 1.2
  stove        | 1           | 8          | :household   | 0
  chest        | 3           | 8          | :household   | 0
  rug          | 4           | 9          | :household   | 0
}

// The five who do the carrying.
pub type Adult = mother | father | grandmother | uncle | daughter

pub type Place = standing | carried(Adult) | on_grass | loaded

// `number` tells apart the pieces of one kind, and counts from 0. A piece stays on the yurt after
// someone has taken hold of it, until they've pulled it clear.
pub data Piece { kind: Kind, number: Size, place: Place = :standing, is_on_the_yurt: Bool = true }

// The pieces of a whole yurt, from the outside in.
pub fn whole_yurt() -> List<Piece> {
  claim every piece in result { piece.place == :standing and piece.is_on_the_yurt }
  claim every kind: Kind {
    every number in 0..kind.count {
      any piece in result { piece.kind == kind and piece.number == number }
    }
  }

  var pieces = List<Piece>()
  for kind in Kind.all {
    for number in 0..kind.count { pieces.push(Piece { kind, number }) }
  }

  pieces
}

// Which side of the yurt a piece is on. Each kind starts from a different side, so that one layer's
// seams don't lie over the next one's.
pub fn Piece.bearing(self) -> F32 {
  share = (F32(@number) + 0.5) / F32(@kind.count)
  door_bearing + match @kind {
    :door | :crown | :stove => 0
    :flap => tau * 0.55
    :roof_felt => tau * (share + 0.5)
    :chest => tau * (0.2 + share * 0.6)
    else => tau * share
  }
}
