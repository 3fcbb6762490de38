// Turns a walk into marks. Everyone trails a brush, which is dipped in whatever they're carrying.
import shading { Vec2, direction, mix }
import ./pieces { Piece }
import ./walker { Walker }

const mark_length: F32 = 0.18

pub type Pattern = bristles | crosshatch | footprints

pub table Pigment | half_width: F32 | pattern: Pattern {
  dust            | 0.2             | :footprints
  horsehair       | 0.14            | :bristles
  cream           | 1.25            | :bristles
  ivory           | 0.95            | :bristles
  orange          | 0.085           | :bristles
  willow          | 0.75            | :crosshatch
  indigo          | 0.3             | :bristles
  madder          | 0.42            | :bristles
  saffron         | 0.42            | :bristles
  turquoise       | 0.42            | :bristles
  child_pink      | 0.06            | :bristles
  dog_blue        | 0.05            | :bristles
}

pub fn pigment_of(piece: Piece) -> Pigment {
  match piece.kind {
    :rope => :horsehair
    :flap | :stove => :indigo
    :roof_felt => :cream
    :wall_felt => :ivory
    :pole => :orange
    :lattice => :willow
    :crown | :chest => :saffron
    :door => :turquoise
    :rug => if piece.number % 2 == 0 { :madder } else { :turquoise }
  }
}

// Where a brush touches the paper. `side` reaches from its middle to its edge, `pressure` runs from
// 0 to 1, and `walked` is how far its owner had come.
pub data Touch { at: Vec2, side: Vec2, pressure: F32, walked: F32 }

// A short length of a stroke. The marks of one stroke share a `seed`, so their bristles line up.
pub data Mark { from: Touch, to: Touch, pigment: Pigment, seed: F32 }

pub type Brush { pub readonly touch: Touch, pigment: Pigment = :dust, seed: F32 = 0 }

pub fn Brush.new(walker: Walker) -> Brush {
  claim identical(result.touch.at, walker.at)

  Brush { touch: Touch { at: walker.at, side: Vec2.zero(), pressure: 0, walked: walker.walked } }
}

// The mark runs from where this brush last touched to where the walker stands.
pub spec fn Mark.joins(self, brush: Brush, walker: Walker) -> Bool {
  identical(@from.at, brush.touch.at) and identical(@to.at, walker.at)
}

// Returns a mark whenever the walker has gone far enough for one.
pub fn Brush.follow(edit self, walker: Walker, pigment: Pigment, pressure: F32) -> Mark? {
  // A mark goes from where the last one ended to where the walker is, in the colour that's carried.
  claim if result is some(mark) {
    identical(mark.from.at, old @touch.at)
      and identical(mark.to.at, walker.at)
      and mark.pigment == pigment
  }

  claim (result is none) == (walker.walked - old @touch.walked < mark_length)
  claim identical(@touch.at, if result is none { old @touch.at } else { walker.at })

  if walker.walked - @touch.walked < mark_length { return none }
  if pigment != @pigment { @dip(pigment) }

  from = @touch
  eased = mix(from.pressure, pressure, 0.11)

  // The bristles lag behind a turn, which keeps a broad stroke from kinking.
  square_on = direction(walker.heading).perpendicular() * (pigment.half_width * (0.2 + eased * 0.8))
  @touch = Touch {
    at: walker.at,
    side: from.side.mix(square_on, 0.45),
    pressure: eased,
    walked: walker.walked,
  }

  Mark { from, to: @touch, pigment, seed: @seed }
}

// A new stroke swells from a point.
fn Brush.dip(edit self, pigment: Pigment) {
  (@pigment, @seed) = (pigment, @touch.walked)
  (@touch.side, @touch.pressure) = (Vec2.zero(), 0.7)
}
