// What the family lives with, once the felts are off and it can be seen.
import shading { Rgb, Vec2, direction, vec2 }
import ../brush { pigment_of }
import ../chores { indoor_place }
import ../palette { dry_colour, paint }
import ../pieces { Piece }
import ./sketch { Sketch }
import ./yurt { felt, gold }

const iron: Rgb = paint(0x424a66)

pub fn colour_of(piece: Piece) -> Rgb { paint(dry_colour(pigment_of(piece))) }

pub fn add_in_place(edit sketch: Sketch, piece: Piece) {
  at = indoor_place(piece) else return
  sketch.stand_at(at)
  match piece.kind {
    :stove => add_stove(edit sketch, Vec2.zero())
    :chest => add_chest(edit sketch, Vec2.zero())
    else => add_rug(edit sketch, piece, at)
  }
}

// Here and below, `foot` is the middle of the bottom edge.
pub fn add_stove(edit sketch: Sketch, foot: Vec2) {
  sketch.line(foot + vec2(0.1, 0.4), foot + vec2(0.1, 1.1), 0.06, iron)
  sketch.box(foot, 0.55, 0.45, iron)
  sketch.box(foot + vec2(0, 0.12), 0.2, 0.14, iron * 1.7)
}

pub fn add_chest(edit sketch: Sketch, foot: Vec2, size: F32 = 1) {
  sketch.box(foot, 0.74 * size, 0.52 * size, gold)
  sketch.box(foot + vec2(0, 0.11 * size), 0.52 * size, 0.28 * size, paint(0xbd3440))
  sketch.disc(foot + vec2(0, 0.25 * size), 0.08 * size, gold)
}

fn add_rug(edit sketch: Sketch, rug: Piece, at: Vec2) {
  sketch.lie_at(at)
  out = direction(rug.bearing())
  for k, colour in [colour_of(rug), felt, colour_of(rug)] {
    (x, y) = (out.perpendicular() * (0.95 - F32(k) * 0.1), out * (0.6 - F32(k) * 0.1))
    sketch.patch([-x - y, x - y, x + y, y - x], colour)
  }

  (long, short) = (out.perpendicular() * 0.45, out * 0.22)
  sketch.patch([-long, -short, long, short], gold)
}
