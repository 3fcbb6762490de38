// The parts of the yurt that are still standing.
import math { pi, tau }
import shading { Rgb, Vec2, mix, random, vec2 }
import ../palette { paint }
import ../pieces { Piece }
import ../sheet { door_bearing, home_radius }
import ./furniture
import ./sketch { Sketch, ink }

pub const felt: Rgb = paint(0xfaf2de)
pub const orange: Rgb = paint(0xe2651f)
pub const willow: Rgb = paint(0x96502f)
pub const indigo: Rgb = paint(0x3d5a94)
pub const gold: Rgb = paint(0xf4bf45)
pub const teal: Rgb = paint(0x2a8f94)

const wall_height: F32 = 1.55
const crown_height: F32 = 2.45
const crown_radius: F32 = 0.62
const half_door: F32 = 0.17

// `left` falls from 1 to 0 as the piece is pulled away.
pub fn add_piece(edit sketch: Sketch, piece: Piece, left: F32) {
  sketch.stand_at(Vec2.zero())
  sketch.depth = 40 - F32(piece.kind.layer) - F32(piece.number) * 0.01
  bearing = piece.bearing()
  match piece.kind {
    :rope if piece.number % 2 == 0 => add_roof_rope(edit sketch, bearing, left)
    :rope => add_girth(edit sketch, piece, left)
    :flap => add_flap(edit sketch, on_roof(bearing, left * 1.24))
    :roof_felt => add_roof_felt(edit sketch, piece, left)
    :wall_felt => add_wall_felt(edit sketch, piece, left)
    :pole => sketch.stroke(on_roof(bearing, 0), on_roof(bearing, left), 0.04, orange)
    :crown => add_crown_on_posts(edit sketch)
    :door => add_door(edit sketch, on_wall(door_bearing, 0))
    :lattice => add_lattice(edit sketch, piece, left)
    :stove | :chest | :rug => furniture.add_in_place(edit sketch, piece)
  }
}

fn point(bearing: F32, radius: F32, height: F32) -> Vec2 {
  vec2(bearing.cos() * radius, height - bearing.sin() * radius)
}

// In both of these, `up` runs from 0 at the bottom to 1 at the top.
fn on_wall(bearing: F32, up: F32) -> Vec2 { point(bearing, home_radius, wall_height * up) }

fn on_roof(bearing: F32, up: F32) -> Vec2 {
  point(bearing, mix(home_radius, crown_radius, up), mix(wall_height, crown_height, up))
}

// The near wall is seen from outside and the far wall from inside, so their layers are reversed.
fn wall_depth(piece: Piece, bearing: F32) -> F32 {
  depth = 20 - F32(piece.kind.layer) - F32(piece.number) * 0.01
  if bearing.sin() > 0 { depth } else { -depth }
}

// The sun is in the south-west, and no two felts have weathered alike.
fn sunlit_felt(piece: Piece, bearing: F32, shade: F32) -> Rgb {
  felt.mix(
    paint(0xb0a6ab),
    shade + 0.2 - (bearing - 2.5).cos() * 0.22 + random(piece.number) * 0.08,
  )
}

fn add_roof_felt(edit sketch: Sketch, piece: Piece, left: F32) {
  strip = tau / F32(piece.kind.count) / 8
  for k in -4..4 {
    (from, to) = (piece.bearing() + F32(k) * strip, piece.bearing() + F32(k + 1) * strip)
    corners = [on_roof(from, 0), on_roof(to, 0), on_roof(to, left), on_roof(from, left)]
    sketch.patch(corners, sunlit_felt(piece, from, 0))
  }

  // A zigzag is stitched along the hem.
  for k in -4..4 {
    (from, up) = (piece.bearing() + F32(k) * strip, F32(k.floor_mod(2)) * 0.07)
    sketch.stroke(on_roof(from, 0.04 + up), on_roof(from + strip, 0.11 - up), 0.03, indigo)
  }
}

fn add_wall_felt(edit sketch: Sketch, piece: Piece, left: F32) {
  strip = tau / F32(piece.kind.count) / 8 * left
  for k in -4..4 {
    (from, to) = (piece.bearing() + F32(k) * strip, piece.bearing() + F32(k + 1) * strip)
    sketch.depth = wall_depth(piece, from)
    corners = [on_wall(from, 0), on_wall(to, 0), on_wall(to, 1), on_wall(from, 1)]
    sketch.patch(corners, sunlit_felt(piece, from, 0.25) * paint(0xfff6e6))
  }
}

fn add_girth(edit sketch: Sketch, rope: Piece, left: F32) {
  (up, span) = (0.14 + F32(rope.number) * 0.19, tau / 40 * left)
  for k in 0..40 {
    from = rope.bearing() + F32(k) * span
    sketch.depth = wall_depth(rope, from + span / 2)
    sketch.stroke(on_wall(from, up), on_wall(from + span, up), 0.04, ink)
  }
}

// It climbs from one eave, passes the crown, and comes down on the other side.
fn add_roof_rope(edit sketch: Sketch, bearing: F32, left: F32) {
  var from = on_roof(bearing, 0)
  for k in 1..=16 {
    along = F32(k) / 16 * left
    to = on_roof(bearing, 0).mix(on_roof(bearing + 2.3, 0), along)
      + vec2(0, (along * pi).sin() * 0.6)
    sketch.stroke(from, to, 0.035, ink)
    from = to
  }
}

fn add_flap(edit sketch: Sketch, at: Vec2) {
  for k, colour in [indigo, felt, orange] {
    (x, y) = (vec2(1.1 - F32(k * k) * 0.2, 0), vec2(0, 1 - F32(k * k) * 0.18))
    sketch.patch([at - x, at - y, at + x, at + y], colour)
  }
}

fn add_lattice(edit sketch: Sketch, piece: Piece, left: F32) {
  gap = (tau - 2 * half_door) / F32(piece.kind.count) / 8
  middle = door_bearing + half_door + (F32(piece.number) + 0.5) * gap * 8
  for k in -4..4 {
    (from, to) = (middle + F32(k) * gap * left, middle + F32(k + 1) * gap * left)
    sketch.depth = wall_depth(piece, from)
    for row in 0..3 {
      (low, high) = (F32(row) / 3, F32(row + 1) / 3)
      sketch.stroke(on_wall(from, low), on_wall(to, high), 0.028, willow)
      sketch.stroke(on_wall(from, high), on_wall(to, low), 0.028, willow)
    }
  }
}

pub fn add_folded_lattice(edit sketch: Sketch, foot: Vec2) {
  for k in -4..3 {
    start = foot + vec2(F32(k) * 0.2, 0)
    sketch.stroke(start, start + vec2(0.5, 0.5), 0.035, willow)
    sketch.stroke(start + vec2(0, 0.5), start + vec2(0.5, 0), 0.035, willow * 0.7)
  }
}

fn add_crown_on_posts(edit sketch: Sketch) {
  add_crown(edit sketch, vec2(0, crown_height))
  sketch.depth = 0
  for x in [-crown_radius, crown_radius] {
    sketch.line(vec2(x, 0), vec2(x, crown_height), 0.05, orange)
  }
}

pub fn add_crown(edit sketch: Sketch, at: Vec2) {
  for k in 0..16 {
    rim = at + point(F32(k) * tau / 16, crown_radius, 0)
    if k % 2 == 0 { sketch.line(at, rim, 0.025, orange) }
    sketch.line(rim, at + point(F32(k + 1) * tau / 16, crown_radius, 0), 0.07, gold)
  }
}

// `sill` is the middle of the door's bottom edge.
pub fn add_door(edit sketch: Sketch, sill: Vec2) {
  sketch.box(sill, 1.05, wall_height, orange)
  sketch.box(sill + vec2(0, 0.14), 0.72, wall_height - 0.32, teal)
  for up in [0.45, 1.05] {
    sketch.disc(sill + vec2(0, F32(up)), 0.17, gold)
    sketch.disc(sill + vec2(0, F32(up)), 0.08, orange)
  }
}
