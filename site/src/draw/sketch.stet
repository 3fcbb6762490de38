// Everything that stands on the steppe is sketched afresh for each frame, out of rounded patches of
// flat colour. As in a Mongolian painting, the ground is seen from above and each thing from its
// side.
import gpu
import graphics as g
import shading { Quad, Rgb, Rgba, Vec2, saturate, smoothstep, vec2 }
import ../palette { paint, to_light }
import ../pieces { Piece }
import ../sheet { home_radius }
import ./depths
import ./paper { Paper }

pub const ink: Rgb = paint(0x3a2c2a)

// All that's within `radius` of a convex patch. Its corners may coincide, to make a line or a disc.
// A shape covers those of less `depth`.
data Shape { a: Vec2, b: Vec2, c: Vec2, d: Vec2, radius: F32, colour: Rgba, depth: F32 }

// One of the shapes that show a piece of the yurt.
data Part { shape: Shape, piece: Piece }

// Shapes are given with x forward and y up, from the `origin` of the thing that's being drawn.
// Those at one depth share an outline. They count as parts of the `piece` that's being drawn.
pub type Sketch {
  shapes: List<Shape> = [],
  parts: List<Part> = [],
  origin: Vec2 = Vec2.zero(),
  scale: Vec2 = vec2(1, -1),
  pub depth: F32 = 0,
  pub piece: Piece? = none,
}

pub fn Sketch.new() -> Sketch { Sketch {} }

pub fn Sketch.stand_at(edit self, at: Vec2, facing: F32 = 1, size: F32 = 1) {
  (@origin, @scale) = (at, vec2(facing, -1) * size)
  room = if at.length() < home_radius { 0 } else { depths.room_for_the_yurt }
  @depth = if at.y < 0 { at.y - room } else { at.y + room }
}

// The same for something that lies flat, under everyone's feet.
pub fn Sketch.lie_at(edit self, at: Vec2) {
  (@origin, @scale, @depth) = (at, vec2(1, 1), depths.on_the_grass)
}

pub fn Sketch.patch(edit self, corners: [Vec2; 4], colour: Rgb, radius: F32 = 0.03) {
  @add(corners, radius + 0.03, ink.with_alpha(0.8), @depth - 0.001)
  @add(corners, radius, colour.opaque(), @depth)
}

pub fn Sketch.line(edit self, from: Vec2, to: Vec2, radius: F32, colour: Rgb) {
  @patch([from, from, to, to], colour, radius: radius)
}

pub fn Sketch.disc(edit self, at: Vec2, radius: F32, colour: Rgb) { @line(at, at, radius, colour) }

// `foot` is the middle of the box's bottom edge.
pub fn Sketch.box(edit self, foot: Vec2, width: F32, height: F32, colour: Rgb) {
  (half, up) = (vec2(width / 2, 0), vec2(0, height))
  @patch([foot - half, foot + half, foot + half + up, foot - half + up], colour)
}

// A line with no outline.
pub fn Sketch.stroke(edit self, from: Vec2, to: Vec2, radius: F32, colour: Rgb) {
  @add([from, from, to, to], radius, colour.opaque(), @depth)
}

pub fn Sketch.shadow(edit self, from: Vec2, to: Vec2, radius: F32) {
  @add([from, from, to, to], radius, paint(0x2c3050).with_alpha(0.3), depths.shadow)
}

fn Sketch.add(edit self, corners: [Vec2; 4], radius: F32, colour: Rgba, depth: F32) {
  (a, b, c, d) = (@place(corners[0]), @place(corners[1]), @place(corners[2]), @place(corners[3]))
  shape = Shape { a, b, c, d, radius: radius * @scale.y.abs(), colour, depth }
  @shapes.push(shape)
  if @piece is some(piece) { @parts.push(Part { shape, piece }) }
}

fn Sketch.place(self, point: Vec2) -> Vec2 { @origin + point * @scale }

// The piece that's seen at a place, or else the nearest that's seen within `reach`, along with the
// closest spot on it. Only a standing piece is returned, but any piece hides what's behind it.
pub fn Sketch.standing_piece_at(self, at: Vec2, reach: F32) -> (Piece, Vec2)? {
  if @front_part_at(at) is some(front) {
    return if front.piece.place == :standing {
      (front.piece, front.shape.closest_to(at))
    } else {
      none
    }
  }

  for part in @parts.filter(part => part.gap_to(at) <= reach).sorted_by(part => part.gap_to(at)) {
    spot = part.shape.closest_to(at)
    if @front_part_at(spot) is some(seen) and seen.piece.place == :standing {
      return (seen.piece, spot)
    }
  }

  none
}

// Of shapes at one depth, the last is drawn on top.
fn Sketch.front_part_at(self, at: Vec2) -> Part? {
  @parts.filter(part => part.gap_to(at) <= 0).reversed().max_by(part => part.shape.depth)
}

// On a phone, even the thinnest line takes up a whole pixel.
fn Part.gap_to(self, at: Vec2) -> F32 { @shape.distance_to(at) - max(@shape.radius, 0.05) }

pub fn Sketch.draw(self, edit pass: g.RenderPass, paper: Paper, pixel_size: F32) {
  if @shapes.is_empty() { return }
  pass.draw_quads(
    gpu.Buffer.of(@shapes.sorted_by(shape => shape.depth)),
    :alpha,
    shape => shape.bounds(pixel_size),
    (pixel, shape) => {
      at = pixel.position_2d()
      tooth = paper.grain.sample(paper.sheet.uv(at)).r
      coverage = saturate(0.5 - (shape.distance_to(at) - shape.radius) / pixel_size)
      on_sheet = smoothstep(-0.6, 0, paper.sheet.depth_of(at))
      to_light(shape.colour.rgb() * (0.94 + tooth * 0.12))
        .with_alpha(shape.colour.a * coverage * on_sheet)
    },
  )
}

fn Shape.bounds(self, margin: F32) -> Quad {
  (low, high) = (@a.min(@b).min(@c).min(@d), @a.max(@b).max(@c).max(@d))
  half = (high - low) / 2 + (@radius + margin)
  Quad { center: low.mix(high, 0.5), across: vec2(half.x, 0), down: vec2(0, half.y) }
}

// The closest place on the patch itself, which for a line is along its middle.
fn Shape.closest_to(self, at: Vec2) -> Vec2 {
  if @distance_to(at) <= 0 { return at }
  on_edges = [(@a, @b), (@b, @c), (@c, @d), (@d, @a)].map(
    ((from, to)) => from.mix(to, share_along(to - from, at - from))
  )
  on_edges.min_by(spot => (spot - at).length()) else panic("a patch has four edges")
}

// How far along an edge its closest place is, to one that's `offset` from its start.
fn share_along(edge: Vec2, offset: Vec2) -> F32 {
  saturate(offset.dot(edge) / max(edge.length_squared(), 0.000001))
}

// It's negative inside the patch, where a point is on the same side of all four edges.
fn Shape.distance_to(self, at: Vec2) -> F32 {
  corners = [@a, @b, @c, @d, @a]
  var nearest: F32 = 1000, leftmost: F32 = 0, rightmost: F32 = 0
  for k in 0..4 {
    (edge, offset) = (corners[k + 1] - corners[k], at - corners[k])
    nearest = min(nearest, (offset - edge * share_along(edge, offset)).length())
    (leftmost, rightmost) = (min(leftmost, edge.cross(offset)), max(rightmost, edge.cross(offset)))
  }

  has_area = (@c - @a).cross(@d - @b).abs() > 0.0001
  if has_area and (leftmost == 0 or rightmost == 0) { -nearest } else { nearest }
}
