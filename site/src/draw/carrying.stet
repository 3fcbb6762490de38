// A worker, with whatever they have in their hands.
import math { pi }
import shading { Rgb, Vec2, saturate, vec2 }
import ../pieces { Piece }
import ../worker { Worker, ticks_to_handle }
import ./furniture { add_chest, add_stove, colour_of }
import ./people { Pose, add_person, outfit_of }
import ./sketch { Sketch, ink }
import ./yurt

pub fn add_worker(edit sketch: Sketch, worker: Worker, load: [Piece]) {
  sketch.piece = none
  add_person(edit sketch, worker.walker, outfit_of(worker.adult), pose_of(worker, load))
  sketch.depth -= 0.005
  for k, piece in load { add_load(edit sketch, worker, piece, F32(k)) }

  if load is [piece] and piece.is_on_the_yurt {
    yurt.add_piece(edit sketch, piece, 1 - worker.carried_for() / piece.kind.metres_to_free)
  }
}

fn pose_of(worker: Worker, load: [Piece]) -> Pose {
  stoop = (F32(worker.effort) / ticks_to_handle * pi).sin().powi(2) * 0.6
  if worker.effort > 0 { return Pose { stoop, hands: vec2(0.5, 1.1 - stoop * 0.5) } }
  piece = load.first() else return Pose {}
  is_dragged = piece.kind is :rope | :roof_felt | :wall_felt | :flap | :rug
  Pose { stoop: 0.15, hands: if is_dragged { vec2(-0.3, 0.85) } else { vec2(0.4, 1) } }
}

// `rank` is the piece's position in a bundle.
fn add_load(edit sketch: Sketch, worker: Worker, piece: Piece, rank: F32) {
  sketch.piece = piece
  match piece.kind {
    :rope => add_dragged(edit sketch, worker, 0, ink)
    :roof_felt | :wall_felt => add_dragged(edit sketch, worker, 0.75, yurt.felt)
    :flap | :rug => add_dragged(edit sketch, worker, 0.4, colour_of(piece))
    :pole =>
      sketch.line(vec2(-1.1, 0.75 + rank * 0.06), vec2(1.3, 1.2 - rank * 0.04), 0.03, yurt.orange)
    :crown => yurt.add_crown(edit sketch, vec2(0.8, 1.2))
    :door => yurt.add_door(edit sketch, vec2(0.85, 0.3))
    :lattice => yurt.add_folded_lattice(edit sketch, vec2(0.1, 0.6))
    :stove => add_stove(edit sketch, vec2(0.55, 0.75))
    :chest => add_chest(edit sketch, vec2(0.6, 0.8))
  }
}

// Something soft hangs from the hands, and spreads out over the grass behind.
fn add_dragged(edit sketch: Sketch, worker: Worker, half_width: F32, colour: Rgb) {
  sketch.lie_at(Vec2.zero())
  var from = worker.walker.at - vec2(0.33 * worker.walker.facing(), 0.95), from_side = Vec2.zero()
  for k in 1..worker.train.size {
    to = worker.train[k]
    across = (to - worker.train[k - 1]).normalize_or_zero().perpendicular()
    side = across * (half_width * saturate(F32(k) / 3) * saturate(worker.carried_for() / 2))
    fold = colour * (1 - F32(k % 2) * 0.05)
    sketch.patch([from - from_side, from + from_side, to + side, to - side], fold)
    (from, from_side) = (to, side)
  }
}

// A pole lies pointing away from the home, as it was carried.
pub fn add_laid_pole(edit sketch: Sketch, at: Vec2) {
  sketch.lie_at(at)
  sketch.line(at.normalize_or_zero() * -1.9, at.normalize_or_zero() * 0.7, 0.04, yurt.orange)
}
