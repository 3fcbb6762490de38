// Sketches the camp as it is at this moment. The Packing says where each piece is drawn.
import shading { Vec2 }
import ../camp { Camp, Ribbon }
import ./animals { add_dog }
import ./caravan { add_cart }
import ./carrying { add_laid_pole, add_worker }
import ./people { add_child }
import ./ribbon { add_ribbon }
import ./sketch { Sketch }
import ./sky { add_cloud }
import ./yurt

// A tap may miss a piece by this many metres.
const reach: F32 = 0.5

// No standing piece, and no ribbon on one, is drawn within reach of a place that's farther out.
const farthest_tap: F32 = 7.5

pub fn sketch_of(camp: Camp) -> Sketch {
  var sketch = Sketch()
  add_pieces(edit sketch, camp)
  add_cloud(edit sketch, camp)
  add_child(edit sketch, camp.play.child.walker)
  add_dog(edit sketch, camp.play.dog.walker, camp.seconds())
  for cart in camp.yard.carts {
    add_cart(edit sketch, cart, camp.yard.packing, camp.seconds())
  }

  add_workers(edit sketch, camp)
  sketch
}

// What a tap would ask for. It goes by the very shapes that are drawn, so it's what the viewer
// sees.
pub fn ribbon_for(camp: Camp, tap: Vec2) -> Ribbon? {
  if tap.length() > farthest_tap { return none }
  var sketch = Sketch()
  add_pieces(edit sketch, camp)
  add_workers(edit sketch, camp)
  (piece, at) = try sketch.standing_piece_at(tap, reach)
  Ribbon { id: camp.yard.packing.pieces.find(piece) else panic("it's from this camp"), at }
}

// A ribbon counts as part of its piece, so that a tap on it takes it off.
fn add_pieces(edit sketch: Sketch, camp: Camp) {
  for id, piece in camp.yard.packing.pieces {
    sketch.piece = piece
    if piece.place == :standing { yurt.add_piece(edit sketch, piece, 1) }
    if piece.place == :on_grass and camp.yard.laid.get(id) is some(at) {
      add_laid_pole(edit sketch, at)
    }

    if camp.ribbon is some(ribbon) and ribbon.id == id {
      add_ribbon(edit sketch, ribbon.at, camp.seconds())
    }
  }

  sketch.piece = none
}

fn add_workers(edit sketch: Sketch, camp: Camp) {
  for worker in camp.workers {
    add_worker(edit sketch, worker, camp.yard.packing.carried_by(worker.adult))
  }
}
