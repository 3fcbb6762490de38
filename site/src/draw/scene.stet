// Sketches the camp as it is at this moment. The Packing says where each piece is drawn.
import ../camp { Camp }
import ./animals { add_dog }
import ./caravan { add_cart }
import ./carrying { add_laid_pole, add_worker }
import ./people { add_child }
import ./sketch { Sketch }
import ./sky { add_cloud }
import ./yurt

pub fn sketch_of(camp: Camp) -> Sketch {
  var sketch = Sketch()
  packing = camp.yard.packing
  for id, piece in packing.pieces {
    if piece.place == :standing { yurt.add_piece(edit sketch, piece, 1) }
    if piece.place == :on_grass and camp.yard.laid.get(id) is some(at) {
      add_laid_pole(edit sketch, at)
    }
  }

  add_cloud(edit sketch, camp)
  add_child(edit sketch, camp.play.child.walker)
  add_dog(edit sketch, camp.play.dog.walker, camp.seconds())
  for cart in camp.yard.carts { add_cart(edit sketch, cart, packing, camp.seconds()) }
  for worker in camp.workers {
    add_worker(edit sketch, worker, packing.carried_by(worker.adult))
  }

  sketch
}
