// Sketches the camp as it is at this moment. The Packing says where each piece is drawn.
import ../camp { Camp }
import ./sketch { Sketch }
import ./yurt

pub fn sketch_of(camp: Camp) -> Sketch {
  var sketch = Sketch()
  for piece in camp.yard.packing.pieces {
    if piece.place == :standing { yurt.add_piece(edit sketch, piece, 1) }
  }

  sketch
}
