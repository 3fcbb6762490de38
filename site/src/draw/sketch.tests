// The top left and bottom right corners of all that's been sketched, but for shadows.
pub fn corners_of(sketch: Sketch) -> (Vec2, Vec2) {
  var low = vec2(1000, 1000), high = -low
  for shape in sketch.shapes.filter(shape => shape.colour.a > 0.5) {
    for corner in [shape.a, shape.b, shape.c, shape.d] {
      (low, high) = (low.min(corner - shape.radius), high.max(corner + shape.radius))
    }
  }

  (low, high)
}
