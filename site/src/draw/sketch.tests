import math { tau }
import ../camp { Camp }
import ../sheet { Sheet }
import ../storm { beats_to_cross }
import ./sky { add_cloud }

// The top left and bottom right corners of all that's been sketched, but for shadows.
pub fn corners_of(sketch: Sketch) -> (Vec2, Vec2) {
  var low = vec2(1000, 1000), high = -low
  for shape in sketch.shapes.filter(shape => shape.colour.a > 0.5) {
    for corner in [shape.a, shape.b, shape.c, shape.d] {
      (low, high) = (low.min(corner - shape.radius), high.max(corner + shape.radius))
    }
  }

  (low, high)
}

// The discs that make up the cloud, once it has rained for so many beats.
fn cloud_on(beat: Int, edit camp: Camp) -> List<Shape> {
  while camp.beat() < beat { camp.tick() }
  var sketch = Sketch()
  add_cloud(edit sketch, camp)
  sketch.shapes.filter(shape => shape.a == shape.c)
}

fn breadth_of(cloud: [Shape], across: Vec2) -> F32 {
  places = cloud.map(disc => disc.a.dot(across)).sorted()
  places[places.size - 1] - places[0]
}

test "the cloud swells to span much of the page, and has gone once the rain has passed" {
  set_time_limit(3m)
  var camp = Camp(Sheet(each(0.5, 1.6)), vec2(18, 6), F32(each(0..8)) * tau / 8, 1)
  across = camp.storm.wind().perpendicular()
  (at_first, midway) = (cloud_on(1, edit camp), cloud_on(beats_to_cross / 2, edit camp))
  expect midway.sum(disc => disc.radius) > at_first.sum(disc => disc.radius) * 2
  expect breadth_of(at_first, across) < 5
  expect breadth_of(midway, across) > camp.storm.span(across) / 2
  expect cloud_on(beats_to_cross, edit camp)
    .all(disc => camp.sheet.depth_of(disc.a) < -disc.radius - 0.6)
}
