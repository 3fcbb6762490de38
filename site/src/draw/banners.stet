// An empty cart flies a cloth that's painted with the load that it's waiting for.
import shading { Rgb, Vec2, direction, vec2 }
import ../palette { paint }
import ../pieces { Cargo }
import ./furniture { add_chest, add_stove }
import ./sketch { Sketch, ink }
import ./yurt

// A banner takes up the room that the load will.
const cloth: Vec2 = vec2(2.5, 1.5)

// Each has its own colour, so that they can be told apart when they're only a few pixels high.
table cloth_of(cargo: Cargo) -> u32 {
  :felts     => 0x6f9fd0
  :timber    => 0xfdf6e4
  :household => 0xe9a7a0
}

// `foot` is the middle of the cloth's bottom edge.
pub fn add_banner(edit sketch: Sketch, cargo: Cargo, foot: Vec2) {
  sketch.box(foot, cloth.x, cloth.y, paint(cloth_of(cargo)))
  sketch.depth += 0.002
  middle = foot + vec2(0, cloth.y / 2)
  match cargo {
    :felts => add_felt_and_rope(edit sketch, middle)
    :timber => add_poles_and_lattice(edit sketch, middle)
    :household => add_stove_and_chest(edit sketch, middle)
  }
}

fn add_felt_and_rope(edit sketch: Sketch, middle: Vec2) {
  roll = middle - vec2(0.58, 0)
  sketch.disc(roll, 0.53, yurt.felt)
  add_coil(edit sketch, roll, 0.42, 0.03, yurt.felt * 0.6)
  add_coil(edit sketch, middle + vec2(0.6, 0), 0.54, 0.075, ink)
}

fn add_coil(edit sketch: Sketch, middle: Vec2, radius: F32, thickness: F32, colour: Rgb) {
  var from = middle
  for k in 1..=28 {
    to = middle + direction(F32(k) * 0.5) * (radius * F32(k) / 28)
    sketch.stroke(from, to, thickness, colour)
    from = to
  }
}

fn add_poles_and_lattice(edit sketch: Sketch, middle: Vec2) {
  for k in 0..3 {
    foot = middle + vec2(F32(k) * 0.32 - 1.05, -0.55)
    sketch.stroke(foot, foot + vec2(0.25, 1.1), 0.09, yurt.orange)
  }

  for k in 0..4 {
    corner = middle + vec2(F32(k % 2) * 0.5 + 0.1, F32(k / 2) * 0.55 - 0.55)
    sketch.stroke(corner, corner + vec2(0.5, 0.55), 0.05, yurt.willow)
    sketch.stroke(corner + vec2(0, 0.55), corner + vec2(0.5, 0), 0.05, yurt.willow)
  }
}

fn add_stove_and_chest(edit sketch: Sketch, middle: Vec2) {
  add_stove(edit sketch, middle + vec2(-0.8, -0.55))
  add_chest(edit sketch, middle + vec2(0.38, -0.55), size: 1.9)
}
