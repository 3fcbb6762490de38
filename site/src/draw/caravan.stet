// A cart and its camel, with the load as far as it has been piled.
import math { tau }
import shading { Rgb, Vec2, direction, random, vec2 }
import ../carts { Cart }
import ../packing { Packing }
import ../palette { paint }
import ../pieces { Cargo, Piece }
import ./animals { add_camel }
import ./banners { add_banner }
import ./furniture { add_chest, add_stove, colour_of }
import ./sketch { Sketch, ink }
import ./yurt

const wood: Rgb = paint(0x7c5638)
const bed: Vec2 = vec2(0, 0.8)

table coat_of(cargo: Cargo) -> u32 {
  :felts     => 0xc98f52
  :timber    => 0xead6b0
  :household => 0xa06a42
}

pub fn add_cart(edit sketch: Sketch, cart: Cart, packing: Packing, time: F32) {
  sketch.stand_at(cart.walker.at, facing: cart.facing)
  sketch.shadow(vec2(-1.1, 0), vec2(3.3, 0), 0.2)
  coat = paint(coat_of(cart.cargo))
  add_camel(edit sketch, vec2(2.6, 0), cart.walker, coat, time + F32(Int(cart.cargo)) * 7)

  load = packing.pieces.filter(piece => piece.place == :loaded and piece.kind.cargo == cart.cargo)
  if load.is_empty() { add_banner(edit sketch, cart.cargo, bed + vec2(0, 0.15)) }
  for piece in load {
    sketch.depth += 0.002
    add_stowed(edit sketch, piece)
  }

  sketch.depth += 0.002
  if packing.tied.has(cart.cargo) { add_lashings(edit sketch) }
  add_body(edit sketch, cart.walker.walked)
  if not packing.is_done() and cart.walker.distance_to(cart.goal) > 0.5 {
    add_pennant(edit sketch, cart.goal, time)
  }
}

// It marks the place that a cart has been sent to.
fn add_pennant(edit sketch: Sketch, at: Vec2, time: F32) {
  sketch.stand_at(at)
  tip = vec2(1, 1.5 + (time * 6).sin() * 0.1)
  sketch.shadow(vec2(-0.15, 0), vec2(0.15, 0), 0.1)
  sketch.patch([vec2(0, 1.8), tip, tip, vec2(0, 1.2)], paint(0x3f9fe0))
  sketch.line(Vec2.zero(), vec2(0, 1.85), 0.035, wood)
}

fn add_body(edit sketch: Sketch, rolled: F32) {
  sketch.box(bed - vec2(0, 0.14), 2.6, 0.1, wood)
  for x in [vec2(-1.28, 0), vec2(1.28, 0)] {
    sketch.line(bed + x, bed + x + vec2(0, 0.45), 0.035, wood)
  }

  sketch.box(vec2(2.58, 1.1), 0.26, 0.42, paint(0xbd3440))
  sketch.line(vec2(1.3, 0.72), vec2(2.65, 1.2), 0.035, wood)

  hub = vec2(0, 0.52)
  for k in 0..12 {
    angle = F32(k) * tau / 12 - rolled * 2
    rim = hub + direction(angle) * 0.5
    if k % 2 == 0 { sketch.line(hub, rim, 0.015, wood * 1.4) }
    sketch.line(rim, hub + direction(angle + tau / 12) * 0.5, 0.04, wood * 1.4)
  }
}

// Each piece has its own place on the cart.
fn add_stowed(edit sketch: Sketch, piece: Piece) {
  number = F32(piece.number)
  match piece.kind {
    :rope => add_roll(edit sketch, bed + vec2(number * 0.5 - 1, 0.12), ink * 1.5)
    :flap => sketch.line(bed + vec2(-1.1, 0.3), bed + vec2(1.1, 0.3), 0.06, yurt.indigo)
    :roof_felt => add_roll(edit sketch, bed + vec2(number * 0.37 - 1.11, 0.52), colour_of(piece))
    :wall_felt => add_roll(edit sketch, bed + vec2(number * 0.32 - 0.96, 0.85), colour_of(piece))
    :pole => {
      start = bed + vec2(random(piece.number) * 0.4 - 1.6, F32(piece.number / 7) * 0.09)
      sketch.line(start, start + vec2(2.8, 0), 0.03, yurt.orange)
    }
    :lattice => yurt.add_folded_lattice(edit sketch, bed + vec2(number * 0.17 - 0.4, 0.55))
    :crown => yurt.add_crown(edit sketch, bed + vec2(-0.55, 0.7))
    :door => yurt.add_door(edit sketch, bed + vec2(0.6, 0))
    :stove => add_stove(edit sketch, bed + vec2(-1.15, 0))
    :chest => add_chest(edit sketch, bed + vec2(number * 0.7 - 0.5, 0))
    :rug => add_roll(edit sketch, bed + vec2(number * 0.42 - 0.45, 0.76), colour_of(piece))
  }
}

// Something that's been rolled up, seen from its end.
fn add_roll(edit sketch: Sketch, at: Vec2, colour: Rgb) {
  sketch.disc(at, 0.19, colour)
  sketch.stroke(at, at, 0.11, colour * 0.72)
  sketch.stroke(at + vec2(0.01, 0.01), at + vec2(0.02, 0.02), 0.075, colour)
}

fn add_lashings(edit sketch: Sketch) {
  for k in -2..2 {
    (x, up) = (F32(k) * 0.58, F32(k.floor_mod(2)))
    sketch.stroke(bed + vec2(x, up), bed + vec2(x + 0.58, 1 - up), 0.035, ink)
  }
}
