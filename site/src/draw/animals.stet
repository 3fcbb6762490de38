// The family's animals.
import shading { Rgb, Vec2, saturate, vec2 }
import ../palette { paint }
import ../walker { Walker }
import ./sketch { Sketch, ink }

// `at` is the ground under the middle of the camel. While it waits, it lowers its head to graze.
pub fn add_camel(edit sketch: Sketch, at: Vec2, walker: Walker, coat: Rgb, time: F32) {
  (moving, wool) = (saturate(walker.speed), coat * paint(0xb8a294))
  add_legs(edit sketch, at, vec2(0.5, 1), (walker.walked * 3).sin() * moving, coat)
  for x in [vec2(-0.33, 0), vec2(0.3, 0)] {
    sketch.line(at + x + vec2(0, 1.4), at + x * 1.1 + vec2(0, 1.68), 0.19, wool)
  }

  sketch.line(at + vec2(-0.75, 1.3), at + vec2(-0.88 + time.sin() * 0.06, 0.8), 0.03, wool)
  sketch.line(at + vec2(-0.42, 1.2), at + vec2(0.4, 1.18), 0.35, coat)

  grazing = saturate((time * 0.35).sin() * 3 - 1.2) * (1 - moving)
  throat = at + vec2(1.05, 1.1 - grazing * 0.2)
  head = at + vec2(1.25, 1.75).mix(vec2(1.35, 0.4), grazing)
  sketch.line(at + vec2(0.6, 1.15), throat, 0.19, wool)
  sketch.line(throat, head, 0.125, coat)
  sketch.line(head, head + vec2(0.3, -0.04 - grazing * 0.2), 0.1, coat)
  sketch.disc(head + vec2(-0.07, 0.12), 0.05, wool)
  sketch.stroke(head + vec2(0.1, 0.02), head + vec2(0.11, 0.02), 0.02, ink)
}

// A black and tan herding dog, with its tail curled over its back.
pub fn add_dog(edit sketch: Sketch, walker: Walker, time: F32) {
  (black, tan) = (paint(0x2b2528), paint(0xc98a4a))
  sketch.stand_at(walker.at, facing: walker.facing(), size: 1.15)
  sketch.shadow(vec2(-0.3, 0), vec2(0.3, 0), 0.1)
  add_legs(
    edit sketch,
    Vec2.zero(),
    vec2(0.22, 0.36),
    (walker.walked * 4).sin() * saturate(walker.speed) * 1.6,
    tan,
  )

  tail = vec2(-0.38 + (time * 11).sin() * 0.05, 0.68)
  sketch.line(vec2(-0.32, 0.48), tail, 0.045, black)
  sketch.line(tail, tail + vec2(0.12, 0.03), 0.05, tan)
  sketch.line(vec2(-0.2, 0.42), vec2(0.2, 0.43), 0.15, black)
  sketch.disc(vec2(0.29, 0.42), 0.08, paint(0xf3e8d2))
  sketch.line(vec2(0.4, 0.59), vec2(0.55, 0.57), 0.055, tan)
  sketch.disc(vec2(0.35, 0.63), 0.125, black)
  sketch.stroke(vec2(0.4, 0.67), vec2(0.41, 0.67), 0.02, tan)
}

// `hip` is where the front legs start, and the back ones mirror it.
fn add_legs(edit sketch: Sketch, at: Vec2, hip: Vec2, swing: F32, coat: Rgb) {
  for k in 0..4 {
    (end, side) = (F32(k % 2) * 2 - 1, F32(k / 2) * 2 - 1)
    foot = vec2(hip.x * end + side * hip.y * (0.09 + swing * end * 0.35), 0.04)
    sketch.line(
      at + hip * vec2(end, 1),
      at + foot,
      0.02 + hip.y * 0.045,
      coat * (0.88 + side * 0.1),
    )
  }
}
