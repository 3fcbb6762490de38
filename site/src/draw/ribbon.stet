// The ribbon on the piece that's been asked for. It's the sky blue of a khadag.
import shading { Rgb, Vec2, vec2 }
import ../palette { paint }
import ./depths
import ./sketch { Sketch }

const silk: Rgb = paint(0x1c8cf5)
const hem: Rgb = paint(0xffffff)

// It's drawn over everything, and a white hem sets it off from any piece.
pub fn add_ribbon(edit sketch: Sketch, knot: Vec2, seconds: F32) {
  sketch.stand_at(knot)
  for k, (colour, radius) in [(hem, F32(0.11)), (silk, F32(0.05))] {
    sketch.depth = depths.ribbon + F32(k)
    for side in [F32(-1), 1] {
      (top, bottom) = (vec2(side * 0.4, 0.24), vec2(side * 0.42, -0.1))
      sketch.patch([Vec2.zero(), Vec2.zero(), top, bottom], colour, radius: radius)

      flutter = (seconds * 4 + side).sin() * 0.06
      (bend, tip) = (vec2(side * 0.2, -0.42), vec2(side * 0.27 + flutter, -0.75))
      sketch.line(Vec2.zero(), bend, radius + 0.02, colour)
      sketch.line(bend, tip, radius + 0.02, colour)
    }
  }

  sketch.depth += 1
  sketch.disc(Vec2.zero(), 0.09, silk * 0.75)
}
