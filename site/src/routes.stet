// The ways that people walk with each sort of piece. Together they make the flower.
import math { pi, tau }
import shading { Vec2, direction, mix, smoothstep, vec2 }
import ./sheet { Sheet, home_radius }

// People stand this far from the middle to work on the walls.
const working_radius: F32 = home_radius + 0.5

// What shapes a route. Everyone drifts toward the `cart` that their load is bound for, and `swirl`
// is the day's habit of veering to one side.
pub data Lean { sheet: Sheet, cart: Vec2, swirl: F32 }

pub fn by_the_wall(bearing: F32) -> Vec2 { direction(bearing) * working_radius }

// The farther out a place is, the more it's moved.
fn Lean.bend(self, at: Vec2) -> Vec2 {
  out = max(at.length() - working_radius, 0) / 8
  turned = at.rotate(direction(@swirl * out))

  // The flower spreads along the sheet's longer side.
  spare = @sheet.size / min(@sheet.size.x, @sheet.size.y) - 1
  pull = @cart.normalize_or_zero() * 2.2 + @cart * 0.09
  pulled = turned + (turned * spare * 0.42 + pull) * min(out, 1).pow(1.3)

  // A route that would leave the paper is eased back onto it.
  room = @sheet.size / 2 - 1.2
  (pulled / room).map(share => share / (1 + share.powi(8)).pow(0.125)) * room
}

// A rope is walked round the yurt the way the sun goes, and coiled in ever wider loops.
pub fn Lean.loops(self, bearing: F32, reach: F32, count: F32) -> List<Vec2> {
  List.filled_by(160, k => {
    along = F32(k + 1) / 160
    round = bearing + along.pow(0.8) * tau * 0.5
    out = smoothstep(0, 0.2, along)
    loop_radius = (reach - working_radius) * 0.33 * out
    centre = direction(round) * mix(working_radius + 0.2, reach - loop_radius, out)
    @bend(centre - direction(round + along * tau * count) * loop_radius)
  })
}

// Out and back again, as when a felt is dragged over the grass to get the dust off. It comes back
// on the side that's nearer to its cart.
pub fn Lean.petal(self, bearing: F32, length: F32, width: F32) -> List<Vec2> {
  side: F32 = if direction(bearing).cross(@cart) < 0 { -1 } else { 1 }
  List.filled_by(48, k => {
    angle = F32(k + 1) / 48 * pi
    out = working_radius + length * max(angle.sin(), 0).pow(1.2)
    across = ((2 * angle).sin() * 0.9 + angle.cos() * 0.2) * -side * width
    @bend(vec2(out, across).rotate(direction(bearing)))
  })
}

// A roof pole is drawn out of the crown along its own length, and walked well clear.
pub fn Lean.ray(self, bearing: F32, length: F32) -> List<Vec2> {
  List.filled_by(8, k => @bend(direction(bearing) * (working_radius + length * F32(k + 1) / 8)))
}
