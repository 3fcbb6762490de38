// The wind on the wet paper, which draws the paint out in long streaks.
import shading { Vec2, clamp, mix, noise, smoothstep, vec2 }

// `middle` is how far downwind of the home the heaviest rain is falling, and `speed` is how far
// that advances in a beat.
pub data Wind { way: Vec2, middle: F32, speed: F32 }

// How much a place lies in a streak, from 0 to 1. They're faint upwind of the flower, or the ropes'
// ink would be blown all over its petals.
pub fn Wind.streak_at(self, at: Vec2) -> F32 {
  lee = smoothstep(0, 10, at.dot(@way) + at.cross(@way).abs() * 0.6)
  smoothstep(0.48, 0.72, @grooves_at(at)) * mix(0.2, 1, lee)
}

fn Wind.grooves_at(self, at: Vec2) -> F32 { noise(vec2(at.dot(@way) * 0.08, at.cross(@way) * 2.3)) }

// The push on paint in a streak. It's strongest just behind the rain, where all of the paper is
// wet. Elsewhere it would only heap the paint up at the edge of each puddle. It lasts as
// long from any side, and dies down before the last of a streak's chalk has dissolved.
pub fn Wind.push_at(self, at: Vec2, water: F32) -> Vec2 {
  behind = @middle - at.dot(@way)
  squall = smoothstep(-2, 2, behind) * smoothstep(230, 150, behind / @speed)
  (@way + @gathering_at(at)) * mix(smoothstep(0, 0.25, water) * 0.3, 1, squall)
}

// Paint that crosses the grid on a slant goes in steps, and would spread out of its streak.
fn Wind.gathering_at(self, at: Vec2) -> Vec2 {
  aside = @way.perpendicular()
  slope = @grooves_at(at + aside * 0.1) - @grooves_at(at - aside * 0.1)
  aside * (clamp(slope * 6, -1, 1) * (@way.x * @way.y).abs() * 0.75)
}
