// The family, in their working deels and boots.
import math { pi }
import shading { Rgb, Vec2, saturate, vec2 }
import ../palette { paint }
import ../pieces { Adult }
import ../walker { Walker, pace_length }
import ./sketch { Sketch, ink }

const skin: Rgb = paint(0xd9a273)
const black_hair: Rgb = paint(0x251f22)

pub type Headwear = hat | scarf | plait | bare

pub data Outfit { deel: u32, sash: u32, headwear: Headwear, size: F32 }

pub table outfit_of(adult: Adult) -> Outfit {
  :mother      => Outfit { deel: 0x1f7f72, sash: 0xf4c542, headwear: :scarf, size: 1.12 }
  :father      => Outfit { deel: 0x2d4f9e, sash: 0xf08a24, headwear: :hat, size: 1.2 }
  :grandmother => Outfit { deel: 0x6e3a7c, sash: 0xdfe6e2, headwear: :scarf, size: 1.05 }
  :uncle       => Outfit { deel: 0x7a2e2a, sash: 0x86b7d4, headwear: :bare, size: 1.18 }
  :daughter    => Outfit { deel: 0x2f96cf, sash: 0xf2707a, headwear: :plait, size: 1.04 }
}

// `stoop` runs from 0 to 1. With no place for the `hands`, the arms swing free.
pub data Pose { stoop: F32 = 0, hands: Vec2? = none }

// Leaves the sketch standing where the person is, so that their load can be added.
pub fn add_person(edit sketch: Sketch, walker: Walker, outfit: Outfit, pose: Pose) {
  sketch.stand_at(walker.at, facing: walker.facing(), size: outfit.size)
  sketch.shadow(vec2(-0.2, 0), vec2(0.2, 0), 0.13)

  paces = walker.walked / (pace_length * min(outfit.size, 1))
  swing = (paces * pi).sin() * saturate(walker.speed / 2)
  hip = vec2(-0.1 * pose.stoop, 0.92 - swing * swing * 0.04 - pose.stoop * 0.06)
  spine = vec2(0.04 + walker.speed * 0.02 + pose.stoop * 0.8, 1).normalize_or_zero()
  shoulder = hip + spine * 0.38
  deel = paint(outfit.deel)

  add_arm(edit sketch, shoulder, pose.hands else vec2(swing * 0.3, 0.82), deel * 0.75)
  add_leg(edit sketch, hip, -swing)
  add_leg(edit sketch, hip, swing)
  add_deel(edit sketch, hip, shoulder, swing, outfit)
  add_head(edit sketch, shoulder + spine * 0.27, outfit)
  sketch.depth += 0.01
  add_arm(edit sketch, shoulder, pose.hands else vec2(-swing * 0.3, 0.82), deel)
}

pub fn add_child(edit sketch: Sketch, walker: Walker) {
  outfit = Outfit { deel: 0xe0447c, sash: 0xfbe9a0, headwear: :bare, size: 0.74 }
  pose = if walker.speed == 0 { Pose { stoop: 0.7, hands: vec2(0.5, 0.75) } } else { Pose {} }
  add_person(edit sketch, walker, outfit, pose)
}

fn add_leg(edit sketch: Sketch, hip: Vec2, swing: F32) {
  heel = vec2(swing * 0.32, 0.05 + max(-swing, 0) * 0.07)
  sketch.line(hip, heel, 0.045, ink)
  sketch.line(heel, heel + vec2(0.12, swing * 0.04), 0.025, ink)
}

fn add_arm(edit sketch: Sketch, shoulder: Vec2, hand: Vec2, sleeve: Rgb) {
  elbow = shoulder.mix(hand, 0.5) - (hand - shoulder).perpendicular() * 0.14
  sketch.disc(hand, 0.05, skin)
  sketch.line(shoulder, elbow, 0.055, sleeve)
  sketch.line(elbow, elbow.mix(hand, 0.72), 0.05, sleeve)
}

fn add_deel(edit sketch: Sketch, hip: Vec2, shoulder: Vec2, swing: F32, outfit: Outfit) {
  (waist, hem) = (vec2(0.12, 0), 0.22 + swing.abs() * 0.07)
  sketch.patch([hip - waist, hip + waist, vec2(hem, 0.44), vec2(-hem, 0.42)], paint(outfit.deel))
  sketch.line(hip, hip.mix(shoulder, 0.85), 0.165, paint(outfit.deel))
  sketch.stroke(hip - waist, hip + waist, 0.06, paint(outfit.sash))
}

fn add_head(edit sketch: Sketch, at: Vec2, outfit: Outfit) {
  cover = if outfit.headwear == :scarf { paint(outfit.sash) } else { black_hair }
  sketch.disc(at + vec2(-0.02, 0.02), 0.145, cover)
  sketch.disc(at + vec2(0.045, -0.025), 0.105, skin)
  sketch.stroke(at + vec2(0.08, 0), at + vec2(0.095, 0), 0.013, black_hair)
  match outfit.headwear {
    :hat => {
      sketch.box(at + vec2(0, 0.12), 0.17, 0.09, paint(0x8a6a48))
      sketch.line(at + vec2(-0.24, 0.08), at + vec2(0.25, 0.11), 0.025, paint(0x8a6a48))
    }
    :scarf => sketch.line(at + vec2(-0.14, -0.03), at + vec2(-0.26, -0.14), 0.035, cover)
    :plait => sketch.line(at + vec2(-0.14, 0), at + vec2(-0.27, -0.48), 0.02, cover)
    :bare => {}
  }
}
