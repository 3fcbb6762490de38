// The dry strokes. Each mark is drawn once, onto a texture that keeps it.
import gpu
import graphics as g
import shading { Rgb, Vec2, floor, fract, mix, modulo, noise, smoothstep, transparent, vec2 }
import ../brush { Mark, Pattern, Touch }
import ../palette { dry_colour, paint, stain, wet_colour }
import ../sheet { Sheet, home_radius }
import ../walker { pace_length }
import ./paper { Paper, extent }

// Both textures are premultiplied, and have the first `drawn` marks. `dry` is how they look, and
// `wet` is the stain that each would make.
pub type Chalk {
  pub readonly dry: g.Texture,
  pub readonly wet: g.Texture,
  pub readonly drawn: Size = 0,
}

data Dab { from: Touch, to: Touch, colour: Rgb, half_width: F32, pattern: Pattern, seed: F32 }

// A point of a stroke. `across` runs from -1 to 1, and `along` is in metres.
data Bristle { at: Vec2, across: F32, along: F32, pressure: F32 }

pub fn Chalk.new(sheet: Sheet, pixels_per_metre: F32) -> Chalk {
  Chalk { dry: blank(sheet, pixels_per_metre), wet: blank(sheet, pixels_per_metre) }
}

fn blank(sheet: Sheet, pixels_per_metre: F32) -> g.Texture {
  (width, height) = extent(sheet, pixels_per_metre)
  g.create_writable_texture(width, height)
}

// No single mark can be rubbed out, so to show fewer it starts again.
pub fn Chalk.show(edit self, marks: [Mark], paper: Paper) {
  if marks.size < @drawn {
    for texture in [@dry, @wet] {
      texture.redraw(transparent, (edit _) => {})
    }

    @drawn = 0
  }

  fresh = marks[@drawn..]
  if fresh.is_empty() { return }
  dry_dabs = fresh.map(mark => dab_of(mark, paint(dry_colour(mark.pigment))))
  wet_dabs = fresh.map(mark => dab_of(mark, stain(wet_colour(mark.pigment, paper.season))))
  draw_dabs(@dry, dry_dabs, paper)
  draw_dabs(@wet, wet_dabs, paper, filling: 0.2)
  @drawn = marks.size
}

fn dab_of(mark: Mark, colour: Rgb) -> Dab {
  Mark { from, to, pigment, seed } = mark
  Dab { from, to, colour, half_width: pigment.half_width, pattern: pigment.pattern, seed }
}

// Neighbouring marks share an edge, so a stroke is one ribbon with no gaps or overlaps. `filling`
// raises the paper's hollows, which water reaches and chalk skips.
fn draw_dabs(texture: g.Texture, list: [Dab], paper: Paper, filling: F32 = 0) {
  (dabs, camera) = (gpu.Buffer.of(list), paper.sheet.camera())
  texture.redraw(none, (edit pass) => {
    pass.draw(
      :triangle_strip,
      4,
      list.size,
      :premultiplied,
      (corner, index) => {
        dab = try dabs.items().get(index)
        touch = if corner < 2 { dab.from } else { dab.to }
        across = F32(corner % 2) * 2 - 1
        at = touch.at + touch.side * across
        (camera.project(at), Bristle { at, across, along: touch.walked, pressure: touch.pressure })
      },
      (_, bristle, index) => {
        dab = try dabs.items().get(index)
        tooth = paper.grain.sample(paper.sheet.uv(bristle.at)).r + filling

        // The floor is trodden too hard to take a mark.
        outside_home = smoothstep(0, 0.3, bristle.at.length() - home_radius)
        on_sheet = smoothstep(0.15, 0.6, paper.sheet.depth_of(bristle.at))
        dab.colour.opaque() * (coverage(dab, bristle, tooth) * outside_home * on_sheet)
      },
    )
  })
}

fn coverage(dab: Dab, bristle: Bristle, tooth: F32) -> F32 {
  match dab.pattern {
    :bristles => bristles(dab, bristle, tooth)
    :crosshatch => crosshatch(bristle, tooth)
    :footprints => footprints(bristle)
  }
}

// Some bristles hold more pigment than others, and a light one only catches the paper's high spots.
fn bristles(dab: Dab, bristle: Bristle, tooth: F32) -> F32 {
  hair = bristle.across * dab.half_width + dab.seed
  streaks = noise(vec2(hair * 15, bristle.along * 0.55)) * 0.55
    + noise(vec2(hair * 3.7, bristle.along * 0.3)) * 0.45
  load = streaks + bristle.pressure * 0.5 - bristle.across.powi(4) * 0.5
  smoothstep(0.88, 1.4, load + tooth * 0.7) * mix(0.6, 0.94, bristle.pressure)
}

// A lattice's laths run both ways, and each scores a line.
fn crosshatch(bristle: Bristle, tooth: F32) -> F32 {
  (along, across) = (bristle.along * 2.1, bristle.across * 1.5)
  off_lath = min((fract(along + across) - 0.5).abs(), (fract(along - across) - 0.5).abs())
  lath = smoothstep(0.14, 0.04, off_lath) * smoothstep(1, 0.8, bristle.across.abs())
  lath * smoothstep(0.7, 1.4, bristle.pressure + tooth) * 0.9
}

fn footprints(bristle: Bristle) -> F32 {
  paces = bristle.along / pace_length
  foot = modulo(floor(paces), 2) - 0.5
  smoothstep(1, 0.5, vec2((fract(paces) - 0.5) * 6, (bristle.across - foot) * 3.2).length()) * 0.2
}
