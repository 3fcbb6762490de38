// Puts the layers of the picture together.
import browser
import graphics as g
import shading { Camera2d, Rgb, Vec2, clamp, exp, saturate, white }
import ../camp { Camp }
import ../palette { Season, paper_white, to_light }
import ../sheet { Sheet }
import ./chalk { Chalk }
import ./paper { Paper, extent }
import ./scene { sketch_of }
import ./sky { Gloom, draw_rain }
import ./watercolour { Watercolour, most_cells_per_metre }

pub type Picture { paper: Paper, chalk: Chalk, watercolour: Watercolour, pixels_per_metre: F32 }

pub fn Picture.new(sheet: Sheet, season: Season, pixels_per_metre: F32) -> Picture {
  Picture {
    pixels_per_metre,
    paper: Paper(sheet, season, pixels_per_metre),
    chalk: Chalk(sheet, pixels_per_metre),
    watercolour: Watercolour(sheet, min(pixels_per_metre * 0.5, most_cells_per_metre)),
  }
}

// How many of the canvas's pixels there are to a metre, when it shows the whole sheet.
fn scale_of(canvas: HTMLCanvasElement, sheet: Sheet) -> F32 {
  min(F32(canvas.width) / sheet.size.x, F32(canvas.height) / sheet.size.y)
}

pub fn sharpness_for(canvas: HTMLCanvasElement, sheet: Sheet) -> F32 {
  clamp(scale_of(canvas, sheet), 8, 60)
}

pub fn Picture.is_sharp_enough_for(self, canvas: HTMLCanvasElement) -> Bool {
  sharpness_for(canvas, @paper.sheet) < @pixels_per_metre * 1.3
}

pub fn Picture.catch_up_with(edit self, camp: Camp) {
  @watercolour.catch_up_with(camp, @paper, edit @chalk)
  if @watercolour.beat == camp.beat() { @chalk.show(camp.marks, @paper) }
}

// The day has been cut short, so nothing that was painted after this may ever be seen again.
pub fn Picture.cut_back_to(edit self, camp: Camp) {
  @watercolour.forget_after(camp.beat())
  @catch_up_with(camp)
}

// It can take several frames to catch up with rain that has already fallen.
pub fn Picture.has_caught_up_with(self, camp: Camp) -> Bool {
  @chalk.drawn == camp.marks.size and @watercolour.beat == camp.beat()
}

// Draws all of the sheet on a canvas of its own, at least as sharply as `on_screen` would show it.
pub fn Picture.whole_sheet(self, on_screen: HTMLCanvasElement, camp: Camp) -> HTMLCanvasElement {
  (width, height) = extent(camp.sheet, max(@pixels_per_metre, scale_of(on_screen, camp.sheet)))
  canvas = document.create_element("canvas")
  canvas.width = width
  canvas.height = height
  @draw(canvas, camp.sheet.camera(), camp)
  canvas
}

pub fn Picture.draw(self, canvas: HTMLCanvasElement, camera: Camera2d, camp: Camp) {
  gloom = Gloom(camp)
  pixel_size = camera.size.y / F32(max(canvas.height, 1))
  g.Frame.new(canvas).render_to_screen(paper_white, (edit pass) => {
    pass.camera = camera
    pass.fill(pixel => {
      at = pixel.position_2d()
      light = white.mix(gloom.light_at(at), @paper.ground.sample(@paper.sheet.uv(at)).a)
      to_light(@colour_at(at) * light)
    })

    draw_rain(edit pass, camp)
    sketch_of(camp).draw(edit pass, @paper, pixel_size)
  })
}

fn Picture.colour_at(self, at: Vec2) -> Rgb {
  uv = @paper.sheet.uv(at)
  (ground, grain) = (@paper.ground.sample(uv), @paper.grain.sample(uv))
  steppe = paper_white.mix(ground.rgb(), ground.a * (1.04 - grain.r * 0.12))
  strokes = @chalk.dry.sample(uv)
  dry = steppe * (1 - strokes.a) + strokes.rgb()
  paint = @watercolour.paint.sample(@paper.sheet.uv(at + (grain.gb() - 0.5) * 0.25))
  if paint.a == 0 { return dry }

  // Chalk looks wet long before all of it has come loose, and a ghost of each stroke stays for
  // good.
  (wetted, wet_strokes) = (saturate(paint.a * 12), @chalk.wet.sample(uv))
  stain = @paper.stain_at(at, wet_strokes)
  staying = stain.fast * wetted + stain.loose * (wetted - paint.a)

  // A warm trail covers the ground's blue, which would otherwise turn it to mud.
  showing = exp(-max(paint.b - paint.r * 0.8, 0) * 7 * (1 - wet_strokes.a))

  // Pigment settles into the paper's hollows.
  density = (paint.rgb() + staying * showing) * (1.28 - grain.r * 0.44)

  // However thickly it gathers, a watercolour keeps its hue and never dries black.
  thinning = 1 / (1 + (density.r + density.g + density.b).powi(2) / 30).sqrt()
  dry.mix(paper_white, wetted) * density.map(level => exp(-level * thinning))
}
