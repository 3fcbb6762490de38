// One picture, as it's shown on the page's canvas.
import browser
import graphics
import ./day { Day }
import ./device { Device }
import ./draw/picture { Picture }

// `device` is the GPU that the picture was made on.
pub type Easel {
  pub picture: Picture,
  pub readonly canvas: HTMLCanvasElement,
  pub readonly device: Device,
  has_been_whole: Bool = false,
}

pub fn Easel.new(canvas: HTMLCanvasElement, day: Day, sharpness: F32) -> Easel {
  Easel { picture: Picture(day.camp.sheet, day.season, sharpness), canvas, device: device.current }
}

// Returns whether the picture is whole. One moment stays on the canvas until the next is, but a new
// picture has none to keep.
pub fn Easel.show(edit self, day: Day) -> Bool {
  @picture.catch_up_with(day.shown())
  is_whole = @picture.has_caught_up_with(day.shown())
  if is_whole { @has_been_whole = true }
  if is_whole or not @has_been_whole {
    graphics.resize_to_display(@canvas)
    @picture.draw(@canvas, day.camera(aspect_of(@canvas)), day.shown())
  }

  is_whole
}

pub fn aspect_of(canvas: HTMLCanvasElement) -> F32 {
  F32(max(canvas.width, 1)) / F32(max(canvas.height, 1))
}
