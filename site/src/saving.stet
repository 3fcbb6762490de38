// Gives the viewer the picture as a file.
import browser
import ./day { Day }
import ./device { Device }
import ./easel { Easel }
import ./leaving { Finished, kept_by_a_save }
import ./requests { Saving }

var is_wanted = false

// The last finished painting that was kept.
pub var saved: Finished? = none

pub fn ask() { @is_wanted = true }

pub fn stage() -> Saving {
  if @is_wanted { :wanted } else if make_file.running { :under_way } else { :idle }
}

// A save that's wanted begins as soon as the picture is whole.
pub fn begin_if_ready(easel: Easel, day: Day) {
  if not (@is_wanted and easel.picture.has_caught_up_with(day.shown())) { return }
  @is_wanted = false
  sheet = easel.picture.whole_sheet(easel.canvas, day.shown())
  make_file(sheet, easel.device, kept_by_a_save(day))
}

// The day goes on while the file is made.
action make_file(sheet: HTMLCanvasElement, drawn_on: Device, finished: Finished?) {
  overlap if running

  // The canvas is black until its frame has gone to the GPU, and stays so if that's lost.
  _ = await Window.next_frame()
  blob = await sheet.blob("image/png")
  if drawn_on.is_lost() { return ask() }

  png = blob else panic("the browser couldn't make a picture")
  Files.download(File([png], "footsteps-before-the-rain.png", type: "image/png"))
  if finished is not none { @saved = finished }
}
