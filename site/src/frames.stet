// The frame loop, which owns the day. The page leaves requests for it, and reads its report.
import browser
import graphics
import ./day { Change, Day, Wish }
import ./device { Device }
import ./draw/picture { sharpness_for }
import ./easel { Easel, aspect_of }
import ./leaving { Painting, painting_of }
import ./report { Report }
import ./requests { Requests }
import ./saving

// A hidden tab gets no frames, so the time that one frame can stand for is limited.
const longest_frame_ms = 500.0

var requests = Requests()

// This is none while the picture has yet to catch up with the day.
var painted_on: Device? = none

pub var pace = 1
pub var report = Report(Day(1))
pub var painting = Painting.nothing
pub live is_painted = @painted_on == device.current

pub fn choose_pace(choice: Int) { @pace = choice }

pub fn wish_for(wishes: [Wish]) { @requests.add_wishes(wishes) }

pub fn look_at(second: Int) {
  @requests.add_wishes([:look_at(second)])
  @report.slide_to(second)
  pause_for_another_moment()
}

pub fn cut_short(change: Change) {
  @requests.add_change(change)
  pause_for_another_moment()
}

pub fn move_on() { @requests.add_next_camp() }

fn pause_for_another_moment() { (@pace, @painted_on) = (0, none) }

// Why a new picture is needed.
type Ending = gpu_lost | window_grew | moved_on

// The day outlives its pictures, so one that's lost with the GPU is just painted again. It keeps
// its sharpness, on which every grain of it depends.
pub fn play(canvas: HTMLCanvasElement) {
  graphics.resize_to_display(canvas)
  var day = Day(aspect_of(canvas)), sharpness = sharpness_for(canvas, day.camp.sheet)
  loop {
    now = await Window.next_frame()
    if device.current is :ready(_) {
      ending = await play_on(Easel(canvas, day, sharpness), edit day, now)
      if ending != :gpu_lost { sharpness = sharpness_for(canvas, day.camp.sheet) }
    } else {
      for wish in @requests.take_wishes_without_a_picture() { day.grant(wish, aspect_of(canvas)) }
    }
  }
}

// Plays the day on one picture, until a new one is needed.
fn play_on(take easel: Easel, edit day: Day, start: F64) -> Ending {
  var last_frame = start
  while easel.picture.is_sharp_enough_for(easel.canvas) {
    now = await Window.next_frame()
    if easel.device.is_lost() { return :gpu_lost }
    saving.begin_if_ready(easel, day)
    serve_requests(edit day, edit easel)
    if @requests.is_time_to_leave(day.number, saving.stage()) {
      (day, @pace) = (day.next(aspect_of(easel.canvas)), 1)
      return :moved_on
    }

    pass_time(edit day, now - replace(edit last_frame, now))
    @painted_on = if easel.show(day) { easel.device } else { none }
  }

  :window_grew
}

// requests.stet says what has to wait for what.
fn serve_requests(edit day: Day, edit easel: Easel) {
  if @requests.take_change(saving.stage()) is some(change) {
    day.change(change)
    easel.picture.cut_back_to(day.camp)
  }

  for wish in @requests.take_wishes(saving.stage()) { day.grant(wish, aspect_of(easel.canvas)) }
}

fn pass_time(edit day: Day, frame_ms: F64) {
  day.pass(min(frame_ms, longest_frame_ms) / 1000.0, @pace)
  latest = Report(day)
  if latest != @report { @report = latest }
  @painting = painting_of(day)
}
