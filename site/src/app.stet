// The page: it passes the viewer's wishes to the day, lets time pass, and draws on each frame.
import browser
import gpu
import graphics
import router
import widgets/dialog
import widgets/tooltips
import ./controls { Bar }
import ./day { Change, Day, Wish }
import ./draw/picture { Picture, sharpness_for }
import ./hints { HintLine, waiting_for_the_gpu }
import ./questions { Questions }
import ./report { Finished, Report, as_time }
import ./stage { Stage }
import ./timeline { Timeline }
import ./walker { ticks_per_second }

// A hidden tab gets no frames, so the time that one frame can stand for is limited.
const longest_frame_ms = 500.0

var has_gpu: Bool? = none
var gpus_lost = 0
var is_painted = false
var is_save_wanted = false
var pace = 1
var camp_wanted = 1
var change_wanted: Change? = none
var wishes: List<Wish> = []
var report = Report(Day(1))
var saved: Finished? = none

// A browser may take its GPU away, as after a long sleep, and then have none for a while.
task find_gpu {
  loop {
    @has_gpu = await gpu.start()
    if @has_gpu == true {
      await gpu.lost()
      @has_gpu = none
      @gpus_lost += 1
      @is_painted = false
    }

    await sleep(2s)
  }
}

task ask_before_leaving {
  run while @report.has_something_to_lose(@saved)

  await router.ask_before_leaving("Leave this painting behind?")
}

// The day outlives its pictures, so one that's lost with the GPU is just painted again. It keeps
// its sharpness, on which every grain of it depends.
fn play(canvas: HTMLCanvasElement) {
  graphics.resize_to_display(canvas)
  var day = Day(aspect_of(canvas)), sharpness = sharpness_for(canvas, day.camp.sheet)
  loop {
    now = await Window.next_frame()
    if @has_gpu != true {
      // The picture can't be touched meanwhile, but a press that began before still ends.
      if @wishes.any(wish => wish is :lift(_)) { day.grant(:lift(false), aspect_of(canvas)) }
      @wishes.retain(wish => wish is :look_at(_))
      continue
    }

    lost_before = @gpus_lost
    await paint(edit day, canvas, sharpness, now)
    if @gpus_lost == lost_before { sharpness = sharpness_for(canvas, day.camp.sheet) }
  }
}

// Plays the day on one picture, until a new one is needed.
fn paint(edit day: Day, canvas: HTMLCanvasElement, sharpness: F32, start: F64) {
  lost_before = @gpus_lost
  var picture = Picture(day.camp.sheet, day.season, sharpness), last_frame = start, is_new = true
  while picture.is_sharp_enough_for(canvas) {
    now = await Window.next_frame()
    if @gpus_lost != lost_before { return }
    if @is_save_wanted and picture.has_caught_up_with(day.shown()) {
      @is_save_wanted = false
      save(picture.whole_sheet(canvas, day.shown()), Report(day).kept_by_a_save())
    }

    is_saving = @is_save_wanted or save.running
    if not is_saving and @change_wanted.take() is some(change) {
      day.change(change)
      picture.cut_back_to(day.camp)
    }

    // A save is of the moment that it was asked for in, and later wishes are for the changed day.
    if not @is_save_wanted and @change_wanted is none {
      for wish in replace(edit @wishes, []) { day.grant(wish, aspect_of(canvas)) }
    }

    if day.number < @camp_wanted and not is_saving {
      day = day.next(aspect_of(canvas))
      @pace = 1
      return
    }

    day.pass(min(now - last_frame, longest_frame_ms) / 1000.0, @pace)
    last_frame = now
    latest = Report(day)
    if latest != @report { @report = latest }

    picture.catch_up_with(day.shown())
    @is_painted = picture.has_caught_up_with(day.shown())
    if @is_painted { is_new = false }

    // One moment stays on the canvas until the next is whole. A new picture has none to keep.
    if @is_painted or is_new {
      graphics.resize_to_display(canvas)
      picture.draw(canvas, day.camera(aspect_of(canvas)), day.shown())
    }
  }
}

fn look_at(second: Int) {
  @wishes.push(:look_at(second))
  @report.slide_to(second)
  (@pace, @is_painted) = (0, false)
}

// A painting can't be had back, so it only goes once the viewer has agreed.
claim before move_on() { dialog.confirm returned true }

fn move_on() { @camp_wanted += 1 }

fn ask_to_move_on() {
  is_agreed = await dialog.confirm(
    "Leave this painting behind?",
    detail: "It will be gone, unless you've saved it.",
    accept: "Move on",
    decline: "Stay",
    is_destructive: true,
  )
  if is_agreed { move_on() }
}

// Nor can the end of a day that's been changed.
claim before cut_short(_) { dialog.confirm returned true }

fn cut_short(change: Change) {
  @wishes.clear()
  (@change_wanted, @pace, @is_painted) = (change, 0, false)
}

// The question names its moment, since a replay goes on behind it.
fn ask_to_change(change: Change) {
  (question, detail, accept) = match change {
    :from_tick(tick) => (
      "Change the day from {as_time(tick / ticks_per_second)}?",
      "All that came after it will be gone.",
      "Change it",
    )
    :rain_again => (
      "Go back to before the rain?",
      "The dry flower stays. This rain will be gone, with any drops of your own.",
      "Go back",
    )
  }

  is_agreed = await dialog.confirm(
    question,
    detail: detail,
    accept: accept,
    decline: "Keep it",
    is_destructive: true,
  )
  if is_agreed { cut_short(change) }
}

// The day goes on while the file is made.
action save(sheet: HTMLCanvasElement, finished: Finished?) {
  overlap if running

  // The canvas is black until its frame has gone to the GPU, and stays so if that's lost.
  lost_before = @gpus_lost
  _ = await Window.next_frame()
  blob = await sheet.blob("image/png")
  if @gpus_lost != lost_before {
    @is_save_wanted = true
    return
  }

  png = blob else panic("the browser couldn't make a picture")
  Files.download(File([png], "footsteps-before-the-rain.png", type: "image/png"))
  if finished is not none { @saved = finished }
}

fn aspect_of(canvas: HTMLCanvasElement) -> F32 {
  F32(max(canvas.width, 1)) / F32(max(canvas.height, 1))
}

view Page() {
  <main class="light">
    <Stage
      is_over_a_handle={@report.is_over_a_handle}
      is_over_a_piece={@report.is_over_a_piece}
      on.wishes={@wishes += value}
    >
      <canvas
        role="img"
        aria-label="A family takes down their yurt, seen from high above the steppe. Each trip leaves a stroke of colour, until rain turns them all into a watercolour."
        on.mount={await play(element)}
      ></canvas>
    </Stage>
    <Bar
      report={@report}
      can_save={@is_painted}
      pace={edit @pace}
      on.wish={@wishes.push(value)}
      on.save={@is_save_wanted = true}
      on.move_on={await ask_to_move_on()}
    >
      <div class="hints">
        if @has_gpu != true and @gpus_lost > 0 {
          <HintLine hint={waiting_for_the_gpu} role="alert"/>
        } else if @has_gpu == false {
          <p class="hint" role="alert">"This page needs WebGPU."</p>
        } else if @report.hint is some(hint) {
          <HintLine hint={hint}/>
        }
      </div>
      <Timeline
        report={@report}
        on.look_at={look_at(value)}
        on.change={await ask_to_change(value)}
      />
    </Bar>
    <Questions/>
    <tooltips.Tooltips/>
  </main>
}
