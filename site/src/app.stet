// The page: it finds a GPU, and draws the picture on each frame.
import browser
import gpu
import graphics
import shading { vec2 }
import ./camp { Camp }
import ./draw/picture { Picture }
import ./sheet { Sheet }
import ./walker { ticks_per_second }

var screen: HTMLCanvasElement? = none
var has_gpu: Bool? = none
var is_skipping = false

// A browser may take its GPU away, as after a long sleep, and then have none for a while.
task find_gpu {
  loop {
    @has_gpu = await gpu.start()
    if @has_gpu == true {
      await gpu.lost()
      @has_gpu = none
    }

    await sleep(2s)
  }
}

task play {
  run while @has_gpu == true and @screen is some(canvas)

  graphics.resize_to_display(canvas)
  sheet = Sheet(aspect_of(canvas))
  var camp = Camp(sheet, vec2(19, 6), 3.6, 1)
  var picture = Picture(sheet, :summer, F32(canvas.height) / sheet.size.y)
  var last_frame = await Window.next_frame(), ticks_due = 0.25
  loop {
    now = await Window.next_frame()

    // A hidden tab gets no frames, so the gap is limited.
    ticks_due += min(now - last_frame, 500.0) / 1000.0 * ticks_per_second
    last_frame = now
    while ticks_due >= 1.0 {
      camp.tick()
      ticks_due -= 1.0
    }

    while @is_skipping and not camp.is_packed() { camp.tick() }
    picture.catch_up_with(camp)
    graphics.resize_to_display(canvas)
    picture.draw(canvas, sheet.fitted_to(aspect_of(canvas)), camp)
  }
}

fn aspect_of(canvas: HTMLCanvasElement) -> F32 { F32(canvas.width) / F32(max(canvas.height, 1)) }

view Page() {
  <main>
    <canvas
      role="img"
      aria-label="The steppe, from high above."
      on.mount={@screen = element}
    ></canvas>
    <p><button on.click={@is_skipping = true}>"Skip ahead"</button></p>
    if @has_gpu == false { <p role="alert">"This page needs WebGPU."</p> }
  </main>
}
