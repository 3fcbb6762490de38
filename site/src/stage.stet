// The box around the canvas, which turns the mouse, the wheel and fingers into wishes.
import shading { Vec2, vec2 }
import extra/gestures
import ./day { Wish }
import ./lens { Slide }

pub view Stage(is_over_a_handle: Bool, children: view(), on.wish: Wish) {
  var pointers = gestures.Pointers()

  fn press(event: PointerEvent) {
    if event.button != 0 { return }
    @pointers.press(event)

    // A second finger begins a pinch, so the first lets go of whatever it held.
    on.wish(
      if @pointers.count() == 1 { :press(share_of(event, event.x, event.y)) } else { :lift(false) }
    )
  }

  fn move(event: PointerEvent) {
    if @pointers.move(event) is some(motion) { on.wish(:slide(slide_of(motion, event))) }
    on.wish(:point(share_of(event, event.x, event.y)))
  }

  fn cancel(event: PointerEvent) {
    @pointers.cancel(event)
    on.wish(:lift(false))
  }

  <div
    class="stage"
    class.handle={is_over_a_handle}
    on.pointerdown={press(event)}
    on.pointermove={move(event)}
    on.pointerup={on.wish(:lift(@pointers.lift(event)))}
    on.pointercancel={cancel(event)}
    on.wheel.prevent={on.wish(:slide(slide_of(gestures.wheel(event, always_zooms: true), event)))}
  >
    children()
  </div>
}

// Converts from pixels to shares of the box's width and height.
fn share_of(event: PointerEvent, x: F64, y: F64) -> Vec2 {
  vec2(F32(x / max(event.width, 1.0)), F32(y / max(event.height, 1.0)))
}

fn slide_of(motion: gestures.Motion, event: PointerEvent) -> Slide {
  Slide {
    at: share_of(event, motion.x, motion.y),
    by: share_of(event, motion.dx, motion.dy),
    scale: F32(motion.scale),
  }
}
