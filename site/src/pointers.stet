// Turns the mouse, the wheel and fingers into wishes.
import shading { Vec2, vec2 }
import extra/gestures
import ./day { Wish }
import ./lens { Slide }

// A finger may be the first of a pinch, so it only rests until it has tapped or dragged.
pub type Pointers { down: gestures.Pointers }

pub fn Pointers.new() -> Pointers { Pointers { down: gestures.Pointers() } }

pub fn Pointers.press(edit self, event: PointerEvent) -> List<Wish> {
  if event.button != 0 { return [] }
  @down.press(event)

  // A second finger begins a pinch, so the first lets go of whatever it held.
  if @down.count() > 1 { return [:lift(false)] }
  at = share_of(event, event.x, event.y)
  if event.touch { [:rest(at)] } else { [:press(at)] }
}

pub fn Pointers.move(edit self, event: PointerEvent) -> List<Wish> {
  point = Wish.point(share_of(event, event.x, event.y))
  motion = @down.move(event) else return [point]
  [:take_hold, slide_of(motion, event), point]
}

pub fn Pointers.lift(edit self, event: PointerEvent) -> List<Wish> {
  if @down.lift(event) { [:take_hold, :lift(true)] } else { [:lift(false)] }
}

pub fn Pointers.cancel(edit self, event: PointerEvent) -> List<Wish> {
  @down.cancel(event)
  [:lift(false)]
}

pub fn wheel(event: PointerEvent) -> Wish {
  slide_of(gestures.wheel(event, always_zooms: true), event)
}

// Converts from pixels to shares of the box's width and height.
fn share_of(event: PointerEvent, x: F64, y: F64) -> Vec2 {
  vec2(F32(x / max(event.width, 1.0)), F32(y / max(event.height, 1.0)))
}

fn slide_of(motion: gestures.Motion, event: PointerEvent) -> Wish {
  :slide(Slide {
    at: share_of(event, motion.x, motion.y),
    by: share_of(event, motion.dx, motion.dy),
    scale: F32(motion.scale),
  })
}
