// The part of the sheet that's in view. The viewer can lean in to watch the family closely.
import shading { Camera2d, Vec2, clamp }

const closest: F32 = 3.5

// `corner` is the top left of what's shown, and runs from (0, 0) to (1, 1) across the whole view.
pub type Lens { corner: Vec2 = Vec2.zero(), zoom: F32 = 1 }

// What was under a gesture has moved `by` so much to `at`, and grown by `scale`. Those places run
// from (0, 0) to (1, 1) across the canvas.
pub data Slide { at: Vec2, by: Vec2, scale: F32 }

pub fn Lens.new() -> Lens { Lens {} }

pub fn Lens.follow(edit self, slide: Slide) {
  held = @corner + (slide.at - slide.by) / @zoom
  @zoom = clamp(@zoom * slide.scale, 1, closest)
  @corner = (held - slide.at / @zoom).map(side => clamp(side, 0, 1 - 1 / @zoom))
}

pub fn Lens.narrow(self, whole: Camera2d) -> Camera2d {
  Camera2d { top_left: whole.top_left + whole.size * @corner, size: whole.size / @zoom }
}
