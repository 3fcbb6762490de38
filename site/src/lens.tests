import shading { vec2 }

const whole: Camera2d = Camera2d { top_left: vec2(-20, -10), size: vec2(40, 20) }

test "zooming keeps what's under the pointer there, and the view can't leave the sheet" {
  var lens = Lens()
  lens.follow(Slide { at: vec2(0.75, 0.5), by: Vec2.zero(), scale: 2 })
  expect lens.narrow(whole) == Camera2d { top_left: vec2(-5, -5), size: vec2(20, 10) }
  lens.follow(Slide { at: vec2(1, 1), by: vec2(1, 1), scale: 1 })
  expect lens.narrow(whole).top_left == whole.top_left
  lens.follow(Slide { at: vec2(0.3, 0.3), by: Vec2.zero(), scale: 0.1 })
  expect lens.narrow(whole) == whole
}
