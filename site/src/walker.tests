import shading { vec2 }

const open_steppe: Sheet = Sheet { size: vec2(60, 60) }

test "a walker reaches a goal that's just beside them" (angle: u8) {
  var walker = Walker(vec2(9, 0), open_steppe)
  goal = walker.at + direction(F32(angle)) * 0.5
  for _ in 0..60 {
    if walker.distance_to(goal) > 0.2 { walker.head_for(goal, 3) }
  }

  expect walker.distance_to(goal) <= 0.2
}

test "going round gets there, and never enters the home" (from: u8, to: u8, far: u8) {
  var walker = Walker(direction(F32(from)) * 3.9, open_steppe)
  goal = direction(F32(to)) * (3.9 + F32(far) / 16)
  for _ in 0..20 * ticks_per_second {
    if walker.distance_to(goal) > 0.3 { walker.go_round_to(goal, 3) }
    expect walker.at.length() > home_radius
  }

  expect walker.distance_to(goal) <= 0.3
}

// Routes come within 1.2 metres of the edge, and strokes begin to fade at 0.6.
test "going round from edge to edge gets there, and keeps to the sheet" (
  from: u8,
  to: u8,
  shape: u8,
) {
  sheet = Sheet(F32(shape) / 100)
  var walker = Walker(direction(F32(from)) * sheet.reach(F32(from), 1.2), sheet)
  goal = direction(F32(to)) * sheet.reach(F32(to), 1.2)
  for _ in 0..40 * ticks_per_second {
    if walker.distance_to(goal) > 0.3 { walker.go_round_to(goal, 3) }
    expect sheet.depth_of(walker.at) > 0.6
  }

  expect walker.distance_to(goal) <= 0.3
}
