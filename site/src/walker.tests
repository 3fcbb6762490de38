import shading { vec2 }

test "a walker reaches a goal that's just beside them" (angle: u8) {
  var walker = Walker(vec2(9, 0))
  goal = walker.at + direction(F32(angle)) * 0.5
  for _ in 0..60 {
    if walker.distance_to(goal) > 0.2 { walker.head_for(goal, 3) }
  }

  expect walker.distance_to(goal) <= 0.2
}

test "going round gets there, and never enters the home" (from: u8, to: u8, far: u8) {
  var walker = Walker(direction(F32(from)) * 3.9)
  goal = direction(F32(to)) * (3.9 + F32(far) / 16)
  for _ in 0..20 * ticks_per_second {
    if walker.distance_to(goal) > 0.3 { walker.go_round_to(goal, 3) }
    expect walker.at.length() > home_radius
  }

  expect walker.distance_to(goal) <= 0.3
}
