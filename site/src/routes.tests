fn lean_to(cart: Vec2) -> Lean { Lean { sheet: Sheet(1.6), cart, swirl: 0 } }

test "petals are long on the carts' side, and short on the other" {
  (east, west) = (lean_to(vec2(16, 0)), lean_to(vec2(-16, 0)))
  expect east.petal(0, 8, 2)[23].x > west.petal(0, 8, 2)[23].x + 5
}

test "a ray to the north is bent toward the carts" {
  expect lean_to(vec2(16, 0)).ray(-pi / 2, 8)[7].x > 2
  expect lean_to(vec2(-16, 0)).ray(-pi / 2, 8)[7].x < -2
}

test "routes stay on the sheet and out of the home" (bearing: u8, x: i8, y: i8, shape: u8) {
  lean = Lean { sheet: Sheet(F32(shape) / 100), cart: vec2(F32(x), F32(y)) / 5, swirl: 0.3 }
  for at in lean.loops(F32(bearing), 14, 4) + lean.petal(F32(bearing), 9, 2) {
    expect at.length() > home_radius + 0.3 and lean.sheet.depth_of(at) > 1
  }
}
