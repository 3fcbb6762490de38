fn first_of(packing: Packing, kind: Kind) -> Size {
  packing.pieces.find_where(piece => piece.kind == kind) else panic("a yurt has every kind")
}

fn with_loaded(count: Int) -> Packing {
  var packing = Packing()
  for id in 0..count {
    expect packing.move(id, :carried(:mother)) and not packing.move(id, :loaded)
    packing.pull_clear(id)
    expect packing.move(id, :loaded)
  }

  packing
}

expect Packing().pieces.size == 84

test "a pole can't be drawn out until the last felt is off" {
  pole = first_of(Packing(), :pole)
  var packing = with_loaded(pole - 1)
  expect not packing.move(pole, :carried(:father))
  expect packing.move(pole - 1, :carried(:mother))
  expect not packing.move(pole, :carried(:father))
  packing.pull_clear(pole - 1)
  expect packing.move(pole, :carried(:father))
}

test "a piece can't load itself, or be in two people's hands" {
  var packing = Packing()
  expect not packing.move(0, :loaded)
  expect packing.move(0, :carried(:uncle))
  expect not packing.move(0, :carried(:father))
  expect packing.carried_by(:uncle).size == 1 and packing.carried_by(:father).is_empty()
}

test "one rug on the grass holds back the last knot, and so the rain" {
  var packing = with_loaded(83)
  expect packing.move(83, :carried(:daughter))
  packing.pull_clear(83)
  expect packing.move(83, :on_grass)
  expect packing.tie(:felts) and packing.tie(:timber) and not packing.tie(:household)
  packing.let_it_rain()
  expect packing.rain_ticks == 0

  expect packing.move(83, :carried(:daughter)) and packing.move(83, :loaded)
  expect packing.tie(:household)
  packing.let_it_rain()
  expect packing.rain_ticks == 1 and packing.loaded_count() == 84
}
