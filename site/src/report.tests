test "the day is told in order, and each thing is said once" {
  var day = Day(1.6), told = List<Text>()
  for _ in 0..1500 {
    day.pass(0.25, 1)
    if told.last() != Report(day).doing { told.push(Report(day).doing) }
  }

  expect told == [
    "Taking a last look",
    "Unwinding the ropes",
    "Sliding off the roof felts",
    "Unwrapping the walls",
    "Drawing out the roof poles",
    "Lowering the crown",
    "Folding the lattice walls",
    "Loading the chests and rugs",
    "Tying the last knots",
    "Here comes the rain",
    "The rain has passed",
  ]
}
