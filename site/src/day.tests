test "time goes at the pace that's asked for" {
  var day = Day(1.6)
  day.pass(2.0, 0)
  expect day.camp.ticks == 0
  day.pass(2.0, 3)
  expect day.camp.ticks == 360
}

test "skipping stops at the last knot, and makes just the marks that watching would" {
  var skipped = Day(1.6), watched = Day(1.6)
  skipped.grant(:skip_to_rain, 1.6)
  skipped.pass(60.0, 1)
  while not watched.camp.is_packed() { watched.pass(0.01, 1) }
  expect skipped.camp.beat() == 0 and skipped.camp.marks == watched.camp.marks
}
