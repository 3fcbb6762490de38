test "the child and the dog roam widely, but keep out of the home and on the sheet" (
  seed: u16,
  shape: u8,
) {
  set_time_limit(3m)
  sheet = Sheet(F32(shape) / 100)
  var play = Play(sheet), quarters = Set<(Bool, Bool)>()
  for ticks in 0..200 * ticks_per_second {
    play.romp(sheet, ticks, seed)
    for at in [play.child.walker.at, play.dog.walker.at] {
      expect at.length() > home_radius and sheet.depth_of(at) > 0
      _ = quarters.add((at.x < 0, at.y < 0))
    }
  }

  expect quarters.size == 4
}
