import math { pi }

fn drops_in(storm: Storm, from: Int, to: Int) -> List<Drop> {
  List.filled_by(to - from, k => storm.drops(from + k)).flat_map(drops => drops)
}

test "the rain begins on the storm's own side, and ends on the other" {
  bearing = F32(each(0..8)) * pi / 4
  storm = Storm(Sheet(1.6), bearing, 1)
  (first, last) = (drops_in(storm, 0, 80), drops_in(storm, beats_to_cross - 80, beats_to_cross))
  expect first.size > 20 and first.all(drop => drop.at.dot(direction(bearing)) > 0)
  expect last.size > 20 and last.all(drop => drop.at.dot(direction(bearing)) < 0)
}

test "once the storm has passed, only the viewer's drops fall" {
  var storm = Storm(Sheet(1.6), 0, 1)
  expect storm.drops(0).is_empty() and not storm.is_wet(0) and not storm.is_wet(5001)
  storm.sprinkle(5000, vec2(3, 4))
  expect drops_in(storm, beats_to_cross + 1, 6000).map(drop => drop.at) == [vec2(3, 4)]
  expect storm.is_wet(5001) and not storm.is_wet(6000)
}

test "from any side, and on any sheet, the rain misses no part of the page" (
  bearing: u8,
  shape: u8,
  seed: u32,
) {
  set_time_limit(3m)
  sheet = Sheet(F32(shape) / 100)
  drops = drops_in(Storm(sheet, F32(bearing), seed), 0, beats_to_cross + 1)

  // These make a grid of 40 by 40, which runs right into the corners. Each has to lie well inside a
  // drop, since the paper's fibres fray its edge.
  places = List.filled_by(1600, k => (vec2(F32(k % 40), F32(k / 40)) / 39 - 0.5) * sheet.size)
  wide = drops.filter(drop => drop.radius > 1)
  expect places.filter(at => wide.all(drop => (drop.at - at).length() > drop.radius - 0.5)) == []
}

// Beats that aren't wet are never painted.
test "the paper counts as wet whenever a drop lands, and for ten seconds after" {
  var storm = Storm(Sheet(1.6), 0, 1)
  storm.sprinkle(2000, vec2(3, 4))
  for beat in 0..2100 {
    if not storm.drops(beat).is_empty() {
      expect storm.is_wet(beat) and storm.is_wet(beat + 10 * beats_per_second)
    }
  }
}
