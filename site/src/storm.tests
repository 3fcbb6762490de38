import math { pi }

fn drops_in(storm: Storm, from: Int, to: Int) -> List<Drop> {
  List.filled_by(to - from, k => storm.drops(from + k)).flat_map(drops => drops)
}

test "the rain begins on the storm's own side, and ends on the other" {
  bearing = F32(each(0..8)) * pi / 4
  storm = Storm(Sheet(1.6), bearing, 1)
  (first, last) = (drops_in(storm, 0, 80), drops_in(storm, beats_to_cross - 80, beats_to_cross))
  expect first.size > 20 and first.all(drop => drop.at.dot(direction(bearing)) > 0)
  expect last.size > 20 and last.all(drop => drop.at.dot(direction(bearing)) < 0)
}

test "once the storm has passed, only the viewer's drops fall" {
  var storm = Storm(Sheet(1.6), 0, 1)
  expect storm.drops(0).is_empty() and not storm.is_wet(0) and not storm.is_wet(5001)
  storm.sprinkle(5000, vec2(3, 4))
  expect drops_in(storm, beats_to_cross + 1, 6000).map(drop => drop.at) == [vec2(3, 4)]
  expect storm.is_wet(5001) and not storm.is_wet(6000)
}
