// Looks closely at the strokes as they're drawn, before the rain.
import shading { vec2 }
import test_tabs
import ./brush { Mark }
import ./helpers/days { packed_camp }
import ./helpers/page { open_steppe, skip_to_the_rain }
import ./helpers/sight { Sight, is_like, shows }

with test_tabs

test "strokes are drawn where somebody walked, and nowhere else" {
  set_time_limit(8m)
  (tab, camp) = (open_steppe(), packed_camp())
  sight = Sight(tab)

  // This leaves out the storm's shadow in the west, the carts in the east, and the yurt.
  untrodden = sight.places_all_over().filter(at => {
    at.x > -12
      and (at - vec2(20, 5)).length() > 7
      and at.length() > 9
      and camp.marks.all(mark => (mark.to.at - at).length() > mark.to.side.length() + 0.3)
  })

  bare = untrodden.map(at => sight.colour_at(at))
  skip_to_the_rain(tab)
  expect untrodden.size > 30
  for k, at in untrodden { expect (at, sight.colour_at(at)) == (at, bare[k]) }

  // Out here a rope's stroke shows, except where the chalk skips or a scribble crosses it.
  ropes = camp.marks.filter(mark => mark.pigment == :horsehair and mark.to.at.x < -11.5)
  dark = ropes.count(mark => is_like(sight.colour_at(mark.to.at), 0x33282c, slack: 50))
  expect ropes.size > 50 and dark > ropes.size * 3 / 4
}

// Whether a mark is at full strength, and has only pale or fine strokes near it.
fn is_clearly_seen(mark: Mark, marks: [Mark]) -> Bool {
  mark.to.pressure > 0.9 and marks.all(other => {
    other.pigment is :cream | :ivory | :orange | :dust | :child_pink | :dog_blue
      or (other.seed == mark.seed and (other.to.walked - mark.to.walked).abs() < 1.5)
      or (other.to.at - mark.to.at).length() > other.to.side.length() + 0.5
  })
}

// Which of eleven points across a mark are dark. They're about half a mark's length apart.
fn dark_row(sight: Sight, mark: Mark, along: F32) -> List<Bool> {
  middle = mark.from.at.mix(mark.to.at, along)
  List.filled_by(11, k => sight.colour_at(middle + mark.to.side * (F32(k - 5) / 8)).r < 190)
}

// How many dark points have another in the next row, this far to one side.
fn lines_leading(rows: [(List<Bool>, List<Bool>)], aside: Int) -> Int {
  rows.sum(((row, next)) => List.filled_by(9, k => k + 1).count(k => row[k] and next[k + aside]))
}

test "a lattice's stroke is drawn as lines that cross it on both slants" {
  set_time_limit(8m)
  (tab, marks) = (open_steppe(pixel_ratio: 2.0), packed_camp().marks)
  sight = Sight(tab)
  skip_to_the_rain(tab)
  rows = marks
    .filter(mark => mark.pigment == :willow and is_clearly_seen(mark, marks))
    .map(mark => (dark_row(sight, mark, 0.5), dark_row(sight, mark, 1)))

  // Bristles would draw their lines straight along the stroke.
  expect min(lines_leading(rows, -1), lines_leading(rows, 1)) > lines_leading(rows, 0) * 5 / 4
}

test "the packing draws a flower of dry strokes, around a pale circle" {
  set_time_limit(3m)
  tab = open_steppe()
  sight = Sight(tab)
  expect not shows(sight.colours_along(vec2(-18, 0), vec2(-5, 0)), 0xfbf3dc)

  skip_to_the_rain(tab)
  petals = sight.colours_along(vec2(-18, 0), vec2(-5, 0))
  expect shows(petals, 0x33282c, slack: 40) and shows(petals, 0xfbf3dc)
  expect shows(petals, 0x8a4038, slack: 40)
  expect shows(sight.colours_along(vec2(13, -4), vec2(13, 2)), 0xe8681f)
  expect sight.colours_near(vec2(0, 0), 2.9).all(colour => is_like(colour, 0xf0ead9, slack: 10))
  expect is_like(sight.colour_at(vec2(-21, 11)), 0xa8aa8a)
}
