// What each load draws over a whole day, as SPEC.md describes it.
import math { tau }
import shading { Vec2, direction }
import ./brush { Mark, Pattern }
import ./camp { Camp }
import ./palette { dry_colour, paint }
import ./pieces { Kind }
import ./sheet { Sheet, bearing_of, turn_between }

// The marks that each piece of a kind leaves along its route. They're found by who was carrying
// what, and not by their pigment.
fn strokes_of(kind: Kind, take camp: Camp) -> List<List<Mark>> {
  var strokes = List.filled(kind.count, List<Mark>())
  while not camp.is_packed() {
    count = camp.marks.size
    camp.tick()
    for mark in camp.marks[count..] {
      worker = camp.workers.first_where(worker => worker.walker.at == mark.to.at) else continue
      for piece in camp.yard.packing.carried_by(worker.adult) {
        if piece.kind == kind and worker.is_on_a_route() { strokes[piece.number].push(mark) }
      }
    }
  }

  strokes
}

fn camp_with_carts_at(side: Int) -> Camp {
  Camp(Sheet(1.6), direction(F32(side) * 2) * 20, 0, side)
}

fn width_of(stroke: [Mark]) -> F32 {
  stroke.map(mark => mark.to.side.length() * 2).max() else panic("it left no mark")
}

// How many times the stroke turns right round.
fn turns_of(stroke: [Mark]) -> F32 {
  headings = stroke.map(mark => bearing_of(mark.to.at - mark.from.at))
  var turned: F32 = 0
  for k in 1..headings.size { turned += turn_between(headings[k - 1], headings[k]) }
  turned.abs() / tau
}

test "each rope makes wide dark loops" {
  for stroke in strokes_of(:rope, camp_with_carts_at(each(0..3))) {
    colour = paint(dry_colour(stroke[0].pigment))
    expect colour.r + colour.g + colour.b < 0.75 and stroke[0].pigment.pattern == :bristles
    expect turns_of(stroke) > 2 and stroke.any(mark => mark.to.at.length() > 10)
  }
}

test "each felt makes a broad cream sweep" {
  for stroke in strokes_of(each(Kind.roof_felt, Kind.wall_felt), camp_with_carts_at(each(0..3))) {
    colour = paint(dry_colour(stroke[0].pigment))
    expect colour.r > colour.g > colour.b > 0.65 and stroke[0].pigment.pattern == :bristles
    expect width_of(stroke) > 1.5 and stroke.any(mark => mark.to.at.length() > 6)
  }
}

test "each pole makes a fine orange ray" {
  for stroke in strokes_of(:pole, camp_with_carts_at(each(0..3))) {
    colour = paint(dry_colour(stroke[0].pigment))
    expect colour.r > 0.8 and 0.3 < colour.g < 0.6 and colour.b < 0.25
    expect width_of(stroke) < 0.25 and stroke[0].pigment.pattern == :bristles

    // Most of the way that's walked leads straight out from the home.
    (start, end) = (stroke[0].from, stroke[stroke.size - 1].to)
    expect end.at.length() - start.at.length() > max((end.walked - start.walked) * 0.75, 1.5)
  }
}

test "the lattice leaves a crosshatch, and nothing else does" {
  kind = Kind.all[each(0..Kind.all.size)]
  for stroke in strokes_of(kind, camp_with_carts_at(0)) {
    expect not stroke.is_empty()
    expect stroke.all(mark => (mark.pigment.pattern == :crosshatch) == (kind == :lattice))
  }
}
