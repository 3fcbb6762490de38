// The viewer can ask for one piece at a time, to have it fetched sooner.
part of camp

// It marks the piece that the viewer has asked for, and is tied `at` a place in the picture.
pub data Ribbon { id: Size, at: Vec2 }

// Asking for the same piece again takes its ribbon off. A piece may have been picked up since the
// viewer reached for it, and then nothing happens.
fn Camp.ask_for(edit self, ribbon: Ribbon) {
  if not @yard.packing.is_standing(ribbon.id) { return }
  @ribbon = if @ribbon?.id == ribbon.id { none } else { ribbon }
}

spec fn Camp.ribbon_after(self, asked: Ribbon) -> Ribbon? {
  pieces = @yard.packing.pieces
  if asked.id >= pieces.size or pieces[asked.id].place != :standing { return @ribbon }
  if @ribbon is some(tied) and tied.id == asked.id { none } else { asked }
}

// Who goes, if this chore is for the ribbon's piece. When work begins everyone is free, and the
// nearest will get there soonest.
fn Camp.runner_for_the_ribbon(self, chore: Chore) -> Size? {
  ribbon = try @ribbon
  if chore.takes_down() != ribbon.id { return none }
  place = by_the_wall(@yard.packing.pieces[ribbon.id].bearing())
  nearest = @workers.min_by(worker => (not worker.is_free(), worker.walker.distance_to(place)))
    else panic("a family has five grown-ups")
  Int(nearest.adult)
}
