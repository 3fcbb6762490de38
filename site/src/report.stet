// What the page says in words about the day.
import ./camp { Camp }
import ./compass { Compass }
import ./day { Day }
import ./palette { Season }
import ./pieces { Kind }
import ./sheet { bearing_of }
import ./storm { beats_per_second, beats_to_cross }

// Once the rain has passed, a camp's painting only changes with the drops that the viewer adds.
pub data Finished { camp: Int, drops: Int }

// `carts` is none while they're scattered.
pub data Report {
  season: Season,
  doing: Text,
  loaded: Size,
  total: Size,
  is_looking: Bool,
  is_packed: Bool,
  is_over_a_handle: Bool,
  hint: Text?,
  carts: Compass?,
  storm: Compass,
  finished: Finished?,
}

pub fn Report.new(day: Day) -> Report {
  camp = day.camp
  Report {
    season: day.season,
    doing: doing(camp),
    loaded: camp.yard.packing.loaded_count(),
    total: camp.yard.packing.pieces.size,
    is_looking: camp.is_looking(),
    is_packed: camp.is_packed(),
    is_over_a_handle: day.hand.over(camp) is :cart(_) | :cloud,
    hint: hint(camp),
    carts: side_of_carts(camp),
    storm: Compass.nearest(camp.storm.bearing),
    finished: finished(day),
  }
}

// `saved` is what `finished` was in the last picture that was saved.
pub fn Report.has_something_to_lose(self, saved: Finished?) -> Bool {
  not @is_looking and (@finished is none or @finished != saved)
}

fn finished(day: Day) -> Finished? {
  if not has_rain_passed(day.camp) { return none }
  Finished { camp: day.number, drops: day.camp.storm.sprinkle_count() }
}

fn side_of_carts(camp: Camp) -> Compass? {
  if camp.are_carts_scattered { return none }
  Compass.nearest(bearing_of(camp.yard.cart(:timber).goal))
}

fn has_rain_passed(camp: Camp) -> Bool { camp.beat() > beats_to_cross }

fn hint(camp: Camp) -> Text? {
  if camp.is_looking() {
    return "Drag the carts to bend the flower, and the cloud to steer the storm."
  }

  if 0 < camp.beat() - beats_to_cross < 12 * beats_per_second {
    return "Touch the painting to add a little more rain."
  }

  none
}

fn doing(camp: Camp) -> Text {
  if camp.is_looking() { return "Taking a last look" }
  if has_rain_passed(camp) { return "The rain has passed" }
  if camp.is_packed() { return "Here comes the rain" }
  if camp.progress() == 1 { return "Tying the last knots" }
  latest = camp.yard.packing.pieces.last_where(piece => piece.place != :standing)
  work_on(latest?.kind else :rope)
}

table work_on(kind: Kind) -> Str {
  :rope                    => "Unwinding the ropes"
  :flap or :roof_felt      => "Sliding off the roof felts"
  :wall_felt               => "Unwrapping the walls"
  :pole                    => "Drawing out the roof poles"
  :crown or :door          => "Lowering the crown"
  :lattice                 => "Folding the lattice walls"
  :stove or :chest or :rug => "Loading the chests and rugs"
}
