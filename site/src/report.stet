// What the page shows and says about the day.
import ./camp { Camp }
import ./compass { Compass }
import ./day { Day }
import ./headline { Activity }
import ./hints { Hint, hint_about }
import ./palette { Season }
import ./pieces { Kind }
import ./sheet { bearing_of }
import ./walker { ticks_per_second }

// It tells of the moment that's shown, except that `latest_second` and `last_knot` go by the
// latest. `carts` is none while they're scattered. `past_tick` is none unless the viewer is looking
// back.
pub data Report {
  season: Season,
  doing: Text,
  asked_for: Text?,
  loaded: Size,
  total: Size,
  is_packed: Bool,
  is_over_a_handle: Bool,
  is_over_a_piece: Bool,
  hint: Hint?,
  carts: Compass?,
  storm: Compass,
  past_tick: Int?,
  latest_second: Int,
  last_knot: Int?,
}

pub fn Report.new(day: Day) -> Report {
  camp = day.shown()
  under_hand = if day.is_looking_back() { none } else { day.hand.over(camp) }
  Report {
    season: day.season,
    doing: words_about(camp),
    asked_for: camp.ribbon.map(ribbon => name_of(camp.yard.packing.pieces[ribbon.id].kind)),
    loaded: camp.yard.packing.loaded_count(),
    total: camp.yard.packing.pieces.size,
    is_packed: camp.is_packed(),
    is_over_a_handle: under_hand is some(:cart(_) | :cloud),
    is_over_a_piece: under_hand is some(:piece(_)),
    hint: hint_about(day),
    carts: side_of_carts(camp),
    storm: Compass.nearest(camp.storm.bearing),
    past_tick: if day.is_looking_back() { camp.ticks } else { none },
    latest_second: day.camp.ticks / ticks_per_second,
    last_knot: day.camp.last_knot(),
  }
}

pub fn Report.is_looking_back(self) -> Bool { @past_tick is not none }

pub fn Report.second(self) -> Int {
  @past_tick.map(tick => tick / ticks_per_second) else @latest_second
}

// The slider doesn't wait a frame for the day to follow it, or it would spring back meanwhile.
pub fn Report.slide_to(edit self, second: Int) {
  @past_tick = if second < @latest_second { second * ticks_per_second } else { none }
}

pub fn as_time(seconds: Int) -> Text { "{seconds / 60}:{(seconds % 60).zero_pad(2)}" }

test as_time {
  5    => "0:05"
  100  => "1:40"
  3600 => "60:00"
}

fn side_of_carts(camp: Camp) -> Compass? {
  if camp.are_carts_scattered { return none }
  Compass.nearest(bearing_of(camp.yard.cart(:timber).goal))
}

pub fn words_about(camp: Camp) -> Text {
  if camp.is_looking() { return "Taking a last look" }
  if camp.has_rain_passed() { return "The rain has passed" }
  if camp.is_packed() { return "Here comes the rain" }
  if camp.progress() == 1 { return "Tying the last knots" }
  words_for(camp.headline.activity)
}

table words_for(activity: Activity) -> Str {
  :ropes     => "Unwinding the ropes"
  :roof      => "Sliding off the roof felts"
  :walls     => "Unwrapping the walls"
  :poles     => "Drawing out the roof poles"
  :crown     => "Lowering the crown"
  :door      => "Taking out the door"
  :lattice   => "Folding the lattice walls"
  :stove     => "Carrying out the stove"
  :furniture => "Loading the chests and rugs"
}

table name_of(kind: Kind) -> Str {
  :rope      => "a rope"
  :flap      => "the roof flap"
  :roof_felt => "a roof felt"
  :wall_felt => "a wall felt"
  :pole      => "a roof pole"
  :crown     => "the crown"
  :door      => "the door"
  :lattice   => "a lattice wall"
  :stove     => "the stove"
  :chest     => "a chest"
  :rug       => "a rug"
}
