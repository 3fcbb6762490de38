// The eight sides of the camp, for choosing without a pointer.
import math { tau }

// They go clockwise from the east, as bearings do.
pub table Compass | title: Str {
  east            | "east"
  south_east      | "south-east"
  south           | "south"
  south_west      | "south-west"
  west            | "west"
  north_west      | "north-west"
  north           | "north"
  north_east      | "north-east"
}

pub fn Compass.bearing(self) -> F32 { F32(Int(self)) * tau / 8 }

pub fn Compass.nearest(bearing: F32) -> Compass {
  Compass.all[(bearing / tau * 8).round().to_int_clamped().floor_mod(8)]
}

expect Compass.nearest(-1.5) == :north
expect Compass.all.all(side => Compass.nearest(side.bearing()) == side)
expect Compass.all.all(side => side.title == side.name.replace("_", "-"))
