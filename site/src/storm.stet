// The storm, which waits off one edge of the sheet and then crosses it. Its drops are worked out
// from the beat that they land on, so they can be drawn falling beforehand, or be painted again.
import shading { Vec2, direction, noise, random, vec2 }
import ./sheet { Sheet }
import ./walker { ticks_per_second }

// Rain lands, and paint runs, once in each beat.
pub const beats_per_second = 20
pub const ticks_per_beat = ticks_per_second / beats_per_second
pub const beats_to_cross = 30 * beats_per_second
const beats_to_dry = 16 * beats_per_second

// From the first scattered drops to the last, in metres.
const depth: F32 = 20
const drops_per_square_metre: F32 = 3.4
const share_of_stragglers: F32 = 0.011

// Each beat has a run of slots for its drops, and each slot has a seed for every number that
// `Storm.drop` draws. A beat that overran its slots would repeat the next one's drops.
const slots_per_beat = 64
const seeds_per_slot = 5
const most_chance_drops = slots_per_beat - 1

// The steady drops fall no farther apart than this, along the wind and across it.
const lane_width: F32 = 2.4

pub data Drop { at: Vec2, radius: F32 }

// `bearing` is the side that it comes from. `sprinkles` has the viewer's own drops, by their beats.
pub type Storm {
  sheet: Sheet,
  seed: Int,
  pub bearing: F32,
  pub readonly sprinkles: Map<Int, List<Vec2>> = Map(),
}
  claim every beat, _ in @sprinkles { beat > 0 }
  claim every method { are_all_kept(old @sprinkles, @sprinkles) }

// Each drop that the viewer had added is still there, on the same beat and in the same place.
pub spec fn are_all_kept(earlier: Map<Int, List<Vec2>>, later: Map<Int, List<Vec2>>) -> Bool {
  every beat, before in earlier {
    later.get(beat) is some(now)
      and now.size >= before.size
      and every k in 0..before.size { identical(now[k], before[k]) }
  }
}

pub fn Storm.new(sheet: Sheet, bearing: F32, seed: Int) -> Storm { Storm { sheet, bearing, seed } }

pub fn Storm.wind(self) -> Vec2 { -direction(@bearing) }

// How long the sheet is, when it's measured in some direction.
pub fn Storm.span(self, way: Vec2) -> F32 { way.abs().dot(@sheet.size) }

// How far downwind of the home the heaviest rain is falling.
pub fn Storm.middle(self, beat: F32) -> F32 {
  (beat / beats_to_cross - 0.5) * (@span(@wind()) + depth * 0.6)
}

// How far the rain advances in each beat.
pub fn Storm.speed(self) -> F32 { @middle(1) - @middle(0) }

pub fn Storm.drops(self, beat: Int) -> List<Drop> {
  // Nothing lands until the rain's clock has started.
  claim if beat <= 0 { result.is_empty() }

  wind = @wind()
  area = @span(wind.perpendicular()) * @speed()
  count = if 0 < beat <= beats_to_cross {
    (area * drops_per_square_metre).to_int_clamped(0, most_chance_drops)
  } else {
    0
  }

  first_slot = beat * slots_per_beat
  var drops = List.filled_by(count, k => @drop(beat, @seed + (first_slot + k) * seeds_per_slot))
  if 0 < beat <= beats_to_cross { drops += @steady_drops(beat) }
  if @sprinkles.get(beat) is some(places) {
    for k, at in places {
      drops.push(Drop { at, radius: 0.7 + random(beat + k) * 0.9 })
    }
  }

  drops.filter(drop => @sheet.depth_of(drop.at) > -drop.radius)
}

// The rain is thickest in the middle of the band, and the drops that run ahead of it are small. A
// few fat ones straggle behind, and make blooms in paint that has begun to dry.
fn Storm.drop(self, beat: Int, seed: Int) -> Drop {
  wind = @wind()
  across = (random(seed) - 0.5) * @span(wind.perpendicular())
  size = random(seed + 3)
  (lead, radius) = if random(seed + 4) < share_of_stragglers {
    (-1 - random(seed + 1) * 0.5, 1.2 + size * 1.6)
  } else {
    in_band = random(seed + 1) - random(seed + 2)
    (in_band, 0.13 + size.powi(3) * 2.4 * (1 - in_band.abs() * 0.7))
  }

  raggedness = noise(vec2(across * 0.16, F32(beat) * 0.004)) * 6 - 3
  along = @middle(F32(beat)) + lead * depth / 2 + raggedness
  Drop { at: wind * along + wind.perpendicular() * across, radius }
}

// Drops that fall by chance always miss a few specks. So in the thickest rain, others step down
// lanes that lie side by side. They overlap by more than the paper's fibres can pull them aside.
fn Storm.steady_drops(self, beat: Int) -> List<Drop> {
  wind = @wind()
  width = @span(wind.perpendicular())
  beats_apart = (lane_width / @speed()).to_int_clamped(1, beats_to_cross)
  var drops = List<Drop>()
  for lane in 0..=(width / lane_width).ceil().to_int_clamped() {
    seed = @seed - 2 - lane * 2
    if (beat + (random(seed) * 100).to_int_clamped()) % beats_apart != 0 { continue }
    along = @middle(F32(beat)) + random(seed - 1) * 3 - 1.5
    at = wind * along + wind.perpendicular() * (F32(lane) * lane_width - width / 2)
    drops.push(Drop { at, radius: lane_width * 0.71 + 0.5 + random(seed + beat) * 0.3 })
  }

  drops
}

pub fn Storm.sprinkle(edit self, beat: Int, at: Vec2) {
  proved require beat > 0
  claim @sprinkles.get(beat) is some(places) and identical(places.last(), some(at))

  @sprinkles.get_or_insert(beat, []).push(at)
}

pub fn Storm.sprinkle_count(self) -> Int {
  var count = 0
  for _, places in @sprinkles { count += places.size }
  count
}

// Whether any of the paper may still be wet.
pub fn Storm.is_wet(self, beat: Int) -> Bool {
  0 < beat <= beats_to_cross + beats_to_dry
    or @sprinkles.any((landed, _) => landed <= beat <= landed + beats_to_dry)
}
