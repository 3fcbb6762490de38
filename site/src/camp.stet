// One moving day, from the first rope to the last drop. Nothing here needs a GPU.
// This file has what always holds of a camp, and how its time goes on. Each of its other subjects
// has a part in camp/, and the claims on the type cover the methods there too.
import shading { Vec2, direction, random }
import ./brush { Mark }
import ./carts { Cart, way_out }
import ./chores { Chore }
import ./headline { Headline }
import ./packing { Packing }
import ./parking { are_apart, free_place, line_up }
import ./pieces { Adult, Cargo }
import ./play { Play }
import ./routes { Lean, by_the_wall }
import ./sheet { Sheet, door_bearing }
import ./storm { Storm, are_all_kept, beats_to_cross, ticks_per_beat }
import ./walker { Walker, tick_seconds, ticks_per_second }
import ./worker { Worker, Yard }

part camp/deeds, camp/last_look, camp/record, camp/ribbon, camp/work

// `work_begins` is the tick on which the last look ends. The carts are scattered unless all three
// were last placed together. `deeds` has what the viewer did after each tick, which is all that it
// takes to live the day again. `mark_counts` says how many marks there were on each beat of rain.
pub type Camp {
  pub readonly sheet: Sheet,
  pub readonly yard: Yard,
  pub readonly workers: List<Worker>,
  pub readonly play: Play,
  pub readonly storm: Storm,
  pub readonly marks: List<Mark> = [],
  pub readonly ticks: Int = 0,
  pub readonly work_begins: Int = shortest_look,
  pub readonly are_carts_scattered: Bool = false,
  pub readonly ribbon: Ribbon? = none,
  pub readonly headline: Headline = Headline(),
  pub readonly deeds: Map<Int, List<Deed>> = Map(),
  mark_counts: List<Size> = [],
  chores: List<Chore>,
  seed: Int,
}
  // Nobody touches a piece before the viewer has had time to place the carts.
  claim 15 * ticks_per_second <= @work_begins <= 60 * ticks_per_second
  claim if @is_looking() {
    every piece in @yard.packing.pieces { piece.place == :standing }
  }
  // The look is never cut short, and once it's over it stays over.
  claim every method {
    @work_begins >= old @work_begins and (old @is_looking() or not @is_looking())
  }
  // No two carts are ever bound for places where they'd overlap.
  claim @yard.carts.size == 3
  claim every later in 0..@yard.carts.size {
    every earlier in 0..later {
      are_apart(@yard.carts[earlier].goal, @yard.carts[later].goal)
    }
  }
  // Only a piece that nobody has picked up can have the ribbon.
  claim if @ribbon is some(ribbon) { @yard.packing.is_standing(ribbon.id) }
  // Workers can reach the Packing, but nothing that they or the viewer do can undo any of the work.
  claim every method { @yard.packing.follows(old @yard.packing) }
  // Nobody can add a drop before the last knot, or lose one or turn the storm after it.
  claim every method {
    if old @is_packed() {
      identical(@storm.bearing, old @storm.bearing)
        and are_all_kept(old @storm.sprinkles, @storm.sprinkles)
    } else {
      identical(@storm.sprinkles, old @storm.sprinkles)
    }
  }
  // Nor can anything send a cart elsewhere after it.
  claim every method {
    if old @is_packed() { have_same_goals(@yard.carts, old @yard.carts) }
  }
  claim every method { @ticks >= old @ticks }
  // No mark is ever changed or rubbed out, and each new one carries on somebody's own trail.
  claim every method {
    @marks.size >= old @marks.size
      and every k in 0..old @marks.size { identical(@marks[k], (old @marks)[k]) }
  }
  claim every method {
    every k in old @marks.size..@marks.size {
      is_from_work(@marks[k], old @workers, @workers) or is_from_play(@marks[k], old @play, @play)
    }
  }

// Every moment is still there, every mark, and every drop that the viewer added.
pub spec fn Camp.keeps_painting_of(self, earlier: Camp) -> Bool {
  @ticks >= earlier.ticks
    and @marks.size >= earlier.marks.size
    and (every k in 0..earlier.marks.size { identical(@marks[k], earlier.marks[k]) })
    and are_all_kept(earlier.storm.sprinkles, @storm.sprinkles)
}

spec fn have_same_goals(carts: [Cart], others: [Cart]) -> Bool {
  carts.size == others.size
    and every k in 0..carts.size { identical(carts[k].goal, others[k].goal) }
}

spec fn is_from_work(mark: Mark, before: [Worker], after: [Worker]) -> Bool {
  any who in 0..min(before.size, after.size) { mark.joins(before[who].brush, after[who].walker) }
}

spec fn is_from_play(mark: Mark, before: Play, after: Play) -> Bool {
  mark.joins(before.child.brush, after.child.walker)
    or mark.joins(before.dog.brush, after.dog.walker)
}

// If any drop has landed by now, the storm's or the viewer's, then nothing was left out in it.
pub proof fn no_drop_lands_early(camp: Camp, beat: Int) {
  claim if beat <= camp.beat() and not camp.storm.drops(beat).is_empty() {
    every piece in camp.yard.packing.pieces {
      piece.place == :loaded and camp.yard.packing.tied.has(piece.kind.cargo)
    }
  }
}

pub fn Camp.new(sheet: Sheet, carts_at: Vec2, storm_from: F32, seed: Int) -> Camp {
  claim result.marks.is_empty()

  packing = Packing()
  places = line_up(carts_at, sheet)
  carts = Cargo.all.map(cargo => Cart(cargo, places[Int(cargo)], sheet))
  workers = Adult.all.map(
    adult => Worker(
      adult,
      Walker(direction(door_bearing + 0.3 + F32(Int(adult)) * 1.2) * 6.5, sheet),
    )
  )
  Camp {
    sheet,
    chores: chores.all_of(packing.pieces),
    yard: Yard { packing, carts },
    workers,
    play: Play(sheet),
    storm: Storm(sheet, storm_from, seed),
    seed,
  }
}

pub fn Camp.tick(edit self) {
  // The ribbon stays until its piece is picked up, and none appears by itself.
  claim if (old @ribbon) is some(ribbon) and @yard.packing.is_standing(ribbon.id) {
    identical(@ribbon, old @ribbon)
  } else {
    @ribbon is none
  }

  @ticks += 1
  (is_packed, way) = (@is_packed(), way_out(@yard.carts))
  for edit cart in @yard.carts {
    if is_packed { cart.leave(way, @sheet) } else { cart.wait() }
  }

  if not @is_looking() { @work() }
  @let_the_young_play()
  @yard.packing.let_it_rain()
  if @beat() > @mark_counts.size { @mark_counts.push(@marks.size) }
}

pub fn Camp.seconds(self) -> F32 { F32(@ticks) * tick_seconds }

pub fn Camp.is_packed(self) -> Bool {
  claim result == every cargo: Cargo { @yard.packing.tied.has(cargo) }

  @yard.packing.is_done()
}

// Once the paper is dry and the family has gone, nothing more can happen without a new drop.
pub fn Camp.is_at_rest(self) -> Bool {
  @is_packed()
    and @yard.carts.all(cart => @is_out_of_sight(cart.walker))
    and @workers.all(worker => @is_out_of_sight(worker.walker))
    and @is_out_of_sight(@play.child.walker)
    and @is_out_of_sight(@play.dog.walker)
    and not @storm.is_wet(@beat() + 1)
}

// This allows for a cart's tail, and for the way that things fade just past the edge.
fn Camp.is_out_of_sight(self, walker: Walker) -> Bool { @sheet.depth_of(walker.at) < -2.4 }

// The first tick on which the camp was packed.
pub fn Camp.last_knot(self) -> Int? {
  if @is_packed() { @ticks - @yard.packing.rain_ticks + 1 } else { none }
}

// It runs from 0 to 1 as the carts fill.
pub fn Camp.progress(self) -> F32 {
  F32(@yard.packing.loaded_count()) / F32(@yard.packing.pieces.size)
}

// The number of beats for which it has rained.
pub fn Camp.beat(self) -> Int {
  claim if result != 0 {
    every piece in @yard.packing.pieces { piece.place == :loaded }
  }

  @yard.packing.rain_ticks / ticks_per_beat
}

pub fn Camp.exact_beat(self) -> F32 { F32(@yard.packing.rain_ticks) / ticks_per_beat }

pub fn Camp.has_rain_passed(self) -> Bool { @beat() > beats_to_cross }

// The cloud waits at the edge of the sheet, and then crosses with the heaviest rain.
pub fn Camp.cloud_at(self) -> Vec2 {
  @storm.wind() * max(-@sheet.reach(@storm.bearing, 2.8), @storm.middle(@exact_beat()))
}
