// One moving day, from the first rope to the last drop. Nothing here needs a GPU.
import shading { Vec2, direction, random }
import ./brush { Mark }
import ./carts { Cart, way_out }
import ./chores { Chore }
import ./headline { Headline }
import ./packing { Packing }
import ./parking { are_apart, free_place, line_up }
import ./pieces { Adult, Cargo }
import ./play { Play }
import ./routes { Lean, by_the_wall }
import ./sheet { Sheet, door_bearing }
import ./storm { Storm, are_all_kept, ticks_per_beat }
import ./walker { Walker, tick_seconds, ticks_per_second }
import ./worker { Worker, Yard }

// The family takes a last look at their home, which gives the viewer time to place the carts.
const shortest_look = 15 * ticks_per_second
const longest_look = 60 * ticks_per_second
const look_after_a_cart = 8 * ticks_per_second

// It marks the piece that the viewer has asked for, and is tied `at` a place in the picture.
pub data Ribbon { id: Size, at: Vec2 }

// All that the viewer can do to a camp. A finger that rests on a cart may yet begin a pinch.
pub type Deed =
  | send_cart(Cargo, Vec2)
  | gather_carts(Vec2)
  | hold_a_cart
  | rest_on_a_cart
  | ask_for(Ribbon)
  | turn_storm(bearing: F32)
  | sprinkle(Vec2)

// `work_begins` is the tick on which the last look ends. The carts are scattered unless all three
// were last placed together. `deeds` has what the viewer did after each tick, which is all that it
// takes to live the day again. `mark_counts` says how many marks there were on each beat of rain.
pub type Camp {
  pub readonly sheet: Sheet,
  pub readonly yard: Yard,
  pub readonly workers: List<Worker>,
  pub readonly play: Play,
  pub readonly storm: Storm,
  pub readonly marks: List<Mark> = [],
  pub readonly ticks: Int = 0,
  pub readonly work_begins: Int = shortest_look,
  pub readonly are_carts_scattered: Bool = false,
  pub readonly ribbon: Ribbon? = none,
  pub readonly headline: Headline = Headline(),
  pub readonly deeds: Map<Int, List<Deed>> = Map(),
  mark_counts: List<Size> = [],
  chores: List<Chore>,
  seed: Int,
}
  // Nobody touches a piece before the viewer has had time to place the carts.
  claim 15 * ticks_per_second <= @work_begins <= 60 * ticks_per_second
  claim if @is_looking() {
    every piece in @yard.packing.pieces { piece.place == :standing }
  }
  // The look is never cut short, and once it's over it stays over.
  claim every method {
    @work_begins >= old @work_begins and (old @is_looking() or not @is_looking())
  }
  // No two carts are ever bound for places where they'd overlap.
  claim @yard.carts.size == 3
  claim every later in 0..@yard.carts.size {
    every earlier in 0..later {
      are_apart(@yard.carts[earlier].goal, @yard.carts[later].goal)
    }
  }
  // Only a piece that nobody has picked up can have the ribbon.
  claim if @ribbon is some(ribbon) { @yard.packing.is_standing(ribbon.id) }
  // Workers can reach the Packing, but nothing that they or the viewer do can undo any of the work.
  claim every method { @yard.packing.follows(old @yard.packing) }
  // Nobody can add a drop before the last knot, or lose one or turn the storm after it.
  claim every method {
    if old @is_packed() {
      identical(@storm.bearing, old @storm.bearing)
        and are_all_kept(old @storm.sprinkles, @storm.sprinkles)
    } else {
      identical(@storm.sprinkles, old @storm.sprinkles)
    }
  }
  // Nor can anything send a cart elsewhere after it.
  claim every method {
    if old @is_packed() { have_same_goals(@yard.carts, old @yard.carts) }
  }
  claim every method { @ticks >= old @ticks }
  // No mark is ever changed or rubbed out, and each new one carries on somebody's own trail.
  claim every method {
    @marks.size >= old @marks.size
      and every k in 0..old @marks.size { identical(@marks[k], (old @marks)[k]) }
  }
  claim every method {
    every k in old @marks.size..@marks.size {
      is_from_work(@marks[k], old @workers, @workers) or is_from_play(@marks[k], old @play, @play)
    }
  }

// Every moment is still there, every mark, and every drop that the viewer added.
pub spec fn Camp.keeps_painting_of(self, earlier: Camp) -> Bool {
  @ticks >= earlier.ticks
    and @marks.size >= earlier.marks.size
    and (every k in 0..earlier.marks.size { identical(@marks[k], earlier.marks[k]) })
    and are_all_kept(earlier.storm.sprinkles, @storm.sprinkles)
}

spec fn have_same_goals(carts: [Cart], others: [Cart]) -> Bool {
  carts.size == others.size
    and every k in 0..carts.size { identical(carts[k].goal, others[k].goal) }
}

spec fn is_from_work(mark: Mark, before: [Worker], after: [Worker]) -> Bool {
  any who in 0..min(before.size, after.size) { mark.joins(before[who].brush, after[who].walker) }
}

spec fn is_from_play(mark: Mark, before: Play, after: Play) -> Bool {
  mark.joins(before.child.brush, after.child.walker)
    or mark.joins(before.dog.brush, after.dog.walker)
}

// If any drop has landed by now, the storm's or the viewer's, then nothing was left out in it.
pub proof fn no_drop_lands_early(camp: Camp, beat: Int) {
  claim if beat <= camp.beat() and not camp.storm.drops(beat).is_empty() {
    every piece in camp.yard.packing.pieces {
      piece.place == :loaded and camp.yard.packing.tied.has(piece.kind.cargo)
    }
  }
}

pub fn Camp.new(sheet: Sheet, carts_at: Vec2, storm_from: F32, seed: Int) -> Camp {
  claim result.marks.is_empty()

  packing = Packing()
  places = line_up(carts_at, sheet)
  carts = Cargo.all.map(cargo => Cart(cargo, places[Int(cargo)], sheet))
  workers = Adult.all.map(
    adult => Worker(
      adult,
      Walker(direction(door_bearing + 0.3 + F32(Int(adult)) * 1.2) * 6.5, sheet),
    )
  )
  Camp {
    sheet,
    chores: chores.all_of(packing.pieces),
    yard: Yard { packing, carts },
    workers,
    play: Play(sheet),
    storm: Storm(sheet, storm_from, seed),
    seed,
  }
}

// A camp at some earlier tick. Its marks are only counted, since the later camp has them all.
pub type Bookmark { unmarked: Camp, mark_count: Size }

pub fn Camp.bookmark(self) -> Bookmark {
  Bookmark { unmarked: Camp { ..self, marks: [] }, mark_count: @marks.size }
}

pub fn Camp.back_at(self, bookmark: Bookmark) -> Camp {
  Camp { ..bookmark.unmarked, marks: @marks[..bookmark.mark_count] }
}

pub fn Camp.seconds(self) -> F32 { F32(@ticks) * tick_seconds }

pub fn Camp.is_looking(self) -> Bool { @ticks < @work_begins }

// This is the only way in for the viewer, so nothing that they do goes unrecorded.
pub fn Camp.apply(edit self, deed: Deed) {
  claim if deed is :send_cart(_, _) | :gather_carts(_) | :hold_a_cart {
    old @is_packed() or @has_allowed_time_since(old self)
  }

  // Asking only moves the ribbon, so it calls no cart and interrupts nobody. No other deed moves
  // it.
  claim if deed is :ask_for(asked) {
    identical(self, Camp { ..old self, ribbon: (old self).ribbon_after(asked), deeds: @deeds })
  } else {
    identical(@ribbon, old @ribbon)
  }

  @deeds.get_or_insert(@ticks, []).push(deed)
  match deed {
    :send_cart(cargo, to) => @send_cart(cargo, to)
    :gather_carts(at) => @gather_carts(at)
    :hold_a_cart => @allow_time_for_carts()

    // For now the look only has to outlast the coming tick.
    :rest_on_a_cart => @keep_looking_for(2)
    :ask_for(ribbon) => @ask_for(ribbon)
    :turn_storm(bearing) => @turn_storm(bearing)
    :sprinkle(at) => @sprinkle(at)
  }
}

spec fn Camp.ribbon_after(self, asked: Ribbon) -> Ribbon? {
  pieces = @yard.packing.pieces
  if asked.id >= pieces.size or pieces[asked.id].place != :standing { return @ribbon }
  if @ribbon is some(tied) and tied.id == asked.id { none } else { asked }
}

// Lives one more tick just as it was lived on the way to `later`.
pub fn Camp.retrace(edit self, later: Camp) {
  if later.deeds.get(@ticks) is some(deeds) {
    for deed in deeds { @apply(deed) }
  }

  @tick()
}

fn Camp.keep_looking_for(edit self, ticks: u16) {
  if @is_looking() {
    @work_begins = max(@work_begins, min(@ticks + ticks, longest_look))
  }
}

// A viewer who has just sent or held a cart may not have finished with them.
fn Camp.allow_time_for_carts(edit self) {
  claim @has_allowed_time_since(old self)

  @keep_looking_for(look_after_a_cart)
}

// A look that was still going on has 8 more seconds to run, or else lasts for the whole 60.
spec fn Camp.has_allowed_time_since(self, earlier: Camp) -> Bool {
  if earlier.is_looking() {
    @work_begins >= min(earlier.ticks + 8 * ticks_per_second, 60 * ticks_per_second)
  }
}

pub fn Camp.is_packed(self) -> Bool {
  claim result == every cargo: Cargo { @yard.packing.tied.has(cargo) }

  @yard.packing.is_done()
}

// Once the paper is dry and the family has gone, nothing more can happen without a new drop.
pub fn Camp.is_at_rest(self) -> Bool {
  @is_packed()
    and @yard.carts.all(cart => @is_out_of_sight(cart.walker))
    and @workers.all(worker => @is_out_of_sight(worker.walker))
    and @is_out_of_sight(@play.child.walker)
    and @is_out_of_sight(@play.dog.walker)
    and not @storm.is_wet(@beat() + 1)
}

// This allows for a cart's tail, and for the way that things fade just past the edge.
fn Camp.is_out_of_sight(self, walker: Walker) -> Bool { @sheet.depth_of(walker.at) < -2.4 }

// The first tick on which the camp was packed.
pub fn Camp.last_knot(self) -> Int? {
  if @is_packed() { @ticks - @yard.packing.rain_ticks + 1 } else { none }
}

// It runs from 0 to 1 as the carts fill.
pub fn Camp.progress(self) -> F32 {
  F32(@yard.packing.loaded_count()) / F32(@yard.packing.pieces.size)
}

// Where the carts wait at the last knot decides the way out, so they can't be sent after it.
fn Camp.send_cart(edit self, cargo: Cargo, to: Vec2) {
  claim if old @is_packed() { identical(self, old self) } else { @has_allowed_time_since(old self) }

  claim every k in 0..3 {
    k == Int(cargo) or identical(@yard.carts[k], old @yard.carts[k])
  }

  if @is_packed() { return }
  own = Int(cargo)
  taken = [@yard.carts[(own + 1) % 3].goal, @yard.carts[(own + 2) % 3].goal]
  @yard.carts[own].send_to(free_place(to, taken, @sheet))
  @are_carts_scattered = true
  @allow_time_for_carts()
}

fn Camp.gather_carts(edit self, at: Vec2) {
  claim old @is_packed() or @has_allowed_time_since(old self)

  if @is_packed() { return }
  for k, place in line_up(at, @sheet) { @yard.carts[k].send_to(place) }
  @are_carts_scattered = false
  @allow_time_for_carts()
}

// Asking for the same piece again takes its ribbon off. A piece may have been picked up since the
// viewer reached for it, and then nothing happens.
fn Camp.ask_for(edit self, ribbon: Ribbon) {
  if not @yard.packing.is_standing(ribbon.id) { return }
  @ribbon = if @ribbon?.id == ribbon.id { none } else { ribbon }
}

// The number of beats for which it has rained.
pub fn Camp.beat(self) -> Int {
  claim if result != 0 {
    every piece in @yard.packing.pieces { piece.place == :loaded }
  }

  @yard.packing.rain_ticks / ticks_per_beat
}

// The family still leaves marks in the rain. These are the ones that a beat found on the paper.
pub fn Camp.marks_by(self, beat: Int) -> [Mark] { @marks[..@mark_counts[beat - 1]] }

pub fn Camp.exact_beat(self) -> F32 { F32(@yard.packing.rain_ticks) / ticks_per_beat }

// The cloud waits at the edge of the sheet, and then crosses with the heaviest rain.
pub fn Camp.cloud_at(self) -> Vec2 {
  @storm.wind() * max(-@sheet.reach(@storm.bearing, 2.8), @storm.middle(@exact_beat()))
}

// The storm can be moved until it breaks.
fn Camp.turn_storm(edit self, bearing: F32) {
  if not @is_packed() { @storm.bearing = bearing }
}

// The viewer's drops have to wait for the last knot, like any others.
fn Camp.sprinkle(edit self, at: Vec2) {
  if @is_packed() { @storm.sprinkle(@beat() + 1, at) }
}

pub fn Camp.tick(edit self) {
  // The ribbon stays until its piece is picked up, and none appears by itself.
  claim if (old @ribbon) is some(ribbon) and @yard.packing.is_standing(ribbon.id) {
    identical(@ribbon, old @ribbon)
  } else {
    @ribbon is none
  }

  @ticks += 1
  (is_packed, way) = (@is_packed(), way_out(@yard.carts))
  for edit cart in @yard.carts {
    if is_packed { cart.leave(way, @sheet) } else { cart.wait() }
  }

  if not @is_looking() { @work() }
  @let_the_young_play()
  @yard.packing.let_it_rain()
  if @beat() > @mark_counts.size { @mark_counts.push(@marks.size) }
}

fn Camp.work(edit self) {
  proved require not @is_looking()
  claim identical(@play, old @play)
  claim every k in old @marks.size..@marks.size { is_from_work(@marks[k], old @workers, @workers) }

  @hand_out_a_chore()
  @headline.tick(@workers.filter_map(worker => worker.piece_at_work(@yard.packing)))
  for edit worker in @workers {
    worker.tick(edit @yard)
    if worker.paint(@yard.packing) is some(mark) { @marks.push(mark) }
  }

  if @ribbon is some(ribbon) and not @yard.packing.is_standing(ribbon.id) { @ribbon = none }
}

// They're called in when only the last few chores are left.
fn Camp.let_the_young_play(edit self) {
  claim identical(@workers, old @workers)
  claim every k in old @marks.size..@marks.size { is_from_play(@marks[k], old @play, @play) }

  if @chores.size > 4 {
    @play.romp(@sheet, @ticks, @seed)
  } else {
    @play.follow(@yard.cart(:household), if @is_packed() { none } else { @sheet }, @ticks, @seed)
  }

  @play.paint(edit @marks)
}

// A route is planned as its chore begins, so moving a cart bends all the trips that are yet to
// come.
fn Camp.hand_out_a_chore(edit self) {
  var free = @workers.find_where(worker => worker.is_free()) else return
  if @chores.is_empty() { return }
  pieces = @yard.packing.pieces
  chore = @chores.remove(chores.next_for(@workers[free].walker.at, @chores, pieces, @ribbon?.id))

  // When work begins everyone is free, and the nearest will get to the ribbon soonest.
  if @ribbon is some(ribbon) and chore.takes_down() == ribbon.id {
    free = @nearest_free_to(by_the_wall(pieces[ribbon.id].bearing()))
  }

  cart = @yard.carts[Int(chore.cargo(pieces))]
  lean = Lean { sheet: @sheet, cart: cart.goal, swirl: random(@seed - 1) * 0.6 - 0.3 }
  @workers[free].begin(chore.steps(pieces, lean, @seed))
}

fn Camp.nearest_free_to(self, place: Vec2) -> Size {
  nearest = @workers.min_by(worker => (not worker.is_free(), worker.walker.distance_to(place)))
    else panic("a family has five grown-ups")
  Int(nearest.adult)
}
