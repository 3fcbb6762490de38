// The wet paint. A grid of cells on the GPU catches the rain, dissolves the chalk and lets it run.
import graphics as g
import shading { Rgb, Rgba, Vec2, mix, saturate, smoothstep, vec2 }
import ../camp { Camp }
import ../milestones { Milestones }
import ../sheet { Sheet, home_radius }
import ../storm { Drop }
import ../wet_paper { Amount, Cell, Share, Shares, Wash, fully_lifted, most }
import ./chalk { Chalk }
import ./paper { Paper, extent, place_of }
import ./wind { Wind }

// A cell's whole numbers, for a fat drop's depth of water or for a stain of strength 1.
const unit: F32 = 100_000

pub const most_cells_per_metre: F32 = 13

// Any more would stall a frame, as when the whole storm has to be painted again.
const most_beats_at_once = 80

// Each copy of the cells takes up to 12 MB. From these, any beat of one storm is two frames away.
const most_copies = 8

// `paint` has each cell's pigment, and in its alpha how much of the chalk has gone. `beat` is the
// last one that has been painted.
pub type Watercolour {
  pub readonly paint: g.Texture,
  cells: g.Grid<Cell>,
  spare: g.Grid<Cell>,
  copies: Milestones<g.Grid<Cell>>,
  cells_per_metre: F32,
  pub readonly beat: Int = 0,
}

pub fn Watercolour.new(sheet: Sheet, cells_per_metre: F32) -> Watercolour {
  (width, height) = extent(sheet, cells_per_metre)
  dry = g.Grid.filled(width, height, Cell.dry())
  Watercolour {
    paint: g.create_writable_texture(width, height),
    cells: dry,
    spare: dry,
    copies: Milestones(dry, most_beats_at_once, most_copies),
    cells_per_metre,
  }
}

// Each beat works on just the marks that it found, so that it always comes out the same.
pub fn Watercolour.catch_up_with(edit self, camp: Camp, paper: Paper, edit chalk: Chalk) {
  if @beat == camp.beat() { return }
  nearest = @copies.last_by(camp.beat())
  if not (nearest <= @beat < camp.beat()) { (@cells, @beat) = (@copies.state_by(nearest), nearest) }

  var painted = 0
  while @beat < camp.beat() and painted < most_beats_at_once {
    @beat += 1
    if camp.storm.is_wet(@beat) {
      chalk.show(camp.marks_by(@beat), paper)
      storm = camp.storm
      wind = Wind { way: storm.wind(), middle: storm.middle(F32(@beat)), speed: storm.speed() }
      @soak(storm.drops(@beat), wind, paper, chalk.wet)
      @run()
      painted += 1
    }

    if @copies.is_due(@beat) { @copies.add(@cells) }
  }

  @copy_to_paint()
}

pub fn Watercolour.forget_after(edit self, beat: Int) { @copies.forget_after(beat) }

// Wets each cell, and works out what it offers to its neighbours. `run` then makes the trades.
fn Watercolour.soak(edit self, drops: [Drop], wind: Wind, paper: Paper, strokes: g.Texture) {
  (cells, per_metre) = (@cells, @cells_per_metre)
  @spare.update((x, y, edit cell) => {
    cell = cells.at(x, y)
    at = place_of(x, y, paper.sheet, per_metre)

    // The outermost cells are kept dry, since they have no neighbours beyond to trade with.
    if paper.sheet.depth_of(at) < 1.2 / per_metre { return }
    uv = paper.sheet.uv(at)
    grain = paper.grain.sample(uv)
    cell.catch_rain(amount(rain_at(at + (grain.gb() - 0.5) * 0.6, drops)))
    if cell.water == 0 { return }

    // In a streak the chalk dissolves a little at a time, which makes an unbroken trail. What goes
    // first is blown farthest, so it gives the least pigment, and the trail fades toward its tip.
    (water, chalk, streak) = (F32(cell.water) / unit, strokes.sample(uv), wind.streak_at(at))
    if cell.lifted < fully_lifted {
      slowness = saturate(streak * 3)
      strength = mix(1, F32(cell.lifted) / fully_lifted * 2, slowness)
      loose = Source { at, chalk, streak, way: wind.way }.loose_colour(paper, strokes)
      rate = mix(min(7 + water * 40, 28), 1, slowness)
      cell.dissolve(pigment(loose * strength), u32(rate.to_int_clamped(1, 28)))
    }

    cell.evaporate(amount(0.0012 + water * 0.016))

    exposure = streak * (1 - chalk.a * 0.25) * saturate((paper.sheet.depth_of(at) - 0.3) / 6)
    gust = wind.push_at(at, water) * exposure
    slope = Slope { at, water, per_metre, fibre: grain.g, wind: gust }
    cell.offer(Shares {
      west: slope.share(vec2(-1, 0), cells.at(x -% 1, y)),
      east: slope.share(vec2(1, 0), cells.at(x +% 1, y)),
      north: slope.share(vec2(0, -1), cells.at(x, y -% 1)),
      south: slope.share(vec2(0, 1), cells.at(x, y +% 1)),
    })
  })
}

fn Watercolour.run(edit self) {
  soaked = @spare
  @cells.update((x, y, edit cell) => {
    (west, east) = (soaked.at(x -% 1, y), soaked.at(x +% 1, y))
    cell = soaked.at(x, y).run(west, east, soaked.at(x, y -% 1), soaked.at(x, y +% 1))
  })
}

fn Watercolour.copy_to_paint(self) {
  @paint.fill((x, y) => {
    cell = @cells.at(x, y)
    density = Rgb { r: F32(cell.wash.red), g: F32(cell.wash.green), b: F32(cell.wash.blue) } / unit
    density.with_alpha(F32(cell.lifted) / fully_lifted)
  })
}

fn amount(level: F32) -> Amount { u32((level * unit).to_int_clamped(0, most)) }

fn pigment(density: Rgb) -> Wash {
  Wash { red: amount(density.r), green: amount(density.g), blue: amount(density.b) }
}

// Each drop lands as a flat puddle, and a wider one is deeper.
fn rain_at(at: Vec2, drops: [Drop]) -> F32 {
  var depth: F32 = 0
  for drop in drops {
    depth += saturate((drop.radius - (at - drop.at).length()) * 9) * (0.06 + drop.radius * 0.26)
  }

  depth
}

// A place that a trail may start from. `way` is where the wind blows.
data Source { at: Vec2, chalk: Rgba, streak: F32, way: Vec2 }

// All the colour that comes loose here. In a streak a stroke gives more, and the ground less.
fn Source.loose_colour(self, paper: Paper, strokes: g.Texture) -> Rgb {
  usual = paper.stain_at(@at, @chalk).loose
  if @streak == 0 { return usual }

  // Paint can't leave the sheet, so wherever the far edge would heap it up, there's less to blow.
  room = smoothstep(-3, 4, paper.sheet.depth_of(@at + @way * 4))
  blown =
    usual * (1 - @streak * (1 - @chalk.a * room) * 0.5) + @chalk.rgb() * (@streak * room * 0.9)

  // Little of a cool colour is blown onto a petal, which it would turn brown.
  near = strokes.sample(paper.sheet.uv(@at + @way * 0.9))
  far = strokes.sample(paper.sheet.uv(@at + @way * 2.2))
  mud = saturate(blown.r * 6) * max(warmth_of(near), warmth_of(far))
  blown * (1 - saturate(@streak * 1.5) * mud * 0.85)
}

// A warm stroke takes no red out of the light.
fn warmth_of(chalk: Rgba) -> F32 { saturate(chalk.a - chalk.r * 2) }

// What makes pigment leave one cell. `fibre` is how open the paper is there.
data Slope { at: Vec2, water: F32, per_metre: F32, fibre: F32, wind: Vec2 }

// Pigment mingles wherever the water is deep, and is blown downwind. A little of it also strays
// into shallower water and can't get back, which leaves the frilled edge of a bloom.
fn Slope.share(self, way: Vec2, neighbour: Cell) -> Share {
  // Nothing runs onto the floor, so it stays pale.
  if (@at + way / @per_metre).length() < home_radius + (@fibre - 0.5) * 0.3 { return 0 }
  shallower = min(@water, F32(neighbour.water) / unit)

  // A coarser grid trades less, so that paint runs about as far on any screen.
  fineness = @per_metre / most_cells_per_metre
  calm = 1 - @wind.length() * 0.7
  mingling = mix(looseness(shallower), looseness(@water), 0.75) * calm * 0.07 * fineness
  blown = max(@wind.dot(way), 0) * smoothstep(0, 0.02, shallower) * 0.24
  u8(((mingling + blown) * fineness * 1024).to_int_clamped(0, 255))
}

fn looseness(water: F32) -> F32 { water * water / (water * water + 0.09) }
