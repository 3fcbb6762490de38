// How pigment passes between the cells of the paper. This runs on the GPU, but it's all in
// whole numbers, so its claims hold there too. Shaders propose how things should flow, and these
// methods decide.

pub const most = 1_000_000
pub const fully_lifted = 256

pub type Amount = u32 where it <= most
pub type Lifted = u32 where it <= fully_lifted

// A share is in 1024ths, so a cell can't give its four neighbours more than it has.
pub type Share = u8

// What a cell offers to each of its neighbours.
pub data Shares { west: Share = 0, east: Share = 0, north: Share = 0, south: Share = 0 }

// Pigment is measured by how much of the red, green and blue light it takes out.
pub data Wash { red: Amount = 0, green: Amount = 0, blue: Amount = 0 }

// `lifted` says how much of the chalk here has dissolved into the `wash`.
pub type Cell {
  pub readonly has_had_rain: Bool = false,
  pub readonly lifted: Lifted = 0,
  pub readonly water: Amount = 0,
  pub readonly wash: Wash = Wash {},
  shares: Shares = Shares {},
}
  claim every method {
    if old @is_clean_if_dry() { @is_clean_if_dry() }
  }
  // Only rain wets a cell, and only dissolving its chalk makes pigment.
  claim every method except [catch_rain] {
    @has_had_rain == old @has_had_rain and @water <= old @water
  }
  claim every method except [dissolve] { @wash == old @wash and @lifted == old @lifted }

// Where no rain has landed, no chalk has dissolved and no pigment has run in. A type's own claim
// can't be proved through a shader that has floats, so every method keeps this instead, and a
// function that returns a Cell has to claim it.
spec fn Cell.is_clean_if_dry(self) -> Bool {
  @has_had_rain or (@water == 0 and @lifted == 0 and @wash == Wash {})
}

pub fn Cell.dry() -> Cell {
  claim result.is_clean_if_dry() and not result.has_had_rain

  Cell {}
}

pub fn Cell.catch_rain(edit self, water: Amount) {
  claim @has_had_rain == (old @has_had_rain or water > 0)

  if water == 0 { return }
  @has_had_rain = true
  @water = min(@water + water, most)
}

pub fn Cell.evaporate(edit self, water: Amount) { @water -= min(water, @water) }

// Lifts up to `wanted` more of the chalk, all of which would make the pigment in `chalk`.
pub fn Cell.dissolve(edit self, chalk: Wash, wanted: Lifted) {
  claim if old @water > 0 { @lifted == min(old @lifted + wanted, fully_lifted) }

  if @water == 0 { return }
  part = min(wanted, fully_lifted - @lifted)
  @lifted += part
  @wash.red = min(@wash.red + chalk.red * part / fully_lifted, most)
  @wash.green = min(@wash.green + chalk.green * part / fully_lifted, most)
  @wash.blue = min(@wash.blue + chalk.blue * part / fully_lifted, most)
}

pub fn Cell.offer(edit self, shares: Shares) { @shares = shares }

// What this cell becomes once it has traded shares with its neighbours.
pub fn Cell.run(self, west: Cell, east: Cell, north: Cell, south: Cell) -> Cell {
  claim if @is_clean_if_dry() { result.is_clean_if_dry() }
  claim result == Cell { ..self, wash: result.wash }

  // What one cell loses its neighbour gains, so no pigment is made, and none is lost below `most`.
  spec are_clean = [self, west, east, north, south].all(cell => cell.is_clean_if_dry())
  claim not are_clean or every light: Light {
    result.held(light) == min(
      @held(light)
        + gain(self, @shares.west, west, west.shares.east, light)
        + gain(self, @shares.north, north, north.shares.south, light)
        - gain(east, east.shares.west, self, @shares.east, light)
        - gain(south, south.shares.north, self, @shares.south, light),
      most,
    )
  }

  // A lone drop keeps all that it has.
  claim if [west, east, north, south].all(
    cell => cell.is_clean_if_dry() and not cell.has_had_rain
  ) {
    result.wash == @wash
  }

  if not @has_had_rain { return self }
  around = Neighbours { west, east, north, south }
  wash = Wash {
    red: @traded(around, held => held.red),
    green: @traded(around, held => held.green),
    blue: @traded(around, held => held.blue),
  }

  Cell { ..self, wash }
}

type Light = red | green | blue

spec fn Cell.held(self, light: Light) -> Int {
  match light {
    :red => @wash.red
    :green => @wash.green
    :blue => @wash.blue
  }
}

// How much pigment crosses the edge between two cells, on balance, toward the first.
spec fn gain(cell: Cell, gives: Share, neighbour: Cell, gets: Share, light: Light) -> Int {
  if not (cell.has_had_rain and neighbour.has_had_rain) { return 0 }
  neighbour.held(light) * gets / 1024 - cell.held(light) * gives / 1024
}

data Neighbours { west: Cell, east: Cell, north: Cell, south: Cell }

inline fn Cell.traded(self, around: Neighbours, of: pure fn(Wash) -> Amount) -> Amount {
  Neighbours { west, east, north, south } = around
  own = of(@wash)
  given = west.accepted(own, @shares.west)
    + east.accepted(own, @shares.east)
    + north.accepted(own, @shares.north)
    + south.accepted(own, @shares.south)
  received = @accepted(of(west.wash), west.shares.east)
    + @accepted(of(east.wash), east.shares.west)
    + @accepted(of(north.wash), north.shares.south)
    + @accepted(of(south.wash), south.shares.north)
  min(own - given + received, most)
}

fn Cell.accepted(self, amount: Amount, share: Share) -> u32 {
  if @has_had_rain { amount * share / 1024 } else { 0 }
}
