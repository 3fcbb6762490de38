data Spot { rain: u8, red: u16, green: u16 = 0, blue: u16 = 0, shares: Shares }

fn cell_of(spot: Spot) -> Cell {
  var cell = Cell.dry()
  cell.catch_rain(spot.rain)
  cell.dissolve(Wash { red: spot.red, green: spot.green, blue: spot.blue }, fully_lifted)
  cell.offer(spot.shares)
  cell
}

fn totals(cells: [Cell]) -> (Int, Int, Int) {
  (
    cells.sum(cell => Int(cell.wash.green)),
    cells.sum(cell => Int(cell.wash.red)),
    cells.sum(cell => Int(cell.wash.blue)),
  )
}

test "running makes and loses nothing, on three rows of three that wrap around" (spots: [Spot; 9]) {
  cells = spots.map(spot => cell_of(spot))
  after = List.filled_by(9, k => {
    row = k / 3 * 3
    cells[k].run(
      cells[row + (k + 2) % 3],
      cells[row + (k + 1) % 3],
      cells[(k + 6) % 9],
      cells[(k + 3) % 9],
    )
  })

  expect totals(after) == totals(cells)
}

test "pigment runs into a wet neighbour, and not into a dry one" {
  inky = cell_of(Spot { rain: 9, red: 1000, shares: Shares { east: 128 } })
  clear = cell_of(Spot { rain: 9, red: 0, shares: Shares {} })
  dry = cell_of(Spot { rain: 0, red: 500, shares: Shares {} })
  expect clear.run(inky, dry, dry, dry).wash.red == 125
  expect inky.run(dry, clear, dry, dry).wash.red == 875
  expect dry.run(inky, dry, dry, dry).wash.red == 0
}
