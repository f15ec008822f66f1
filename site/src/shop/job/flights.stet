// The flight of a printed tile, from the press to its cell on the sheet.
part of job

// How long a printed tile takes to get from its bay, through the press, to the sheet.
pub const flight_ticks = 140

// No tile takes longer than this from the gate to the sheet.
const longest_way = longest_trip + flight_ticks

pub data Flight { tile: Int, left_at: Int }

// Runs the belts for a tick, and has each tile that's printed in it take off. The job's claims
// don't hold again until `land_tiles` has run, so these two take its fields and not the job.
fn move_pieces(edit line: Line, edit flights: Deque<Flight>, conveyors: [Conveyor; 4]) {
  proved require are_in_order(flights.items())
  proved require every flight in flights { left_in_time(line, flight) }
  claim are_in_order(flights.items()) and every flight in flights { left_in_time(line, flight) }

  // A piece that has just passed the gate is still in the chute, where nothing dries.
  claim every piece, trip in old line.riding {
    if trip == Trip(trip.wetness) { line.riding.get(piece)?.wetness == trip.wetness }
  }

  proof is_not_overdue(line)
  printed = line.tick(conveyors)
  take_off(edit flights, printed, line.now)

  // No tile is due on the sheet just for having taken off.
  prove every tile in 0..line.released() {
    mark_due(line, flights.items(), tile) == mark_due(old line, (old flights).items(), tile)
  }
}

// Pastes each tile whose flight is over, and returns the cells of those that have a smear.
fn land_tiles(
  edit flights: Deque<Flight>,
  edit sheet: Sheet,
  ledger: Ledger,
  line: Line,
) -> List<Cell> {
  proved require books_agree(flights.items(), sheet, ledger, line)
  claim terminates
  claim never panics
  claim books_agree(flights.items(), sheet, ledger, line)
  claim every flight in flights { line.now - flight.left_at < flight_ticks }
  claim every cell, mark in old sheet.marks { mark == blank or sheet.marks[cell] == mark }
  claim every cell: Cell {
    result.has(cell) == ((old sheet.marks)[cell] == blank and has_smear(sheet.marks[cell]))
  }

  var smears = List<Cell>()
  while flights.first() is some(flight) and line.now - flight.left_at >= flight_ticks {
    cell = ledger.cells[flight.tile]
    land_first(edit flights, edit sheet, ledger, line)
    if has_smear(sheet.marks[cell]) { smears.push(cell) }
  }

  smears
}

fn land_first(edit flights: Deque<Flight>, edit sheet: Sheet, ledger: Ledger, line: Line) {
  proved require books_agree(flights.items(), sheet, ledger, line) and not flights.is_empty()
  spec flying = old flights.items()
  spec cell = ledger.cells[flying[0].tile]

  claim never panics
  claim books_agree(flights.items(), sheet, ledger, line) and flights.items() == flying[1..]
  claim (old sheet.marks)[cell] == blank
  claim sheet.marks == (old sheet.marks).with_item_at(cell, sheet.marks[cell])

  tile = flights[0].tile
  :printed(_, used) = line.press.tiles[tile] else panic("only a printed tile leaves the press")

  // A tile in the bin has landed before, so this one is still its cell's own.
  prove mark_due(line, flying, tile) == blank
  proof is_own_or_spoiled(ledger, tile)
  sheet.paste(ledger.cells[tile], mark_for(used))
  flights.pop_front()
  prove every other: Int {
    is_flying(flights.items(), other) == (other != tile and is_flying(flying, other))
  }
}

// The job's claims on its flights, sheet and ledger, as they stand in the middle of a tick, when
// some flights may be due to land.
spec fn books_agree(flights: [Flight], sheet: Sheet, ledger: Ledger, line: Line) -> Bool {
  sheet.marks.size == tiling.cell_count
    and line.released() == ledger.cells.size
    and are_in_order(flights)
    and shows_own_tiles(sheet, ledger, line, flights)
    and are_spoiled(ledger.bin, line, flights)
    and every flight in flights {
      left_in_time(line, flight) and line.now - flight.left_at <= flight_ticks
    }
}

fn take_off(edit flights: Deque<Flight>, tiles: [Int], now: Int) {
  claim flights.items() == (old flights).items() + tiles.map(tile => Flight { tile, left_at: now })

  for tile in tiles { flights.push_back(Flight { tile, left_at: now }) }
}

spec fn shows_own_tiles(sheet: Sheet, ledger: Ledger, line: Line, flights: [Flight]) -> Bool {
  every cell: Cell {
    sheet.marks[cell]
      == if ledger.tiles[cell] is some(tile) { mark_due(line, flights, tile) } else { blank }
  }
}

spec fn are_spoiled(tiles: [Int], line: Line, flights: [Flight]) -> Bool {
  every tile in tiles { has_smear(mark_due(line, flights, tile)) }
}

spec fn mark_due(line: Line, flights: [Flight], tile: Int) -> Mark {
  if line.press.tiles.get(tile) is some(:printed(_, used)) and not is_flying(flights, tile) {
    mark_for(used)
  } else {
    blank
  }
}

spec fn is_flying(flights: [Flight], tile: Int) -> Bool {
  any flight in flights { flight.tile == tile }
}

// The tile has left the press, and no later than the slowest piece could have come.
spec fn left_in_time(line: Line, flight: Flight) -> Bool {
  line.press.is_printed(flight.tile)
    and flight.left_at <= line.now
    and flight.left_at - line.released_at[flight.tile] <= longest_trip + 1
}

spec fn are_in_order(flights: [Flight]) -> Bool {
  every later in 0..flights.size {
    every earlier in 0..later {
      flights[earlier].tile != flights[later].tile
        and flights[earlier].left_at <= flights[later].left_at
    }
  }
}
