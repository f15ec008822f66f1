// The flight of a printed tile, from the press to its cell on the sheet.
part of job

// How long a printed tile takes to get from its bay, through the press, to the sheet.
pub const flight_ticks = 140

// No tile takes longer than this from the gate to the sheet.
const longest_way = longest_trip + flight_ticks

pub data Flight { tile: Int, left_at: Int }

fn take_off(edit flights: Deque<Flight>, tiles: [Int], now: Int) {
  claim flights.items() == (old flights).items() + tiles.map(tile => Flight { tile, left_at: now })

  for tile in tiles { flights.push_back(Flight { tile, left_at: now }) }
}

spec fn shows_own_tiles(sheet: Sheet, ledger: Ledger, line: Line, flights: [Flight]) -> Bool {
  every cell: Cell {
    sheet.marks[cell]
      == if ledger.tiles[cell] is some(tile) { mark_due(line, flights, tile) } else { blank }
  }
}

spec fn are_spoiled(tiles: [Int], line: Line, flights: [Flight]) -> Bool {
  every tile in tiles { has_smear(mark_due(line, flights, tile)) }
}

spec fn mark_due(line: Line, flights: [Flight], tile: Int) -> Mark {
  if line.press.tiles.get(tile) is some(:printed(_, used)) and not is_flying(flights, tile) {
    mark_for(used)
  } else {
    blank
  }
}

spec fn is_flying(flights: [Flight], tile: Int) -> Bool {
  any flight in flights { flight.tile == tile }
}

// The tile has left the press, and no later than the slowest piece could have come.
spec fn left_in_time(line: Line, flight: Flight) -> Bool {
  line.press.is_printed(flight.tile)
    and flight.left_at <= line.now
    and flight.left_at - line.released_at[flight.tile] <= longest_trip + 1
}

spec fn are_in_order(flights: [Flight]) -> Bool {
  every later in 0..flights.size {
    every earlier in 0..later {
      flights[earlier].tile != flights[later].tile
        and flights[earlier].left_at <= flights[later].left_at
    }
  }
}
