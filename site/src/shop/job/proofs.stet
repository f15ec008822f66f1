// What follows from a job's claims: every cell has one tile, and every poster gets finished.
part of job

// Each cell has exactly one tile that's still to pass the gate, on its way or on the sheet. Every
// other tile that has passed the gate is in the bin, once.
pub proof fn has_one_tile(job: Job, cell: Cell) {
  spec ledger = job.ledger
  spec queued = ledger.queue().count(other => other == cell)

  claim queued + Int(ledger.tiles[cell] is not none) == 1
  claim if queued == 1 { job.sheet.marks[cell] == blank }

  // The cell is blank just while that tile is on its way, from the gate to the sheet.
  claim if ledger.tiles[cell] is some(tile) {
    ledger.cells[tile] == cell
      and not ledger.bin.has(tile)
      and (job.sheet.marks[cell] == blank)
        == (job.line.press.bay_of(tile) is not none or is_flying(job.flights.items(), tile))
  }

  claim every tile, its_cell in ledger.cells {
    if its_cell == cell and ledger.tiles[cell] != tile {
      ledger.bin.count(other => other == tile) == 1
        and job.line.press.is_printed(tile)
        and not is_flying(job.flights.items(), tile)
    }
  }

  claim job.line.released() + ledger.queue().size == 24_300 + ledger.bin.size
}

// A poster is done just when every tile has been through the gate and the press, and has landed.
pub proof fn is_done_when_all_have_landed(job: Job) {
  claim job.is_done()
    == (job.flights.is_empty()
      and every tile in 0..job.line.tile_count { job.line.press.is_printed(tile) })
  claim if job.is_done() {
    job.sheet.pasted == 24_300
      and job.line.released() == 24_300 + job.ledger.bin.size
      and job.line.riding.is_empty()
  }

  // A tile that's queued, flying or unprinted has a blank cell, and each blank cell has such a
  // tile.
  if job.ledger.queue().first() is some(cell) { prove job.sheet.marks[cell] == blank }
  if job.flights.first() is some(flight) {
    prove job.sheet.marks[job.ledger.cells[flight.tile]] == blank
  }

  prove every tile in 0..job.line.released() {
    job.line.press.is_printed(tile) or job.sheet.marks[job.ledger.cells[tile]] == blank
  }

  if job.sheet.marks.find(blank) is some(cell) {
    if job.ledger.tiles[cell] is some(tile) {
      prove not job.flights.is_empty() or not job.line.press.is_printed(tile)
    } else {
      prove not job.line.press.is_printed(job.line.released())
    }
  }
}

// A tile is on the sheet within 67 seconds of passing the gate, unless it has since been pulled.
pub proof fn lands_in_time(job: Job, tile: Int) {
  require 0 <= tile < job.line.released()
  claim job.ledger.bin.has(tile)
    or (job.ledger.tiles[job.ledger.cells[tile]] == tile
      and job.sheet.marks[job.ledger.cells[tile]] != blank)
    or job.line.now - job.line.released_at[tile] <= longest_way < 67 * ticks_per_second

  prints_in_time(job.line, tile)
}

// Every poster gets finished, since only a pull adds to its tiles. Until it is, another of them
// passes the gate every 67 seconds.
pub proof fn gets_finished(job: Job) {
  claim job.line.now - last_release(job.line.released_at) <= 67 * ticks_per_second
}

proof fn is_not_idle(job: Job) {
  require not job.is_done()
  claim job.line.is_gate_open() or job.line.now - last_release(job.line.released_at) <= longest_way

  reopens_in_time(job.line)
  if job.sheet.marks.find(blank) is some(cell) {
    if job.ledger.tiles[cell] is some(tile) { lands_in_time(job, tile) }
  }
}

proof fn is_not_overdue(line: Line) {
  claim every tile in 0..line.released() {
    line.press.is_printed(tile) or line.now - line.released_at[tile] <= longest_trip
  } by {
    prints_in_time(line, tile)
  }
}
