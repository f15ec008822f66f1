// The printing of one poster. It feeds the line with the picture's tiles, and pastes each one that
// leaves the press onto the sheet. A smeared one can be pulled off again, and is then reprinted.
import ../art/artwork { Artwork }
import ../art/plumage { Species }
import ../art/separation
import ../rules/line {
  Line, clock_ran_out, has_become, has_kept_to_rack, has_only_more_tiles, last_release,
  prints_in_time, reopens_in_time,
}
import ../rules/pieces { Ink, Piece, Wetness, soaked }
import ../rules/press { RackSize }
import ../rules/sheet { Mark, Sheet, blank, has_lost_only_smears, has_smear, mark_for }
import ../rules/trip { Conveyor, Trip, longest_trip, ticks_per_second }
import ./ledger { Ledger, is_own_or_spoiled }
import ./smear_timer { SmearTimer }
import ./tiling { Cell }

part job/gate, job/flights, job/pulling, job/proofs

// `flights` has the tiles that are between the press and the sheet. One tile at a time is
// `followed`, from the gate to the sheet, for the viewer to watch.
pub type Job {
  pub readonly edition: Size,
  pub readonly artwork: Artwork,
  pub readonly ledger: Ledger,
  pub readonly line: Line,
  pub readonly flights: Deque<Flight> = Deque(),
  pub readonly sheet: Sheet,
  pub readonly followed: Size = 0,
  smear_timer: SmearTimer = SmearTimer(),
}
  // The ledger's tiles are the line's, and its cells are the sheet's.
  claim @line.released() == @ledger.cells.size and @sheet.marks.size == tiling.cell_count
  claim @line.tile_count == tiling.cell_count + @ledger.bin.size

  // A cell is blank until its own tile has been printed and has landed. Then it has that tile's
  // mark.
  claim shows_own_tiles(@sheet, @ledger, @line, @flights.items())

  // Only a tile that has landed with a smear is ever in the bin.
  claim are_spoiled(@ledger.bin, @line, @flights.items())

  // Only printed tiles fly, each once, and they land in the order in which they left.
  claim are_in_order(@flights.items())
  claim every flight in @flights {
    left_in_time(@line, flight) and @line.now - flight.left_at < flight_ticks
  }

  // The gate is asked for more at every third tick, so it's never left idle. The longest wait is
  // for the last tile to land, if that's then pulled.
  claim last_row_before(@line.now) - last_release(@line.released_at) <= longest_way

  // No tile passes the gate while as many are on their way as the rack's size, or more.
  claim every method { has_kept_to_rack(old @line, @line) }

  // The picture stays the same, a tile keeps its cell, and none leaves the bin.
  claim every method {
    @edition == old @edition
      and identical(@artwork, old @artwork)
      and (old @ledger.cells).is_prefix_of(@ledger.cells)
      and (old @ledger.bin).is_prefix_of(@ledger.bin)
  }

  // A crisp tile stays on the sheet, and so does a smeared one until it's pulled.
  claim every method { has_lost_only_smears(old @sheet.marks, @sheet.marks) }
  claim every method except [pull, pull_tile] {
    @ledger.bin == old @ledger.bin
      and every cell, mark in old @sheet.marks { mark == blank or @sheet.marks[cell] == mark }
  }

pub fn Job.new(edition: Size, rack_size: RackSize) -> Job {
  claim result.edition == edition and result.line.press.size == rack_size
  claim result.line.released_at.is_empty() and result.sheet.pasted == 0

  Job {
    edition,
    artwork: Artwork(plumage.of_edition(edition)),
    ledger: Ledger(tiling.order(tiling.pattern_of(edition))),
    line: Line(tiling.cell_count, rack_size),
    sheet: Sheet(tiling.cell_count),
  }
}

pub fn Job.species(self) -> Species { plumage.of_edition(@edition) }

pub fn Job.seconds(self) -> Int { @line.now / ticks_per_second }

pub fn Job.is_done(self) -> Bool {
  claim result == every mark in @sheet.marks { mark != blank }

  @sheet.is_full()
}

// How many tiles have landed on the sheet, including those that have since been pulled.
pub fn Job.landed(self) -> Int { @sheet.pasted + @ledger.bin.size }

pub fn Job.resize_rack(edit self, size: RackSize) {
  claim @line.press.size == size and identical(self, Job { ..old self, line: @line })

  @line.resize_rack(size)
}

// Returns the cells in which a tile has landed with a smear. The clock stands still while the
// poster is done.
pub fn Job.tick(edit self, conveyors: [Conveyor; 4]) -> List<Cell> {
  proved require not @is_done()
  claim terminates
  claim never panics except [clock_ran_out]
  claim @line.now == old @line.now + 1 and @line.press.size == old @line.press.size

  // At every third tick, an open gate lets out more tiles.
  claim if old @line.now % 3 == 0 and old @line.is_gate_open() {
    @line.released() > old @line.released()
  }

  // They're taken from the head of the queue, in its order.
  claim old @ledger.queue() == @ledger.cells[old @line.released()..] + @ledger.queue()

  // Each piece moves by its own ink's conveyor, and starts as wet as that ink is in its own cell.
  claim every piece, trip in old @line.riding {
    has_become(@line, piece, trip.advanced(conveyors[Int(piece.ink)]))
  }

  claim every tile in old @line.released()..@line.released() {
    every ink: Ink {
      @line.riding.get(Piece { tile, ink })?.wetness
        == fresh_wetness(@artwork, @ledger.cells[tile])[Int(ink)]
    }
  }

  claim every cell: Cell {
    result.has(cell) == ((old @sheet.marks)[cell] == blank and has_smear(@sheet.marks[cell]))
  }

  proof is_not_idle(self)
  if @line.now % ticks_between_rows == 0 { @release_row() }
  move_pieces(edit @line, edit @flights, conveyors)
  smears = land_tiles(edit @flights, edit @sheet, @ledger, @line)
  for cell in smears { @smear_timer.note(@sheet.marks[cell], @line.now) }
  if @has_followed_landed() { @followed = @line.released() }
  smears
}

fn Job.has_followed_landed(self) -> Bool {
  @ledger.cells.get(@followed) is some(cell) and @sheet.marks[cell] != blank
}

pub fn Job.stop_smearing(edit self) { @smear_timer = SmearTimer() }

pub fn Job.is_smearing(self, ink: Ink) -> Bool { @smear_timer.is_running(ink, @line.now) }
