// The printing of one poster. It feeds the line with the picture's tiles, and pastes each one that
// leaves the press onto the sheet. A smeared one can be pulled off again, and is then reprinted.
import ../art/artwork { Artwork }
import ../art/plumage { Species }
import ../art/separation
import ../rules/line {
  Line, clock_ran_out, has_become, has_kept_to_rack, has_only_more_tiles, last_release,
  prints_in_time, reopens_in_time,
}
import ../rules/pieces { Ink, Piece, Wetness, soaked }
import ../rules/press { RackSize }
import ../rules/sheet { Mark, Sheet, blank, has_lost_only_smears, has_smear, mark_for }
import ../rules/trip { Conveyor, Trip, longest_trip, ticks_per_second }
import ./ledger { Ledger, is_own_or_spoiled }
import ./smear_timer { SmearTimer }
import ./tiling { Cell }

// The gate lets out a row of up to `lanes` tiles at a time.
pub const lanes = 6
const ticks_between_rows = 3

// How long a printed tile takes to get from its bay, through the press, to the sheet.
pub const flight_ticks = 140

// No tile takes longer than this from the gate to the sheet.
const longest_way = longest_trip + flight_ticks

pub data Flight { tile: Int, left_at: Int }

// `flights` has the tiles that are between the press and the sheet. One tile at a time is
// `followed`, from the gate to the sheet, for the viewer to watch.
pub type Job {
  pub readonly edition: Size,
  pub readonly artwork: Artwork,
  pub readonly ledger: Ledger,
  pub readonly line: Line,
  pub readonly flights: Deque<Flight> = Deque(),
  pub readonly sheet: Sheet,
  pub readonly followed: Int = 0,
  smear_timer: SmearTimer = SmearTimer(),
}
  // The ledger's tiles are the line's, and its cells are the sheet's.
  claim @line.released() == @ledger.cells.size and @sheet.marks.size == tiling.cell_count
  claim @line.tile_count == tiling.cell_count + @ledger.bin.size

  // A cell is blank until its own tile has been printed and has landed. Then it has that tile's
  // mark.
  claim shows_own_tiles(@sheet, @ledger, @line, @flights.items())

  // Only a tile that has landed with a smear is ever in the bin.
  claim are_spoiled(@ledger.bin, @line, @flights.items())

  // Only printed tiles fly, each once, and they land in the order in which they left.
  claim are_in_order(@flights.items())
  claim every flight in @flights {
    left_in_time(@line, flight) and @line.now - flight.left_at < flight_ticks
  }

  // The gate is asked for more at every third tick, so it's never left idle. The longest wait is
  // for the last tile to land, if that's then pulled.
  claim last_row_before(@line.now) - last_release(@line.released_at) <= longest_way

  // No tile passes the gate while as many are on their way as the rack's size, or more.
  claim every method { has_kept_to_rack(old @line, @line) }

  // The picture stays the same, a tile keeps its cell, and none leaves the bin.
  claim every method {
    @edition == old @edition
      and identical(@artwork, old @artwork)
      and (old @ledger.cells).is_prefix_of(@ledger.cells)
      and (old @ledger.bin).is_prefix_of(@ledger.bin)
  }

  // A crisp tile stays on the sheet, and so does a smeared one until it's pulled.
  claim every method { has_lost_only_smears(old @sheet.marks, @sheet.marks) }
  claim every method except [pull, pull_tile] {
    @ledger.bin == old @ledger.bin
      and every cell, mark in old @sheet.marks { mark == blank or @sheet.marks[cell] == mark }
  }

spec fn last_row_before(now: Int) -> Int { now - 1 - (now - 1).floor_mod(ticks_between_rows) }

spec fn shows_own_tiles(sheet: Sheet, ledger: Ledger, line: Line, flights: [Flight]) -> Bool {
  every cell: Cell {
    sheet.marks[cell]
      == if ledger.tiles[cell] is some(tile) { mark_due(line, flights, tile) } else { blank }
  }
}

spec fn are_spoiled(tiles: [Int], line: Line, flights: [Flight]) -> Bool {
  every tile in tiles { has_smear(mark_due(line, flights, tile)) }
}

spec fn mark_due(line: Line, flights: [Flight], tile: Int) -> Mark {
  if line.press.tiles.get(tile) is some(:printed(_, used)) and not is_flying(flights, tile) {
    mark_for(used)
  } else {
    blank
  }
}

spec fn is_flying(flights: [Flight], tile: Int) -> Bool {
  any flight in flights { flight.tile == tile }
}

// The tile has left the press, and no later than the slowest piece could have come.
spec fn left_in_time(line: Line, flight: Flight) -> Bool {
  line.press.is_printed(flight.tile)
    and flight.left_at <= line.now
    and flight.left_at - line.released_at[flight.tile] <= longest_trip + 1
}

spec fn are_in_order(flights: [Flight]) -> Bool {
  every later in 0..flights.size {
    every earlier in 0..later {
      flights[earlier].tile != flights[later].tile
        and flights[earlier].left_at <= flights[later].left_at
    }
  }
}

pub fn Job.new(edition: Size, rack_size: RackSize) -> Job {
  claim result.edition == edition and result.line.press.size == rack_size
  claim result.line.released_at.is_empty() and result.sheet.pasted == 0

  Job {
    edition,
    artwork: Artwork(plumage.of_edition(edition)),
    ledger: Ledger(tiling.order(tiling.pattern_of(edition))),
    line: Line(tiling.cell_count, rack_size),
    sheet: Sheet(tiling.cell_count),
  }
}

pub fn Job.species(self) -> Species { plumage.of_edition(@edition) }

pub fn Job.seconds(self) -> Int { @line.now / ticks_per_second }

pub fn Job.is_done(self) -> Bool {
  claim result == every mark in @sheet.marks { mark != blank }

  @sheet.is_full()
}

// How many tiles have landed on the sheet, including those that have since been pulled.
pub fn Job.landed(self) -> Int { @sheet.pasted + @ledger.bin.size }

// The cells of the tiles in the bin, from this place in it on.
pub spec fn Job.spoiled_cells(self, from: Int) -> [Cell] {
  @ledger.bin[from..].map(tile => @ledger.cells[tile])
}

// Pulls the smeared tiles that are in these cells, and queues a reprint for each.
pub fn Job.pull(edit self, cells: [Cell]) {
  spec spoiled = old @ledger.bin.size

  claim every cell, mark in old @sheet.marks {
    @sheet.marks[cell] == if cells.has(cell) and has_smear(mark) { blank } else { mark }
  }

  // Each is counted in the bin, and no longer as printed or smeared.
  claim @sheet.pasted + @ledger.bin.size == old @sheet.pasted + spoiled
  claim @sheet.smeared + @ledger.bin.size == old @sheet.smeared + spoiled

  claim @ledger.bin.size <= spoiled + cells.size
  claim every cell: Cell {
    @spoiled_cells(spoiled).has(cell) == (cells.has(cell) and has_smear((old @sheet.marks)[cell]))
  }

  // The reprints go behind any others, in the order in which their spoiled tiles passed the gate.
  claim every k in spoiled + 1..@ledger.bin.size { @ledger.bin[k - 1] < @ledger.bin[k] }
  claim @ledger.reprints.items() == (old @ledger.reprints).items() + @spoiled_cells(spoiled)

  // Nothing that hasn't landed is touched.
  claim has_only_more_tiles(old @line, @line) and identical(@flights, old @flights)
  claim @ledger.first_prints_sent == old @ledger.first_prints_sent

  tiles = @smeared_tiles(cells)
  for at, tile in tiles {
    invariant @ledger.bin == old @ledger.bin + tiles[..at]
    invariant every cell: Cell {
      if (old @ledger.tiles)[cell] is some(own) and tiles[..at].has(own) {
        @sheet.marks[cell] == blank
      } else {
        @sheet.marks[cell] == (old @sheet.marks)[cell]
          and @ledger.tiles[cell] == (old @ledger.tiles)[cell]
      }
    }

    invariant @ledger.reprints.items()
      == (old @ledger.reprints).items() + tiles[..at].map(pulled => (old @ledger.cells)[pulled])

    @pull_tile(tile)
  }
}

// The smeared tiles that are in these cells, in the order in which they passed the gate.
fn Job.smeared_tiles(self, cells: [Cell]) -> List<Int> {
  claim result.size <= cells.size
  claim every later in 0..result.size {
    every earlier in 0..later { result[earlier] < result[later] }
  }

  claim every tile in result {
    0 <= tile < @ledger.cells.size and @ledger.tiles[@ledger.cells[tile]] == tile
  }

  claim every cell: Cell {
    (@ledger.tiles[cell] is some(tile) and result.has(tile))
      == (cells.has(cell) and has_smear(@sheet.marks[cell]))
  }

  var tiles = Set<Int>()
  for at, cell in cells {
    invariant every tile: Int {
      tiles.has(tile)
        == (0 <= tile < @ledger.cells.size
          and @ledger.tiles[@ledger.cells[tile]] == tile
          and cells[..at].has(@ledger.cells[tile])
          and has_smear(@sheet.marks[@ledger.cells[tile]]))
    }

    if has_smear(@sheet.marks[cell]) and @ledger.tiles[cell] is some(tile) { _ = tiles.add(tile) }
  }

  tiles.keys().sorted()
}

fn Job.pull_tile(edit self, tile: Int) {
  proved require 0 <= tile < @line.released() and @ledger.tiles[@ledger.cells[tile]] == tile
  proved require has_smear(@sheet.marks[@ledger.cells[tile]])

  @sheet.pull(@ledger.cells[tile])
  @ledger.spoil(tile)
  @line.add_tile()
}

pub fn Job.resize_rack(edit self, size: RackSize) {
  claim @line.press.size == size and identical(self, Job { ..old self, line: @line })

  @line.resize_rack(size)
}

// Returns the cells in which a tile has landed with a smear. The clock stands still while the
// poster is done.
pub fn Job.tick(edit self, conveyors: [Conveyor; 4]) -> List<Cell> {
  proved require not @is_done()
  claim terminates
  claim never panics except [clock_ran_out]
  claim @line.now == old @line.now + 1 and @line.press.size == old @line.press.size

  // At every third tick, an open gate lets out more tiles.
  claim if old @line.now % 3 == 0 and old @line.is_gate_open() {
    @line.released() > old @line.released()
  }

  // They're taken from the head of the queue, in its order.
  claim old @ledger.queue() == @ledger.cells[old @line.released()..] + @ledger.queue()

  // Each piece moves by its own ink's conveyor, and starts as wet as that ink is in its own cell.
  claim every piece, trip in old @line.riding {
    has_become(@line, piece, trip.advanced(conveyors[Int(piece.ink)]))
  }

  claim every tile in old @line.released()..@line.released() {
    every ink: Ink {
      @line.riding.get(Piece { tile, ink })?.wetness
        == fresh_wetness(@artwork, @ledger.cells[tile])[Int(ink)]
    }
  }

  claim every cell: Cell {
    result.has(cell) == ((old @sheet.marks)[cell] == blank and has_smear(@sheet.marks[cell]))
  }

  proof is_not_idle(self)
  if @line.now % ticks_between_rows == 0 { @release_row() }
  spec loaded = @line
  proof is_not_overdue(loaded)
  printed = @line.tick(conveyors)

  // The new pieces are still in the chute, where nothing dries.
  prove every tile in old @line.released()..@line.released() {
    every ink: Ink {
      @line.riding.get(Piece { tile, ink })?.wetness
        == loaded.riding.get(Piece { tile, ink })?.wetness
    }
  }

  take_off(edit @flights, printed, @line.now)
  prove every tile in 0..@line.released() {
    mark_due(@line, @flights.items(), tile) == mark_due(loaded, (old @flights).items(), tile)
  }

  var smears = List<Cell>()
  while @flights.first() is some(flight) and @line.now - flight.left_at >= flight_ticks {
    invariant @sheet.marks.size == tiling.cell_count and are_in_order(@flights.items())
    invariant shows_own_tiles(@sheet, @ledger, @line, @flights.items())
    invariant are_spoiled(@ledger.bin, @line, @flights.items())
    invariant every other in @flights {
      left_in_time(@line, other) and @line.now - other.left_at <= flight_ticks
    }

    tile = flight.tile
    :printed(_, used) = @line.press.tiles[tile] else panic("only a printed tile leaves the press")
    mark = mark_for(used)

    // A tile in the bin has landed before, so this one is still its cell's own.
    prove mark_due(@line, @flights.items(), tile) == blank
    prove not @ledger.bin.has(tile)
    proof is_own_or_spoiled(@ledger, tile)
    spec flying = @flights.items()
    @sheet.paste(@ledger.cells[tile], mark)
    @flights.pop_front()
    prove every other: Int {
      is_flying(@flights.items(), other) == (other != tile and is_flying(flying, other))
    }

    if has_smear(mark) { smears.push(@ledger.cells[tile]) }
    @smear_timer.note(mark, @line.now)
    if tile == @followed { @followed = @line.released() }
  }

  smears
}

proof fn is_not_overdue(line: Line) {
  claim every tile in 0..line.released() {
    line.press.is_printed(tile) or line.now - line.released_at[tile] <= longest_trip
  } by {
    prints_in_time(line, tile)
  }
}

fn take_off(edit flights: Deque<Flight>, tiles: [Int], now: Int) {
  claim flights.items() == (old flights).items() + tiles.map(tile => Flight { tile, left_at: now })

  for tile in tiles { flights.push_back(Flight { tile, left_at: now }) }
}

fn Job.release_row(edit self) {
  spec first = old @line.released()

  // A row is cut short only by the gate.
  claim @line.released() == first + lanes
    or (@line.released() < first + lanes and not @line.is_gate_open())
  claim identical(self, Job { ..old self, line: @line, ledger: @ledger })
  claim old @ledger.queue() == @ledger.cells[first..] + @ledger.queue()
  claim if old @line.is_gate_open() {
    @line.released() > first and last_release(@line.released_at) == @line.now
  }

  claim @line.now == old @line.now and @line.press.size == old @line.press.size
  claim every piece, trip in old @line.riding { @line.riding.get(piece) == trip }
  claim every tile in first..@line.released() {
    every ink: Ink {
      @line.riding.get(Piece { tile, ink })
        == Trip(fresh_wetness(@artwork, @ledger.cells[tile])[Int(ink)])
    }
  }

  for _ in 0..lanes {
    invariant @line.press.on_their_way()
      == old @line.press.on_their_way() + @line.released() - first

    if not @line.is_gate_open() { return }
    cell = @ledger.send()
    _ = @line.release(fresh_wetness(@artwork, cell))
  }
}

// The more ink a piece carries, the wetter it starts.
fn fresh_wetness(artwork: Artwork, cell: Cell) -> [Wetness; 4] {
  inks = separation.separate(artwork.color_at(tiling.center_of(cell)))
  [wetness(inks.x), wetness(inks.y), wetness(inks.z), wetness(inks.w)]
}

fn wetness(amount: F32) -> Wetness { (amount * F32(soaked)).to_int_clamped(0, soaked) }

pub fn Job.stop_smearing(edit self) { @smear_timer = SmearTimer() }

pub fn Job.is_smearing(self, ink: Ink) -> Bool { @smear_timer.is_running(ink, @line.now) }

// Each cell has exactly one tile that's still to pass the gate, on its way or on the sheet. Every
// other tile that has passed the gate is in the bin, once.
pub proof fn has_one_tile(job: Job, cell: Cell) {
  spec ledger = job.ledger
  spec queued = ledger.queue().count(other => other == cell)

  claim queued + Int(ledger.tiles[cell] is not none) == 1
  claim if queued == 1 { job.sheet.marks[cell] == blank }

  // The cell is blank just while that tile is on its way, from the gate to the sheet.
  claim if ledger.tiles[cell] is some(tile) {
    ledger.cells[tile] == cell
      and not ledger.bin.has(tile)
      and (job.sheet.marks[cell] == blank)
        == (job.line.press.bay_of(tile) is not none or is_flying(job.flights.items(), tile))
  }

  claim every tile, its_cell in ledger.cells {
    if its_cell == cell and ledger.tiles[cell] != tile {
      ledger.bin.count(other => other == tile) == 1
        and job.line.press.is_printed(tile)
        and not is_flying(job.flights.items(), tile)
    }
  }

  claim job.line.released() + ledger.queue().size == 24_300 + ledger.bin.size
}

// A poster is done just when every tile has been through the gate and the press, and has landed.
pub proof fn is_done_when_all_have_landed(job: Job) {
  claim job.is_done()
    == (job.flights.is_empty()
      and every tile in 0..job.line.tile_count { job.line.press.is_printed(tile) })
  claim if job.is_done() {
    job.sheet.pasted == 24_300
      and job.line.released() == 24_300 + job.ledger.bin.size
      and job.line.riding.is_empty()
  }

  // A tile that's queued, flying or unprinted has a blank cell, and each blank cell has such a
  // tile.
  if job.ledger.queue().first() is some(cell) { prove job.sheet.marks[cell] == blank }
  if job.flights.first() is some(flight) {
    prove job.sheet.marks[job.ledger.cells[flight.tile]] == blank
  }

  prove every tile in 0..job.line.released() {
    job.line.press.is_printed(tile) or job.sheet.marks[job.ledger.cells[tile]] == blank
  }

  if job.sheet.marks.find(blank) is some(cell) {
    if job.ledger.tiles[cell] is some(tile) {
      prove not job.flights.is_empty() or not job.line.press.is_printed(tile)
    } else {
      prove not job.line.press.is_printed(job.line.released())
    }
  }
}

// A tile is on the sheet within 67 seconds of passing the gate, unless it has since been pulled.
pub proof fn lands_in_time(job: Job, tile: Int) {
  require 0 <= tile < job.line.released()
  claim job.ledger.bin.has(tile)
    or (job.ledger.tiles[job.ledger.cells[tile]] == tile
      and job.sheet.marks[job.ledger.cells[tile]] != blank)
    or job.line.now - job.line.released_at[tile] <= longest_way < 67 * ticks_per_second

  prints_in_time(job.line, tile)
}

// Every poster gets finished, since only a pull adds to its tiles. Until it is, another of them
// passes the gate every 67 seconds.
pub proof fn gets_finished(job: Job) {
  claim job.line.now - last_release(job.line.released_at) <= 67 * ticks_per_second
}

proof fn is_not_idle(job: Job) {
  require not job.is_done()
  claim job.line.is_gate_open() or job.line.now - last_release(job.line.released_at) <= longest_way

  reopens_in_time(job.line)
  if job.sheet.marks.find(blank) is some(cell) {
    if job.ledger.tiles[cell] is some(tile) { lands_in_time(job, tile) }
  }
}
