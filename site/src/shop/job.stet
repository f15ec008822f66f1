// The printing of one poster. It feeds the line with the picture's tiles, and pastes each one that
// leaves the press onto the sheet.
import shading { Rgba, Vec4, rgba, saturate, vec4 }
import ../art/artwork { Artwork }
import ../art/plumage { Species }
import ../art/separation
import ../rules/line { Line }
import ../rules/pieces { Ink, Wetness, soaked }
import ../rules/press { Arrival, RackSize }
import ../rules/trip { Conveyor, dry_enough, ticks_per_second }
import ./tiling { Cell }

// The gate lets out a row of up to `lanes` tiles at a time.
pub const lanes = 6
const ticks_between_rows = 3

// How long a printed tile takes to get from its bay, through the press, to the sheet.
pub const flight_ticks = 140

pub data Flight { tile: Int, left_at: Int }

// `sheet` has a mark for each cell. `smeared` counts the pasted tiles that had a wet piece.
// One tile at a time is `followed`, from the gate to the sheet, for the viewer to watch.
pub type Job {
  pub readonly edition: Size,
  pub readonly artwork: Artwork,
  pub readonly cells: List<Cell>,
  pub readonly line: Line,
  pub readonly flights: Deque<Flight> = Deque(),
  pub readonly sheet: List<Mark>,
  pub readonly pasted: Int = 0,
  pub readonly smeared: Int = 0,
  pub readonly followed: Int = 0,
  last_smeared_at: [Int?; 4] = [none; 4],
}

// A mark has a byte for each ink, so that a whole sheet is quick to send to the GPU. The byte is 0
// on bare paper, 1 where the ink is crisp, and more where it's smeared.
pub type Mark = u32
pub const blank: Mark = 0

fn mark_for(smear: Vec4) -> Mark {
  bytes = (smear * 254 + 1) / 255
  rgba(bytes.x, bytes.y, bytes.z, bytes.w).to_bytes()
}

// How badly each ink is smeared, from 0 to 1.
pub fn smear_of(mark: Mark) -> Vec4 {
  bytes = Rgba.from_bytes(mark)
  ((vec4(bytes.r, bytes.g, bytes.b, bytes.a) * 255 - 1) / 254).max(Vec4.zero())
}

pub fn Job.new(edition: Size, rack_size: RackSize) -> Job {
  Job {
    edition,
    artwork: Artwork(plumage.of_edition(edition)),
    cells: tiling.order(tiling.pattern_of(edition)),
    line: Line(tiling.cell_count, rack_size),
    sheet: List.filled(tiling.cell_count, blank),
  }
}

pub fn Job.species(self) -> Species { plumage.of_edition(@edition) }

pub fn Job.seconds(self) -> Int { @line.now / ticks_per_second }

pub fn Job.is_done(self) -> Bool { @pasted == tiling.cell_count }

pub fn Job.resize_rack(edit self, size: RackSize) { @line.resize_rack(size) }

pub fn Job.tick(edit self, conveyors: [Conveyor; 4]) {
  if @line.now % ticks_between_rows == 0 { @release_row() }
  for tile in @line.tick(conveyors) { @flights.push_back(Flight { tile, left_at: @line.now }) }

  while @flights.first() is some(flight) and @line.now - flight.left_at >= flight_ticks {
    @paste(flight.tile)
    @flights.pop_front()
  }
}

// The more ink a piece carries, the wetter it starts.
fn Job.release_row(edit self) {
  for _ in 0..lanes {
    if not @line.is_gate_open() { return }
    inks = separation.separate(@artwork.color_at(tiling.center_of(@cells[@line.released()])))
    _ = @line.release([wetness(inks.x), wetness(inks.y), wetness(inks.z), wetness(inks.w)])
  }
}

fn wetness(amount: F32) -> Wetness { (amount * F32(soaked)).to_int_clamped(0, soaked) }

fn Job.paste(edit self, tile: Int) {
  :printed(_, used) = @line.press.tiles[tile] else panic("only a printed tile leaves the press")
  smear = vec4(smear_for(used[0]), smear_for(used[1]), smear_for(used[2]), smear_for(used[3]))
  @sheet[@cells[tile]] = mark_for(smear)
  @pasted += 1
  if tile == @followed { @followed = @line.released() }
  if smear != Vec4.zero() { @smeared += 1 }
  for k in 0..4 {
    if smear.component(k) > 0 { @last_smeared_at[k] = @line.now }
  }
}

// Whether this ink has smeared a tile in the last three seconds.
pub fn Job.is_smearing(self, ink: Ink) -> Bool {
  @last_smeared_at[Int(ink)] is some(tick) and @line.now - tick < 3 * ticks_per_second
}

// Even a piece that's only just too wet leaves a smear that can be seen.
fn smear_for(shelf: Arrival?) -> F32 {
  arrival = shelf else panic("a printed tile has all four pieces")
  if arrival.wetness <= dry_enough { return 0 }
  saturate(0.2 + F32(arrival.wetness - dry_enough) / 450)
}
