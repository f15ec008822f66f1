// The gate, which lets the queued tiles out a row at a time, each with its fresh ink.
part of job

// The gate lets out a row of up to `lanes` tiles at a time.
pub const lanes = 6
const ticks_between_rows = 3

fn Job.release_row(edit self) {
  spec first = old @line.released()

  // A row is cut short only by the gate.
  claim @line.released() == first + lanes
    or (@line.released() < first + lanes and not @line.is_gate_open())
  claim identical(self, Job { ..old self, line: @line, ledger: @ledger })
  claim old @ledger.queue() == @ledger.cells[first..] + @ledger.queue()
  claim if old @line.is_gate_open() {
    @line.released() > first and last_release(@line.released_at) == @line.now
  }

  claim @line.now == old @line.now and @line.press.size == old @line.press.size
  claim every piece, trip in old @line.riding { @line.riding.get(piece) == trip }
  claim every tile in first..@line.released() {
    every ink: Ink {
      @line.riding.get(Piece { tile, ink })
        == Trip(fresh_wetness(@artwork, @ledger.cells[tile])[Int(ink)])
    }
  }

  for _ in 0..lanes {
    invariant @line.press.on_their_way()
      == old @line.press.on_their_way() + @line.released() - first

    if not @line.is_gate_open() { return }
    cell = @ledger.send()
    _ = @line.release(fresh_wetness(@artwork, cell))
  }
}

// The more ink a piece carries, the wetter it starts.
fn fresh_wetness(artwork: Artwork, cell: Cell) -> [Wetness; 4] {
  inks = separation.separate(artwork.color_at(tiling.center_of(cell)))
  [wetness(inks.x), wetness(inks.y), wetness(inks.z), wetness(inks.w)]
}

fn wetness(amount: F32) -> Wetness { (amount * F32(soaked)).to_int_clamped(0, soaked) }

spec fn last_row_before(now: Int) -> Int { now - 1 - (now - 1).floor_mod(ticks_between_rows) }
