// Pulling smeared tiles off the sheet, and queuing their reprints.
part of job

// The cells of the tiles in the bin, from this place in it on.
pub spec fn Job.spoiled_cells(self, from: Int) -> [Cell] {
  @ledger.bin[from..].map(tile => @ledger.cells[tile])
}

// Pulls the smeared tiles that are in these cells, and queues a reprint for each.
pub fn Job.pull(edit self, cells: [Cell]) {
  spec spoiled = old @ledger.bin.size

  claim every cell, mark in old @sheet.marks {
    @sheet.marks[cell] == if cells.has(cell) and has_smear(mark) { blank } else { mark }
  }

  // Each is counted in the bin, and no longer as printed or smeared.
  claim @sheet.pasted + @ledger.bin.size == old @sheet.pasted + spoiled
  claim @sheet.smeared + @ledger.bin.size == old @sheet.smeared + spoiled

  claim @ledger.bin.size <= spoiled + cells.size
  claim every cell: Cell {
    @spoiled_cells(spoiled).has(cell) == (cells.has(cell) and has_smear((old @sheet.marks)[cell]))
  }

  // The reprints go behind any others, in the order in which their spoiled tiles passed the gate.
  claim every k in spoiled + 1..@ledger.bin.size { @ledger.bin[k - 1] < @ledger.bin[k] }
  claim @ledger.reprints.items() == (old @ledger.reprints).items() + @spoiled_cells(spoiled)

  // Nothing that hasn't landed is touched.
  claim has_only_more_tiles(old @line, @line) and identical(@flights, old @flights)
  claim @ledger.first_prints_sent == old @ledger.first_prints_sent

  tiles = @smeared_tiles(cells)
  for at, tile in tiles {
    invariant @ledger.bin == old @ledger.bin + tiles[..at]
    invariant every cell: Cell {
      if (old @ledger.tiles)[cell] is some(own) and tiles[..at].has(own) {
        @sheet.marks[cell] == blank
      } else {
        @sheet.marks[cell] == (old @sheet.marks)[cell]
          and @ledger.tiles[cell] == (old @ledger.tiles)[cell]
      }
    }

    invariant @ledger.reprints.items()
      == (old @ledger.reprints).items() + tiles[..at].map(pulled => (old @ledger.cells)[pulled])

    @pull_tile(tile)
  }
}

// The smeared tiles that are in these cells, in the order in which they passed the gate.
fn Job.smeared_tiles(self, cells: [Cell]) -> List<Int> {
  claim result.size <= cells.size
  claim every later in 0..result.size {
    every earlier in 0..later { result[earlier] < result[later] }
  }

  claim every tile in result {
    0 <= tile < @ledger.cells.size and @ledger.tiles[@ledger.cells[tile]] == tile
  }

  claim every cell: Cell {
    (@ledger.tiles[cell] is some(tile) and result.has(tile))
      == (cells.has(cell) and has_smear(@sheet.marks[cell]))
  }

  var tiles = Set<Int>()
  for at, cell in cells {
    invariant every tile: Int {
      tiles.has(tile)
        == (0 <= tile < @ledger.cells.size
          and @ledger.tiles[@ledger.cells[tile]] == tile
          and cells[..at].has(@ledger.cells[tile])
          and has_smear(@sheet.marks[@ledger.cells[tile]]))
    }

    if has_smear(@sheet.marks[cell]) and @ledger.tiles[cell] is some(tile) { _ = tiles.add(tile) }
  }

  tiles.keys().sorted()
}

fn Job.pull_tile(edit self, tile: Int) {
  proved require 0 <= tile < @line.released() and @ledger.tiles[@ledger.cells[tile]] == tile
  proved require has_smear(@sheet.marks[@ledger.cells[tile]])

  @sheet.pull(@ledger.cells[tile])
  @ledger.spoil(tile)
  @line.add_tile()
}
