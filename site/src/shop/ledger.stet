// The books on one poster's tiles: which are still to pass the gate, which cell each of the others
// is for, and which of those have been spoiled.
import ./tiling { Cell, cell_count }

// A tile gets its number as it passes the gate. Until then it's known by its cell, and waits among
// the `reprints`, or else among the `first_prints`, of which `first_prints_sent` have gone.
//
// `cells` has each numbered tile's cell. `tiles` has each cell's tile, if that's on its way or on
// the sheet. `bin` has the spoiled tiles, in the order in which they were pulled.
pub type Ledger {
  pub readonly first_prints: List<Cell>,
  pub readonly first_prints_sent: Size = 0,
  pub readonly reprints: Deque<Cell> = Deque(),
  pub readonly cells: List<Cell> = [],
  pub readonly tiles: List<Int?>,
  pub readonly bin: List<Int> = [],
}
  claim @first_prints.size == @tiles.size == cell_count and @first_prints_sent <= cell_count
  claim @cells.size + @queue().size == cell_count + @bin.size

  // A cell is in the queue once, or else it has a tile of its own that has passed the gate.
  claim every cell: Cell {
    @queue().count(other => other == cell) == Int(@tiles[cell] is none)
  }
  claim every cell: Cell {
    if @tiles[cell] is some(tile) { 0 <= tile < @cells.size and @cells[tile] == cell }
  }

  // Every other tile that has passed the gate is in the bin, once.
  claim every tile, cell in @cells {
    @bin.count(other => other == tile) == Int(@tiles[cell] != tile)
  }

  claim every tile in @bin { 0 <= tile < @cells.size }

  // A tile never changes its cell, and never leaves the bin.
  claim every method {
    (old @cells).is_prefix_of(@cells)
      and (old @bin).is_prefix_of(@bin)
      and @first_prints == old @first_prints
  }

// The cells whose tiles are still to pass the gate, from the next to the last.
pub spec fn Ledger.queue(self) -> [Cell] { @reprints.items() + @first_prints[@first_prints_sent..] }

pub fn Ledger.new(take first_prints: List<Cell>) -> Ledger {
  proved require first_prints.size == cell_count and tiling.is_one_to_one(first_prints)
  claim result.queue() == first_prints and result.cells.is_empty() and result.bin.is_empty()

  Ledger { first_prints, tiles: List.filled(cell_count, none) }
}

// The cell that's at this place in the queue, if the queue is that long.
pub fn Ledger.queued(self, place: Size) -> Cell? {
  claim result == @queue().get(place)

  if place < @reprints.size { return @reprints[place] }
  @first_prints.get(@first_prints_sent + place - @reprints.size)
}

// Gives the next number to the tile at the head of the queue, and returns its cell.
pub fn Ledger.send(edit self) -> Cell {
  proved require not @queue().is_empty()
  claim never panics
  claim old @queue() == [result] + @queue() and @cells == old @cells + [result]
  claim (old @tiles)[result] is none and @bin == old @bin
  claim @tiles == (old @tiles).with_item_at(result, old @cells.size)

  cell = @queued(0) else panic("the queue isn't empty")
  if @reprints.is_empty() { @first_prints_sent += 1 } else { @reprints.pop_front() }
  @tiles[cell] = @cells.size
  @cells.push(cell)
  cell
}

// Puts a tile in the bin, and its reprint behind the others, but ahead of all first prints.
pub fn Ledger.spoil(edit self, tile: Int) {
  proved require 0 <= tile < @cells.size and @tiles[@cells[tile]] == tile
  claim @bin == old @bin + [tile] and @reprints.items() == (old @reprints).items() + [@cells[tile]]
  claim @tiles == (old @tiles).with_item_at(@cells[tile], none)
  claim @cells == old @cells and @first_prints_sent == old @first_prints_sent

  @tiles[@cells[tile]] = none
  @bin.push(tile)
  @reprints.push_back(@cells[tile])
}

pub proof fn is_own_or_spoiled(ledger: Ledger, tile: Int) {
  require 0 <= tile < ledger.cells.size
  claim ledger.bin.has(tile) == (ledger.tiles[ledger.cells[tile]] != tile)
}
