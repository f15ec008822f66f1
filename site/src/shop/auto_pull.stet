// The switch that pulls smears as they land. On the same belts, a reprint smears just as the tile
// before it did, so pulling every one could keep a poster from ever being finished. The switch
// therefore pulls each cell only once, until the belts are changed.
import ../rules/trip { Conveyor }
import ./tiling { Cell, cell_count }

// How the viewer has set the belts up, in the order of `Ink.all`.
pub type Setup = [Conveyor; 4]

// `pulled` tells which cells it has pulled since the belts were last different from `setup`.
pub type AutoPull { pub readonly is_on: Bool, setup: Setup? = none, pulled: List<Bool> }
  claim @pulled.size == cell_count

pub fn AutoPull.new(is_on: Bool) -> AutoPull {
  claim result.is_on == is_on and result.has_pulled_none()

  AutoPull { is_on, pulled: List.filled(cell_count, false) }
}

pub spec fn AutoPull.has_pulled(self, cell: Cell, setup: Setup) -> Bool {
  @setup == setup and @pulled[cell]
}

pub spec fn AutoPull.has_pulled_none(self) -> Bool { not @pulled.has(true) }

// The most that it can still pull, if the belts stay as `setup` says.
pub spec fn AutoPull.pulls_left(self, setup: Setup) -> Int {
  claim 0 <= result <= cell_count

  cell_count - if @setup == setup { @pulled.count(is_pulled => is_pulled) } else { 0 }
}

// Chooses which of these cells to pull, in each of which a tile has just landed with a smear.
pub fn AutoPull.pick(edit self, smears: [Cell], setup: Setup) -> List<Cell> {
  claim every cell: Cell {
    result.has(cell) == (smears.has(cell) and not old @has_pulled(cell, setup))
      and @has_pulled(cell, setup) == (result.has(cell) or old @has_pulled(cell, setup))
  }

  claim @pulls_left(setup) == old @pulls_left(setup) - result.size and @is_on == old @is_on

  if @setup != setup {
    @setup = setup
    @pulled.fill(false)
  }

  var picked = List<Cell>()
  for cell in smears {
    if @pulled[cell] { continue }
    @pulled[cell] = true
    picked.push(cell)
  }

  picked
}
