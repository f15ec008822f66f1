// The switch that pulls smears as they land. On the same belts, a reprint smears just as the tile
// before it did, so pulling every one could keep a poster from ever being finished. The switch
// therefore pulls each cell only once, until the belts are changed.
import ../rules/trip { Conveyor }
import ./tiling { Cell, cell_count }

// `has_pulled` tells which cells it has pulled while the belts have been running as `setup` says.
pub type AutoPull {
  pub readonly is_on: Bool,
  pub readonly setup: List<Conveyor> = [],
  pub readonly has_pulled: List<Bool>,
}
  claim @has_pulled.size == cell_count

pub fn AutoPull.new(is_on: Bool) -> AutoPull {
  AutoPull { is_on, has_pulled: List.filled(cell_count, false) }
}

// Chooses which of these cells to pull, in each of which a tile has just landed with a smear.
pub fn AutoPull.pick(edit self, smears: [Cell], setup: [Conveyor]) -> List<Cell> {
  if setup != @setup {
    @setup = setup.list()
    @has_pulled.fill(false)
  }

  picked = smears.filter(cell => not @has_pulled[cell])
  for cell in picked { @has_pulled[cell] = true }
  picked
}
