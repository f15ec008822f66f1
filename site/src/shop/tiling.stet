// How the picture is cut into tiles, and the order in which they're sent to the gate.
import math { tau }
import shading { Vec2, abs, fract, noise, random, vec2 }
import ../art/artwork
import ../art/macaw

pub const columns = 135
pub const rows = 180
pub const cell_count = columns * rows
pub const tile_size: F32 = artwork.size.x / F32(columns)

// A tile's place in the picture. Cells are counted along the rows, from the top left.
pub type Cell = Int where 0 <= it < cell_count

pub fn all_cells() -> List<Cell> {
  claim every cell: Cell { result[cell] == cell and result.has(cell) }

  List.filled_by(cell_count, cell => cell)
}

pub fn center_of(cell: Cell) -> Vec2 {
  vec2(F32(cell % columns) + 0.5, F32(cell / columns) + 0.5) * tile_size
}

// The cell that has this point of the picture, or else the nearest one.
pub fn cell_at(point: Vec2) -> Cell {
  column = (point.x / tile_size).to_int_clamped(0, columns - 1)
  row = (point.y / tile_size).to_int_clamped(0, rows - 1)
  row * columns + column
}

pub type Pattern = bloom | spiral | rain | weave

pub fn pattern_of(edition: Size) -> Pattern { Pattern.all[edition % Pattern.all.size] }

// The cell for each tile, from the first that's released to the last.
pub fn order(pattern: Pattern) -> List<Cell> {
  // Every cell gets a tile, and none gets two.
  claim is_permutation(result, range_list(0, cell_count))
  claim result.size == cell_count and is_one_to_one(result)

  turns = List.filled_by(cell_count, cell => turn_of(center_of(cell), pattern) + random(cell) * 2.5)
  var cells = all_cells()
  cells.sort_by(cell => (turns[cell] * 1000).to_int_clamped())
  cells
}

pub spec fn is_one_to_one(cells: [Cell]) -> Bool {
  cells.all_distinct(cell => cell) and every cell: Cell { cells.has(cell) }
}

// Points that have lower numbers are printed sooner.
fn turn_of(point: Vec2, pattern: Pattern) -> F32 {
  from_eye = point - macaw.eye
  match pattern {
    :bloom => from_eye.length() + noise(point * 0.16) * 7
    :spiral => {
      around = from_eye.y.atan2(from_eye.x) / tau
      (from_eye.length() - fract(from_eye.length() / 9 - around) * 9) * 8
    }
    :rain => point.y + noise(vec2(point.x * 0.7, 0)) * 26
    :weave => abs(fract((point.x + point.y) / 22) - 0.5) * 90 + point.y * 0.8
  }
}
