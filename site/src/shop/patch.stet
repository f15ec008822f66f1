// A patch is a smeared tile, with all that are joined to it through smeared tiles, side to side.
import ../rules/sheet { Mark, has_smear }
import ./tiling { Cell, cell_count, columns }

// The cells of the patch that has this one. There are none if it isn't smeared.
pub fn around(start: Cell, marks: [Mark]) -> List<Cell> {
  proved require marks.size == cell_count
  claim if has_smear(marks[start]) { result.first() == start } else { result.is_empty() }

  // Each is smeared, and is joined to the first through earlier ones.
  claim every cell in result { has_smear(marks[cell]) }
  claim every later in 1..result.size {
    any earlier in 0..later { share_a_side(result[earlier], result[later]) }
  }

  // No smeared tile that touches the patch is left out.
  claim every cell in result {
    every other: Cell {
      if share_a_side(cell, other) and has_smear(marks[other]) { result.has(other) }
    }
  }

  if not has_smear(marks[start]) { return [] }
  var patch: List<Cell> = [start], is_in_patch = List.filled(cell_count, false), next = 0
  is_in_patch[start] = true
  while next < patch.size {
    for other in beside(patch[next]) {
      if is_in_patch[other] or not has_smear(marks[other]) { continue }
      is_in_patch[other] = true
      patch.push(other)
    }

    next += 1
  }

  patch
}

spec fn share_a_side(a: Cell, b: Cell) -> Bool {
  (a % columns - b % columns).abs() + (a / columns - b / columns).abs() == 1
}

fn beside(cell: Cell) -> List<Cell> {
  claim every other: Cell { result.has(other) == share_a_side(cell, other) }

  var cells = List<Cell>()
  if cell % columns > 0 { cells.push(cell - 1) }
  if cell % columns < columns - 1 { cells.push(cell + 1) }
  if cell >= columns { cells.push(cell - columns) }
  if cell < cell_count - columns { cells.push(cell + columns) }
  cells
}
