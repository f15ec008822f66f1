const crisp: Mark = 0x01_01_01_01
const smeared: Mark = 0x01_01_80_01

fn cell(column: Int, row: Int) -> Cell { row * 135 + column }

fn smeared_at(cells: [Cell]) -> List<Mark> {
  List.filled_by(24_300, at => if cells.has(at) { smeared } else { crisp })
}

test "neither corners nor the sheet's opposite edges join a patch" {
  (one, other) = each(
    (cell(134, 5), cell(0, 6)),
    (cell(134, 5), cell(0, 5)),
    (cell(7, 0), cell(7, 179)),
    (cell(7, 7), cell(8, 8)),
  )

  marks = smeared_at([one, other])
  expect around(one, marks) == [one] and around(other, marks) == [other]
}

test "a patch turns corners, and stops at a crisp tile or a blank cell" {
  hook = [cell(0, 0), cell(0, 1), cell(1, 1), cell(2, 1), cell(2, 0)]
  var marks = smeared_at(hook + [cell(4, 0), cell(0, 3)])
  marks[cell(3, 0)] = 0
  for start in hook { expect around(start, marks).sorted() == hook.sorted() }
  expect around(cell(1, 0), marks).is_empty() and around(cell(3, 0), marks).is_empty()
}

test "a sheet that's smeared all over is one patch" (start: Cell) {
  expect around(start, List.filled(24_300, smeared)).sorted() == tiling.all_cells()
}
