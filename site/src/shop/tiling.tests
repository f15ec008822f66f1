test "a cell's center is in that cell" (cell: Cell) { expect cell_at(center_of(cell)) == cell }

test "the cells cover the picture" {
  expect (center_of(cell_count - 1) + tile_size / 2 - artwork.size).length() < 0.001
}

test "the first poster blooms from the macaw's eye" {
  cells = order(pattern_of(0))
  expect (center_of(cells[0]) - macaw.eye).length() < 6
  expect center_of(cells[cell_count - 1]).y > 95
}
