fn shows(viewpoint: Viewpoint, area: Area) -> Bool {
  (left, top) = viewpoint.place_of(area.top_left)
  (right, bottom) = viewpoint.place_of(area.top_left + area.size)
  left > -0.1 and top > -0.1 and right < viewpoint.width + 0.1 and bottom < viewpoint.height + 0.1
}

test "any window shows the floor and the poster, and stretches neither" (width: u8, height: u8) {
  viewpoint = Viewpoint { width: 200.0 + F64(width) * 10.0, height: 200.0 + F64(height) * 10.0 }
  expect shows(viewpoint, plan.floor) and shows(viewpoint, viewpoint.poster())
  size = viewpoint.camera().size.to_f64()
  expect (size.x / size.y - viewpoint.width / viewpoint.height).abs() < 0.001
}

test "each cell is found under its middle, and none beside the sheet" (
  cell: Cell,
  is_tall: Bool,
  zooms: u8,
) {
  var viewpoint = if is_tall { Viewpoint { width: 390.0, height: 550.0 } } else { Viewpoint {} }
  viewpoint.follow(Motion { x: 300.0, y: 100.0, scale: 1.0 + F64(zooms) / 8.0 })
  sheet = viewpoint.poster()
  (x, y) = viewpoint.place_of(sheet.top_left + tiling.center_of(cell))
  expect viewpoint.cell_under(x, y) == cell

  for beside in [vec2(-0.1, 50), vec2(75.1, 50), vec2(30, -0.1), vec2(30, 100.1)] {
    (across, down) = viewpoint.place_of(sheet.top_left + beside)
    expect viewpoint.cell_under(across, down) is none
  }
}
