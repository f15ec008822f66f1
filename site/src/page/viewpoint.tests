fn shows(viewpoint: Viewpoint, area: Area) -> Bool {
  (left, top) = viewpoint.place_of(area.top_left)
  (right, bottom) = viewpoint.place_of(area.top_left + area.size)
  left > -0.1 and top > -0.1 and right < viewpoint.width + 0.1 and bottom < viewpoint.height + 0.1
}

test "any window shows the floor and the poster, and stretches neither" (width: u8, height: u8) {
  viewpoint = Viewpoint { width: 200.0 + F64(width) * 10.0, height: 200.0 + F64(height) * 10.0 }
  expect shows(viewpoint, plan.floor) and shows(viewpoint, viewpoint.poster())
  size = viewpoint.camera().size.to_f64()
  expect (size.x / size.y - viewpoint.width / viewpoint.height).abs() < 0.001
}
