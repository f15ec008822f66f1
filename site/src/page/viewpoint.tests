import ../rules/trip { BeltPlace }
import ../shop/shop { Shop }
import ../tests/helpers/shops { land_parrot }

fn shows(viewpoint: Viewpoint, area: Area) -> Bool {
  (left, top) = viewpoint.place_of(area.top_left)
  (right, bottom) = viewpoint.place_of(area.top_left + area.size)
  left > -0.1 and top > -0.1 and right < viewpoint.width + 0.1 and bottom < viewpoint.height + 0.1
}

test "any window shows the floor and the poster, and stretches neither" (width: u8, height: u8) {
  viewpoint = Viewpoint { width: 200.0 + F64(width) * 10.0, height: 200.0 + F64(height) * 10.0 }
  expect shows(viewpoint, plan.floor) and shows(viewpoint, viewpoint.poster())
  size = viewpoint.camera().size.to_f64()
  expect (size.x / size.y - viewpoint.width / viewpoint.height).abs() < 0.001
}

test "each cell is found under its middle, and none beside the sheet" (
  cell: Cell,
  is_tall: Bool,
  zooms: u8,
) {
  var viewpoint = if is_tall { Viewpoint { width: 390.0, height: 550.0 } } else { Viewpoint {} }
  viewpoint.follow(Motion { x: 300.0, y: 100.0, scale: 1.0 + F64(zooms) / 8.0 })
  sheet = viewpoint.poster()
  (x, y) = viewpoint.place_of(sheet.top_left + tiling.center_of(cell))
  expect viewpoint.cell_under(x, y) == cell

  for beside in [vec2(-0.1, 50), vec2(75.1, 50), vec2(30, -0.1), vec2(30, 100.1)] {
    (across, down) = viewpoint.place_of(sheet.top_left + beside)
    expect viewpoint.cell_under(across, down) is none
  }
}

test "with the whole shop in view, every dryer is on the canvas, and so is a parrot on a belt" (
  wider: u8,
  taller: u8,
  knobs: [(u8, u8); 3],
  place: BeltPlace,
) {
  viewpoint = Viewpoint { width: 320.0 + F64(wider) * 8.0, height: 120.0 + F64(taller) * 5.0 }
  var shop = Shop(), middles = List<Vec2>()
  for k, (x, y) in knobs { shop.belt(:magenta).move_knob(k, vec2(F32(x), F32(y)) - 60) }

  expect shop.belt(:magenta).add_dryer(place)
  for dryer in shop.belt(:magenta).dryers { middles.push(shop.belt(:magenta).spot_at(dryer).at) }
  land_parrot(edit shop)
  while shop.parrot.burdened() is not none {
    middles.push(shop.parrot.at)
    shop.parrot.tick(shop.belts)
  }

  for middle in middles {
    (x, y) = viewpoint.place_of(middle)
    expect 0.0 < x < viewpoint.width and 0.0 < y < viewpoint.height
  }
}
