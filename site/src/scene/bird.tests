import shading { Vec2 }
import ../rules/press { fewest_bays, most_bays }
import ../shop/handles
import ../shop/layouts { Layout }
import ../shop/plan { Area, bays_per_row, belt_width }
import ../shop/shop { Shop }
import ../tests/helpers/shops { laid_shop, run_ticks }

// The rack with its frame and its knob, at every size, the bin, and wherever a belt's knob can be.
fn things_to_avoid() -> List<Area> {
  var areas: List<Area> = [plan.yard.grown(2), plan.bin]
  half_knob = vec2(belt_width / 2 + 0.55, 2)
  for size in fewest_bays..=most_bays by bays_per_row {
    areas.push(plan.rack(size).grown(1))
    areas.push(Area { top_left: plan.rack_grip(size) - half_knob, size: half_knob * 2 })
  }

  areas
}

fn expect_clear(shapes: [Shape]) {
  for area in things_to_avoid() {
    expect not shapes.any(shape => shape.may_cover(area.nearest(shape.from)))
  }

  expect shapes.all(shape => [shape.from, shape.to].all(end => plan.floor.nearest(end) == end))
}

test "the perch is on the floor, and clear of the bin and any rack" { expect_clear(perch()) }

// It first takes off after 62 seconds, and is shooed at any moment of its first few outings.
test "so is the parrot at home, wherever it has come from" (layout: Layout, seed: u8, ticks: u16) {
  shop = laid_shop(layout, seed: seed)
  var parrot = Parrot()
  expect_clear(figure.of(parrot, 0))
  for _ in 0..62 * 60 + Int(ticks) % (240 * 60) { parrot.tick(shop.belts) }
  parrot.set_loose(false)
  while parrot.is_out() { parrot.tick(shop.belts) }

  // It takes a moment to fold its wings, and then looks from side to side.
  for _ in 0..45 { parrot.tick(shop.belts) }
  for second in 0..10 {
    expect_clear(figure.of(parrot, F32(Int(seed) * 10 + second)))
  }
}

// Points all round the parrot, and of those the ones that the shader gives any of its color.
fn painted(shop: Shop) -> (List<Vec2>, List<Vec2>) {
  shapes = figure.of(shop.parrot, shop.seconds())
  grid = List.filled_by(61 * 61, k => shop.parrot.at + (vec2(F32(k % 61), F32(k / 61)) - 30) * 0.7)
  (grid, grid.filter(point => shapes.any(shape => shape.color_at(point, 0.1).a > 0)))
}

// It's flying out, on a belt or flying home. `ticks` also sets its wings and its head.
test "off its perch, the pointer finds all of the parrot that's drawn, and nothing far from that" (
  layout: Layout,
  seed: u8,
  ticks: u16,
  is_finger: Bool,
) {
  set_time_limit(5m)
  var shop = laid_shop(layout, seed: seed)
  run_ticks(edit shop, seed)
  for _ in 0..Int(ticks) % (240 * 60) { shop.parrot.tick(shop.belts) }
  while not shop.parrot.is_out() { shop.parrot.tick(shop.belts) }
  for _ in 0..Int(ticks) % 600 { shop.parrot.tick(shop.belts) }
  if not shop.parrot.is_out() { return }

  slack: F32 = if is_finger { 4 } else { 0 }
  (grid, bird) = painted(shop)
  expect bird.size > 100
  for point in bird { expect handles.find(shop, point, slack) == :parrot }
  for k in 0..grid.size by 7 {
    if bird.all(point => (point - grid[k]).length() > 4.5 + slack) {
      expect handles.find(shop, grid[k], slack) != :parrot
    }
  }
}

// The parrot is home from a few outings, and the black belt swings out under its perch.
test "on its perch, a tap on the parrot changes nothing beneath it" {
  var shop = Shop()
  for _ in 0..each(80, 140, 200, 260) * 60 { shop.parrot.tick(shop.belts) }
  shop.resize_rack(1000)
  for k, knob in [vec2(100, 7), vec2(100, 107), vec2(90, 7)] {
    shop.belt(:black).move_roller(k, knob)
  }

  if each(false, true) {
    shop.belt(:black).move_dryer(0, shop.belt(:black).place_nearest(plan.perch))
  }

  dryers = shop.belts.map(belt => belt.dryers)
  slack = each(F32(0), 7)
  expect not shop.parrot.is_out()
  for point in painted(shop).1 {
    if handles.find(shop, point, slack) is some(handle) { _ = handle.tap(edit shop) }
    expect shop.belts.map(belt => belt.dryers) == dryers and shop.rack_size == 1000
  }
}
