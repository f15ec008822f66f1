import ../rules/press { fewest_bays, most_bays }
import ../shop/layouts { Layout }
import ../shop/plan { Area, bays_per_row, belt_width }
import ../tests/helpers/shops { laid_shop }

// The rack with its frame and its knob, at every size, the bin, and wherever a belt's knob can be.
fn things_to_avoid() -> List<Area> {
  var areas: List<Area> = [plan.yard.grown(2), plan.bin]
  half_knob = vec2(belt_width / 2 + 0.55, 2)
  for size in fewest_bays..=most_bays by bays_per_row {
    areas.push(plan.rack(size).grown(1))
    areas.push(Area { top_left: plan.rack_knob(size) - half_knob, size: half_knob * 2 })
  }

  areas
}

fn expect_clear(shapes: [Shape]) {
  for area in things_to_avoid() {
    expect not shapes.any(shape => shape.may_cover(area.nearest(shape.from)))
  }

  expect shapes.all(shape => [shape.from, shape.to].all(end => plan.floor.nearest(end) == end))
}

test "the perch is on the floor, and clear of the bin and any rack" { expect_clear(perch()) }

// It first takes off after 62 seconds, and is shooed at any moment of its first few outings.
test "the parrot at home is clear of the bin and any rack, wherever it has come from" (
  layout: Layout,
  seed: u8,
  ticks: u16,
) {
  shop = laid_shop(layout, seed: seed)
  var parrot = Parrot()
  expect_clear(figure.of(parrot, 0))
  for _ in 0..62 * 60 + Int(ticks) % (240 * 60) { parrot.tick(shop.belts) }
  parrot.set_loose(false)
  while parrot.is_out() { parrot.tick(shop.belts) }

  // It takes a moment to fold its wings, and then looks from side to side.
  for _ in 0..45 { parrot.tick(shop.belts) }
  for second in 0..10 {
    expect_clear(figure.of(parrot, F32(Int(seed) * 10 + second)))
  }
}
