// These tests click on the parrot, as the shader paints it, and on its sign.
import shading { Vec2, vec2 }
import ../../shop/clicks { Pointer }
import ../../shop/figure
import ../../shop/handles { Handle }
import ../../shop/layouts { Layout }
import ../../shop/plan
import ../../shop/shop { Shop }
import ../helpers/shops { handle_at, laid_shop, land_parrot, run_ticks }

// Points all round the parrot, and of those the ones that the shader gives any of its color.
fn painted(shop: Shop) -> (List<Vec2>, List<Vec2>) {
  shapes = figure.of(shop.parrot, shop.seconds())
  grid = List.filled_by(61 * 61, k => shop.parrot.at + (vec2(F32(k % 61), F32(k / 61)) - 30) * 0.7)
  (grid, grid.filter(point => shapes.any(shape => shape.color_at(point, 0.1).a > 0)))
}

// It's flying out, on a belt or flying home. `ticks` also sets its wings and its head.
test "off its perch, the pointer finds all of the parrot that's drawn, and nothing far from that" (
  layout: Layout,
  seed: u8,
  ticks: u16,
  is_finger: Bool,
) {
  set_time_limit(5m)
  var shop = laid_shop(layout, seed: seed)
  run_ticks(edit shop, seed)
  for _ in 0..Int(ticks) % (240 * 60) { shop.parrot.tick(shop.belts) }
  while not shop.parrot.is_out() { shop.parrot.tick(shop.belts) }
  for _ in 0..Int(ticks) % 600 { shop.parrot.tick(shop.belts) }
  if not shop.parrot.is_out() { return }

  (pointer, slack) = if is_finger { (Pointer.finger(4), F32(4)) } else { (Pointer.mouse, F32(0)) }
  (grid, bird) = painted(shop)
  expect bird.size > 100
  for point in bird { expect handle_at(shop, point, pointer) == :parrot }
  for k in 0..grid.size by 7 {
    if bird.all(point => (point - grid[k]).length() > 4.5 + slack) {
      expect handle_at(shop, grid[k], pointer) != :parrot
    }
  }
}

// The parrot is home from a few outings, and the black belt swings out under its perch.
test "on its perch, a tap on the parrot changes nothing beneath it" {
  var shop = Shop()
  for _ in 0..each(80, 140, 200, 260) * 60 { shop.parrot.tick(shop.belts) }
  shop.resize_rack(1000)
  for k, knob in [vec2(100, 7), vec2(100, 107), vec2(90, 7)] {
    shop.belt(:black).move_knob(k, knob)
  }

  if each(false, true) {
    shop.belt(:black).move_dryer(0, shop.belt(:black).place_nearest(plan.perch))
  }

  dryers = shop.belts.map(belt => belt.dryers)
  pointer = each(Pointer.mouse, :finger(7))
  expect not shop.parrot.is_out()
  for point in painted(shop).1 {
    if handle_at(shop, point, pointer) is some(handle) { _ = handle.tap(edit shop) }
    expect shop.belts.map(belt => belt.dryers) == dryers and shop.rack_size == 1000
  }
}

test "a parrot that's taking off is still found before the belt beneath it" {
  var shop = Shop()
  land_parrot(edit shop)
  for _ in 0..2 {
    expect handle_at(shop, shop.parrot.at, :mouse) == :parrot
      and Handle.parrot.tap(edit shop) == :done
    run_ticks(edit shop, 12)
  }
}

test "the parrot's sign takes a click before a knob, a belt or the sheet beneath it" {
  var shop = Shop()
  land_parrot(edit shop)
  point = each(vec2(41, 17), vec2(48, 16.6), vec2(180, 50))
  expect clicks.target_at(shop, point, :mouse) != :handle(:parrot)
  expect clicks.target_at(shop, point, :mouse, is_on_parrots_sign: true) == :handle(:parrot)
}
