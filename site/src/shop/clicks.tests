// tests/whole_shop/parrot_clicks.tests has the clicks on the parrot.
import shading { direction, vec2 }
import ../rules/trip { BeltPlace }
import ../tests/helpers/shops { handle_at, laid_shop }
import ./layouts { Layout }

test "a knob is found before the belt beneath it, and bare floor has nothing" {
  shop = Shop()
  expect handle_at(shop, vec2(42, 18), :mouse) == :knob(:cyan, 0)
  expect handle_at(shop, vec2(45, 17), :mouse) is some(:belt(:cyan, _, _))
  expect handle_at(shop, vec2(45, 17), :finger(2)) == :knob(:cyan, 0)
  expect handle_at(shop, vec2(66, 108), :finger(2)) is none
}

test "a tap on a dryer takes that one, and not a neighbor whose rim reaches over it" {
  var shop = laid_shop(:straight)
  expect shop.belt(:magenta).add_dryer(79_000) and shop.belt(:black).add_dryer(52_000)
  expect handle_at(shop, shop.belt(:cyan).spot_at(79_000).at + vec2(0, 1), :mouse)
    == :dryer(:cyan, 0)
  expect handle_at(shop, shop.belt(:black).spot_at(52_000).at, :mouse) == :dryer(:black, 1)
}

test "a finger that's on one belt doesn't find the belt beside it" {
  shop = laid_shop(:straight)
  point = shop.belt(:cyan).spot_at(105_000).at + vec2(0, 2.4)
  expect handle_at(shop, point, :finger(4)) is some(:belt(:cyan, _, _))
}

test "of two knobs in one corner, the one that can be seen is found" {
  var shop = Shop()
  for ink in [Ink.cyan, Ink.black] { shop.belt(ink).move_knob(0, Vec2.zero()) }
  expect handle_at(shop, plan.yard.top_left, :mouse) == :knob(:black, 0)
}

test "where belts cross, the upper one is found, and a perched parrot hides no rack knob" {
  var shop = Shop()
  shop.resize_rack(1000)
  crossing = shop.belt(:magenta).spot_at(shop.belt(:magenta).place_nearest(vec2(59.5, 52))).at
  expect handle_at(shop, crossing, :mouse) is some(:belt(:yellow, _, _))
  expect handle_at(shop, plan.rack_knob(1000), :mouse) == :rack_knob
}

// A shop in which things may overlap. `strays` has a new place for each belt's middle knob.
data Jumble {
  layout: Layout,
  seed: u8,
  strays: [(u8, u8)?; 4],
  dryers: [[BeltPlace; 2]; 4],
  parrot_ticks: u16,
}

fn Jumble.shop(self) -> Shop {
  var shop = laid_shop(@layout, seed: @seed)
  for k, ink in Ink.all {
    if @strays[k] is some((x, y)) { shop.belt(ink).move_knob(1, vec2(F32(x), F32(y))) }
    shop.belt(ink).remove_dryer(0)
    for place in @dryers[k] { expect shop.belt(ink).add_dryer(place) }
  }

  // Its first outing begins after 62 seconds.
  for _ in 0..62 * 60 + Int(@parrot_ticks) % (16 * 60) { shop.parrot.tick(shop.belts) }
  shop
}

fn is_under_perched_parrot(shop: Shop, point: Vec2) -> Bool {
  not shop.parrot.is_out() and is_on_parrot(shop, point, :mouse)
}

fn distance_to(handle: Handle, shop: Shop, point: Vec2) -> F32 {
  middle = handle.center(shop) else panic("a knob or a dryer has a middle")
  (middle - point).length()
}

test "the pointer finds what it's aimed at, unless that's covered" (
  jumble: Jumble,
  is_finger: Bool,
) {
  shop = jumble.shop()
  pointer: Pointer = if is_finger { :finger(4) } else { :mouse }
  if plan.yard.nearest(shop.parrot.at) == shop.parrot.at {
    expect handle_at(shop, shop.parrot.at, pointer) == :parrot
  }

  for belt in shop.belts {
    for point in belt.knobs {
      found = handle_at(shop, point, pointer) else panic("there's a knob here")
      expect found is :parrot
        or (found is :knob(ink, _) and Int(ink) >= Int(belt.ink) and found.center(shop) == point)
    }

    for place in belt.dryers {
      point = belt.spot_at(place).at
      if is_under_perched_parrot(shop, point) { continue }
      found = handle_at(shop, point, pointer) else panic("there's a dryer here")
      expect found is :parrot
        or (found is :knob(_, _) | :rack_knob and distance_to(found, shop, point) < 3)
        or (found is :dryer(_, _) and found.center(shop) == point)
    }

    for k in 0..belt.route.spots.size by 8 {
      spot = belt.route.spots[k]
      point = spot.at + spot.heading.perpendicular() * 2.5
      if is_under_perched_parrot(shop, point) { continue }
      found = handle_at(shop, point, pointer) else panic("there's a belt here")
      if found is :belt(ink, place, _) {
        expect (shop.belt(ink).spot_at(place).at - point).length() <= plan.belt_width / 2
      }
    }
  }
}

// A finger's slack is 10 pixels, which is from next to nothing close up to 10 units on a phone.
test "inside a dryer's ring, a finger takes the nearer middle, and the mouse only a knob it's on" (
  jumble: Jumble,
  bluntness: u8,
) {
  shop = jumble.shop()
  knobs = shop.belts.flat_map(belt => belt.knobs.list()) + [plan.rack_knob(shop.rack_size)]
  dryers = shop.belts.flat_map(belt => belt.dryers.map(place => belt.spot_at(place).at))
  for point in dryers.flat_map(
    at => List.filled_by(14, k => at + direction(F32(k)) * F32(k) * 0.8)
  ) {
    (to_knob, to_dryer) = (least_distance(knobs, point), least_distance(dryers, point))
    slack = F32(Int(bluntness) + 1) / 25
    for pointer in [Pointer.mouse, :finger(slack)] {
      if is_on_parrot(shop, point, pointer) { continue }
      found = handle_at(shop, point, pointer)
      is_in_ring = to_dryer < plan.dryer_radius
      is_knob_near = if is_in_ring { to_knob <= to_dryer } else { to_knob < 3 + slack }
      if to_knob < 3 or (pointer != :mouse and is_knob_near) {
        expect found is some(knob)
          and knob is :knob(_, _) | :rack_knob
          and distance_to(knob, shop, point) == to_knob
      } else if is_in_ring {
        expect found is some(dryer)
          and dryer is :dryer(_, _)
          and distance_to(dryer, shop, point) == to_dryer
      } else {
        expect found is none | some(:belt(_, _, _))
      }
    }
  }
}

fn least_distance(middles: [Vec2], point: Vec2) -> F32 {
  middles.map(middle => (middle - point).length()).min() else panic("there are some")
}

test "a finger that's just as near to a knob as to a dryer takes the knob" {
  var shop = Shop()
  dryer = Handle.dryer(:black, 0).center(shop) else panic("the belt has one")
  shop.belt(:cyan).move_knob(0, dryer - vec2(0, 8))
  expect handle_at(shop, dryer - vec2(0, 4), :finger(4)) == :knob(:cyan, 0)
  expect handle_at(shop, dryer - vec2(0, 3.99), :finger(4)) == :dryer(:black, 0)
}
