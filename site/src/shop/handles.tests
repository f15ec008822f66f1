import shading { direction }
import ../rules/trip { Trip, belt_end }
import ../tests/helpers/shops { laid_shop }
import ./layouts { Layout }

test "a knob is found before the belt beneath it, and bare floor has nothing" {
  shop = Shop()
  expect find(shop, vec2(42, 18), 0) == :knob(:cyan, 0)
  expect find(shop, vec2(45, 17), 0) is some(:belt(:cyan, _, _))
  expect find(shop, vec2(45, 17), 2) == :knob(:cyan, 0)
  expect find(shop, vec2(66, 108), 2) is none
}

test "a tap adds a dryer to a belt, and another tap takes it away" {
  var shop = Shop()
  point = shop.belt(:black).spot_at(100_000).at
  for dryers in [2, 1] {
    handle = find(shop, point, 0) else panic("the point is on a belt")
    expect handle.tap(edit shop)
    expect shop.belt(:black).dryers.size == dryers
  }

  expect shop.belt(:black).dryers == [45_000]
}

test "two taps near a belt's start add two dryers, where the ring says, and both dry the ink" {
  var shop = laid_shop(:straight)
  shop.belt(:black).remove_dryer(0)
  var promised = List<Vec2?>()
  for _ in 0..2 {
    handle = find(shop, plan.belt_start(:black), 0) else panic("the point is on a belt")
    promised.push(handle.center(shop))
    expect handle.tap(edit shop)
  }

  var trip = Trip(1000)
  while not trip.is_over() { trip.advance(shop.conveyor(:black)) }
  expect trip.wetness == 0
  expect promised == [0, 1].map(dryer => Handle.dryer(:black, dryer).center(shop))

  // A full belt promises no more.
  expect not shop.belt(:black).add_dryer(0) and Handle.belt(:black, 0, 0).center(shop) is none
}

// Takes hold of whatever is at `from`, and drags it in ten steps.
fn drag_from(edit shop: Shop, from: Vec2, by: Vec2) {
  handle = find(shop, from, 0) else panic("there's something to drag")
  for step in 1..=10 {
    handle.drag(edit shop, from + by * (F32(step) / 10), by / 10)
  }
}

test "dragging a belt just past its first knob, or just before its last, moves that knob" {
  var shop = Shop()
  drag_from(edit shop, vec2(48, 16.6), vec2(0, 5))
  expect shop.belt(:cyan).knobs == [vec2(41, 22), vec2(66, 25), vec2(90, 14)]
  drag_from(edit shop, vec2(88.2, 103.5), vec2(0, -5))
  expect shop.belt(:black).knobs == [vec2(41, 102), vec2(66, 85), vec2(93, 98)]
}

// A long drag changes the belt's shape, and with it which knob is nearest to any place on it.
test "however far a belt is dragged, only the knob that was nearest along it moves" (
  layout: Layout,
  seed: u8,
  goal: (u8, u8),
) {
  shop = laid_shop(layout, seed: seed)
  for belt in shop.belts {
    knobs = belt.route.knob_shares.map(share => (share * 120_000).to_int_clamped())
    for place in 0..=belt_end by 3000 {
      point = belt.spot_at(place).at
      if find(shop, point, 0) is not some(:belt(ink, _, _)) or ink != belt.ink { continue }

      nearest = [0, 1, 2].sorted_by(knob => (knobs[knob] - place).abs())[0]
      by = plan.yard.nearest(vec2(F32(goal.0), F32(goal.1))) - belt.knobs[nearest]
      var dragged = copy shop
      drag_from(edit dragged, point, by)
      for knob, at in dragged.belt(ink).knobs {
        moved = if knob == nearest { by } else { Vec2.zero() }
        expect (at - belt.knobs[knob] - moved).length() < 0.001
      }
    }
  }
}

test "a dryer slides along its own belt" {
  var shop = Shop()
  Handle.dryer(:black, 0)
    .drag(edit shop, shop.belt(:black).spot_at(90_000).at + vec2(1, 0), vec2(1, 0))
  expect (shop.belt(:black).dryers[0] - 90_000).abs() <= 750
}

test "the rack follows its knob a row at a time, as far as its limits" {
  var shop = Shop()
  for (y, size) in [(plan.rack_knob(300).y + 0.5, 300), (-50, 20), (900, 1000)] {
    Handle.rack_knob.drag(edit shop, vec2(0, y), Vec2.zero())
    expect shop.rack_size == size
  }
}

test "a tap on a dryer takes that one, and not a neighbor whose rim reaches over it" {
  var shop = laid_shop(:straight)
  expect shop.belt(:magenta).add_dryer(79_000) and shop.belt(:black).add_dryer(52_000)
  expect find(shop, shop.belt(:cyan).spot_at(79_000).at + vec2(0, 1), 0) == :dryer(:cyan, 0)
  expect find(shop, shop.belt(:black).spot_at(52_000).at, 0) == :dryer(:black, 1)
}

test "a finger that's on one belt doesn't find the belt beside it" {
  shop = laid_shop(:straight)
  point = shop.belt(:cyan).spot_at(105_000).at + vec2(0, 2.4)
  expect find(shop, point, 4) is some(:belt(:cyan, _, _))
}

test "of two knobs in one corner, the one that can be seen is found" {
  var shop = Shop()
  for ink in [Ink.cyan, Ink.black] { shop.belt(ink).move_knob(0, Vec2.zero()) }
  expect find(shop, plan.yard.top_left, 0) == :knob(:black, 0)
}

test "where belts cross, the upper one is found, and a perched parrot hides no rack knob" {
  var shop = Shop()
  shop.resize_rack(1000)
  crossing = shop.belt(:magenta).spot_at(shop.belt(:magenta).place_nearest(vec2(59.5, 52))).at
  expect find(shop, crossing, 0) is some(:belt(:yellow, _, _))
  expect find(shop, plan.rack_knob(1000), 0) == :rack_knob
}

// A shop in which things may overlap. `strays` has a new place for each belt's middle knob.
data Jumble {
  layout: Layout,
  seed: u8,
  strays: [(u8, u8)?; 4],
  dryers: [[BeltPlace; 2]; 4],
  parrot_ticks: u16,
}

fn Jumble.shop(self) -> Shop {
  var shop = laid_shop(@layout, seed: @seed)
  for k, ink in Ink.all {
    if @strays[k] is some((x, y)) { shop.belt(ink).move_knob(1, vec2(F32(x), F32(y))) }
    shop.belt(ink).remove_dryer(0)
    for place in @dryers[k] { expect shop.belt(ink).add_dryer(place) }
  }

  // Its first outing begins after 62 seconds.
  for _ in 0..62 * 60 + Int(@parrot_ticks) % (16 * 60) { shop.parrot.tick(shop.belts) }
  shop
}

fn is_under_perched_parrot(shop: Shop, point: Vec2) -> Bool {
  not shop.parrot.is_out() and is_on_parrot(shop, point, 0)
}

test "the pointer finds what it's aimed at, unless that's covered" (
  jumble: Jumble,
  is_finger: Bool,
) {
  shop = jumble.shop()
  slack: F32 = if is_finger { 4 } else { 0 }
  if plan.yard.nearest(shop.parrot.at) == shop.parrot.at {
    expect find(shop, shop.parrot.at, slack) == :parrot
  }

  for belt in shop.belts {
    for point in belt.knobs {
      found = find(shop, point, slack) else panic("there's a knob here")
      expect found is :parrot
        or (found is :knob(ink, _) and Int(ink) >= Int(belt.ink) and found.center(shop) == point)
    }

    for place in belt.dryers {
      point = belt.spot_at(place).at
      if is_under_perched_parrot(shop, point) { continue }
      found = find(shop, point, slack) else panic("there's a dryer here")
      expect found is :parrot
        or (found is :knob(_, _) | :rack_knob and found.distance(shop, point) < 3)
        or (found is :dryer(_, _) and found.center(shop) == point)
    }

    for k in 0..belt.route.spots.size by 8 {
      spot = belt.route.spots[k]
      point = spot.at + spot.heading.perpendicular() * 2.5
      if is_under_perched_parrot(shop, point) { continue }
      found = find(shop, point, slack) else panic("there's a belt here")
      if found is :belt(ink, place, _) {
        expect (shop.belt(ink).spot_at(place).at - point).length() <= plan.belt_width / 2
      }
    }
  }
}

// A finger's slack is 10 pixels, which is from next to nothing close up to 10 units on a phone.
test "inside a dryer's ring, a finger takes the nearer middle, and the mouse only a knob it's on" (
  jumble: Jumble,
  bluntness: u8,
) {
  shop = jumble.shop()
  knobs = shop.belts.flat_map(belt => belt.knobs.list()) + [plan.rack_knob(shop.rack_size)]
  dryers = shop.belts.flat_map(belt => belt.dryers.map(place => belt.spot_at(place).at))
  for point in dryers.flat_map(
    at => List.filled_by(14, k => at + direction(F32(k)) * F32(k) * 0.8)
  ) {
    (to_knob, to_dryer) = (least_distance(knobs, point), least_distance(dryers, point))
    for slack in [0, F32(Int(bluntness) + 1) / 25] {
      if is_on_parrot(shop, point, slack) { continue }
      found = find(shop, point, slack)
      is_in_ring = to_dryer < plan.dryer_radius
      is_knob_near = if is_in_ring {
        slack > 0 and to_knob <= to_dryer
      } else {
        to_knob < 3 + slack
      }

      if to_knob < 3 or is_knob_near {
        expect found is some(knob)
          and knob is :knob(_, _) | :rack_knob
          and knob.distance(shop, point) == to_knob
      } else if is_in_ring {
        expect found is some(dryer)
          and dryer is :dryer(_, _)
          and dryer.distance(shop, point) == to_dryer
      } else {
        expect found is none | some(:belt(_, _, _))
      }
    }
  }
}

fn least_distance(middles: [Vec2], point: Vec2) -> F32 {
  middles.map(middle => (middle - point).length()).min() else panic("there are some")
}

test "a finger that's just as near to a knob as to a dryer takes the knob" {
  var shop = Shop()
  dryer = Handle.dryer(:black, 0).center(shop) else panic("the belt has one")
  shop.belt(:cyan).move_knob(0, dryer - vec2(0, 8))
  expect find(shop, dryer - vec2(0, 4), 4) == :knob(:cyan, 0)
  expect find(shop, dryer - vec2(0, 3.99), 4) == :dryer(:black, 0)
}
