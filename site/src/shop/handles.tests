import shading { vec2 }
import ../rules/trip { Trip, belt_end }
import ../tests/helpers/shops { handle_at, laid_shop }
import ./layouts { Layout }

test "a tap adds a dryer to a belt, and another tap takes it away" {
  var shop = Shop()
  point = shop.belt(:black).spot_at(100_000).at
  for dryers in [2, 1] {
    handle = handle_at(shop, point, :mouse) else panic("the point is on a belt")
    expect handle.tap(edit shop) == :done
    expect shop.belt(:black).dryers.size == dryers
  }

  expect shop.belt(:black).dryers == [45_000]
}

test "two taps near a belt's start add two dryers, where the ring says, and both dry the ink" {
  var shop = laid_shop(:straight)
  shop.belt(:black).remove_dryer(0)
  var promised = List<Vec2?>()
  for _ in 0..2 {
    handle = handle_at(shop, plan.belt_start(:black), :mouse) else panic("the point is on a belt")
    promised.push(handle.center(shop))
    expect handle.tap(edit shop) == :done
  }

  var trip = Trip(1000)
  while not trip.is_over() { trip.advance(shop.conveyor(:black)) }
  expect trip.wetness == 0
  expect promised == [0, 1].map(dryer => Handle.dryer(:black, dryer).center(shop))

  // A full belt promises no more.
  expect not shop.belt(:black).add_dryer(0) and Handle.belt(:black, 0, 0).center(shop) is none
}

// Takes hold of whatever is at `from`, and drags it in ten steps.
fn drag_from(edit shop: Shop, from: Vec2, by: Vec2) {
  handle = handle_at(shop, from, :mouse) else panic("there's something to drag")
  for step in 1..=10 {
    handle.drag(edit shop, from + by * (F32(step) / 10), by / 10)
  }
}

test "dragging a belt just past its first knob, or just before its last, moves that knob" {
  var shop = Shop()
  drag_from(edit shop, vec2(48, 16.6), vec2(0, 5))
  expect shop.belt(:cyan).knobs == [vec2(41, 22), vec2(66, 25), vec2(90, 14)]
  drag_from(edit shop, vec2(88.2, 103.5), vec2(0, -5))
  expect shop.belt(:black).knobs == [vec2(41, 102), vec2(66, 85), vec2(93, 98)]
}

// A long drag changes the belt's shape, and with it which knob is nearest to any place on it.
test "however far a belt is dragged, only the knob that was nearest along it moves" (
  layout: Layout,
  seed: u8,
  goal: (u8, u8),
) {
  shop = laid_shop(layout, seed: seed)
  for belt in shop.belts {
    knobs = belt.route.knob_shares.map(share => (share * 120_000).to_int_clamped())
    for place in 0..=belt_end by 3000 {
      point = belt.spot_at(place).at
      if handle_at(shop, point, :mouse) is not some(:belt(ink, _, _)) or ink != belt.ink {
        continue
      }

      nearest = [0, 1, 2].sorted_by(knob => (knobs[knob] - place).abs())[0]
      by = plan.yard.nearest(vec2(F32(goal.0), F32(goal.1))) - belt.knobs[nearest]
      var dragged = copy shop
      drag_from(edit dragged, point, by)
      for knob, at in dragged.belt(ink).knobs {
        moved = if knob == nearest { by } else { Vec2.zero() }
        expect (at - belt.knobs[knob] - moved).length() < 0.001
      }
    }
  }
}

test "a dryer slides along its own belt" {
  var shop = Shop()
  Handle.dryer(:black, 0)
    .drag(edit shop, shop.belt(:black).spot_at(90_000).at + vec2(1, 0), vec2(1, 0))
  expect (shop.belt(:black).dryers[0] - 90_000).abs() <= 750
}

test "the rack follows its knob a row at a time, as far as its limits" {
  var shop = Shop()
  for (y, size) in [(plan.rack_knob(300).y + 0.5, 300), (-50, 20), (900, 1000)] {
    Handle.rack_knob.drag(edit shop, vec2(0, y), Vec2.zero())
    expect shop.rack_size == size
  }
}
