import shading { vec2 }
import ./layouts

// The cyan belt's ends are 77 apart, and these are on the line between them.
const straight = [vec2(48, 46.375), vec2(67, 43.25), vec2(86, 40.125)]

test "a belt's delay is its length at 20 units a second" {
  var belt = Belt(:cyan, straight)
  expect 3.8 < delay_at(belt.usual_pace()) < 3.9

  belt.move_knob(1, vec2(67, 100))
  expect belt.route.length > 160
  expect (delay_at(belt.usual_pace()) - F64(belt.route.length) / 20.0).abs() < 0.05
}

test "a knob can't be dragged out of the yard" {
  var belt = Belt(:cyan, straight)
  belt.move_knob(0, vec2(-500, 500))
  expect belt.knobs[0] == vec2(34, 107)
}

test "the nearest knob along a belt changes halfway from one to the next" {
  belt = Belt(:cyan, straight)
  (from, to) = (straight[1], straight[2])
  expect belt.knob_nearest(from.mix(to, 0.495)) == 1
  expect belt.knob_nearest(from.mix(to, 0.505)) == 2
}

test "the nearest knob is measured along the belt, and not across the floor" {
  belt = Belt(:cyan, [vec2(60, 10), vec2(90, 100), vec2(34, 55)])
  expect belt.knob_nearest(plan.belt_start(:cyan)) == 0
}

test "a belt that loops back under its first knob is still nearest to its last there" {
  belt = Belt(:yellow, layouts.Layout.tangled.knobs(:yellow, 40))
  expect belt.place_nearest(belt.knobs[0]) == 97_500
  expect belt.knob_nearest(belt.spot_at(93_000).at) == 2
}

test "of two knobs in one spot, the earlier is the nearer from either side" (x: u8, y: u8) {
  spot = plan.yard.nearest(vec2(F32(x), F32(y)))
  (first_two, last_two) =
    (Belt(:cyan, [spot, spot, vec2(90, 5)]), Belt(:cyan, [vec2(40, 5), spot, spot]))
  for place in 0..=belt_end by 2000 {
    expect first_two.knob_nearest(first_two.spot_at(place).at) != 1
    expect last_two.knob_nearest(last_two.spot_at(place).at) != 2
  }
}

test "a belt takes two dryers, and none at its very ends" {
  var belt = Belt(:cyan, straight)
  expect belt.add_dryer(0) and belt.add_dryer(belt_end)
  expect not belt.add_dryer(30_000)
  expect belt.dryers == [12_000, 108_000]
}

test "a dryer that's dragged stops beside another, and then jumps over it" {
  var belt = Belt(:cyan, straight)
  expect belt.add_dryer(105_000) and belt.add_dryer(30_000)
  for (to, place) in [(31_000, 31_000), (104_000, 99_000), (belt_end, 99_000)] {
    belt.move_dryer(1, to)
    expect belt.dryers == [105_000, place]
  }

  for (to, place) in [(98_000, 93_000), (100_000, 105_000)] {
    belt.move_dryer(0, to)
    expect belt.dryers == [place, 99_000]
  }
}

test "a new dryer goes where there's most room" {
  var belt = Belt(:cyan, straight)
  for _ in 0..2 { _ = belt.add_dryer(belt.roomiest_place()) }
  expect belt.dryers == [60_000, 30_000]
  belt.remove_dryer(0)
  expect belt.add_dryer(belt.roomiest_place()) and belt.dryers == [30_000, 75_000]
}

test "a rerouted belt glides to its new place, and stops there" {
  var belt = Belt(:cyan, straight)
  goals = [vec2(40, 10), vec2(70, 90), vec2(90, 20)]
  belt.reroute(goals)
  belt.settle(0.1)
  expect 45 < belt.knobs[1].y < 70
  for _ in 0..30 { belt.settle(0.1) }
  expect belt.knobs == goals and belt.route == Belt(:cyan, goals).route
}

// Many of these are beyond the yard, and so put a knob on its edge or in a corner.
fn dragged(ink: Ink, knobs: [(u8, u8); 3]) -> Belt {
  var belt = Belt(ink, straight)
  for k, (x, y) in knobs { belt.move_knob(k, vec2(F32(x), F32(y)) * 0.6 - vec2(10, 20)) }

  belt
}

fn expect_on_floor(belt: Belt) {
  inside = plan.floor.grown(-plan.belt_width / 2)
  expect belt.route.spots.all(spot => inside.nearest(spot.at) == spot.at)
  spacing = belt.route.length / F32(route.segments)
  for k, knob in belt.knobs {
    expect (belt.route.at(belt.route.knob_shares[k]).at - knob).length() < spacing
  }
}

test "wherever its knobs are, a belt goes through them, and its whole width is on the floor" (
  ink: Ink,
  knobs: [(u8, u8); 3],
  seed: u16,
) {
  var belt = dragged(ink, knobs)
  expect_on_floor(belt)

  // So it does while it glides to a tangle, and once it's there.
  belt.reroute(layouts.Layout.tangled.knobs(ink, seed))
  for seconds in [F32(0.02), 0.05, 0.1, 10] {
    belt.settle(seconds)
    expect_on_floor(belt)
  }
}

test "a belt stays on the floor with each knob in any corner of the yard, or midway along a side" {
  places =
    List.filled_by(9, k => plan.yard.top_left + plan.yard.size * vec2(F32(k % 3), F32(k / 3)) / 2)
  for ink in Ink.all {
    for k in 0..9 * 9 * 9 {
      expect_on_floor(Belt(ink, [places[k % 9], places[k / 9 % 9], places[k / 81]]))
    }
  }
}
