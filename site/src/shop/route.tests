import ../rules/pieces { Ink }
import ./layouts { Layout }

const open_ground = plan.floor.grown(1000)
const zigzag = [vec2(20, -30), vec2(40, 30), vec2(60, -30)]

test "a route through knobs in a row is a straight line" {
  route =
    Route.through(vec2(0, 5), [vec2(10, 5), vec2(50, 5), vec2(60, 5)], vec2(80, 5), open_ground)
  expect (route.length - 80).abs() < 0.01
  expect (route.at(0.25).at - vec2(20, 5)).length() < 0.01
  expect route.at(0.25).heading == vec2(1, 0)
  expect route.share_nearest(vec2(60, 40)) == 0.75
}

test "a route passes through each knob, and its spots are evenly spaced" {
  route = Route.through(vec2(0, 0), zigzag, vec2(80, 0), open_ground)
  spacing = route.length / F32(segments)
  for point in zigzag[..] + [vec2(0, 0), vec2(80, 0)] {
    expect (route.at(route.share_nearest(point)).at - point).length() < spacing
  }

  for k in 1..=segments {
    expect ((route.spots[k].at - route.spots[k - 1].at).length() - spacing).abs() < 0.02
  }
}

test "knobs may be put anywhere, even on top of each other" (places: [(u8, u8); 3]) {
  knobs = places.map(((x, y)) => vec2(F32(x), F32(y)))
  route = Route.through(vec2(0, 0), [knobs[0], knobs[1], knobs[2]], vec2(80, 0), open_ground)
  expect route.length >= 79.99
  expect route.spots.all(spot => spot.at.is_finite() and (spot.heading.length() - 1).abs() < 0.01)
  expect route.knob_shares[0] >= 0 and route.knob_shares == route.knob_shares.sorted()
  for k, knob in knobs {
    expect (route.at(route.knob_shares[k]).at - knob).length() < route.length / F32(segments)
  }

  expect (route.at(1).at - vec2(80, 0)).length() < 0.01
}

fn route_for(ink: Ink, knobs: [Vec2; 3], bounds: Area) -> Route {
  Route.through(plan.belt_start(ink), knobs, plan.belt_finish(ink), bounds)
}

test "the floor's edges make no difference to Winding or Straight" (ink: Ink) {
  knobs = each(Layout.winding, :straight).knobs(ink)
  expect route_for(ink, knobs, plan.belt_bounds) == route_for(ink, knobs, open_ground)
}

// In degrees, from one step between spots to the next.
fn sharpest_turn(route: Route) -> F32 {
  steps = List.filled_by(segments, k => route.spots[k + 1].at - route.spots[k].at)
  turns = List.filled_by(
    segments - 1,
    k => steps[k].cross(steps[k + 1]).atan2(steps[k].dot(steps[k + 1])).abs(),
  )
  (turns.max() else panic("there are some")) * 180 / 3.1416
}

// Merely cutting a bulge off at the edge would turn the belt by up to 90 degrees at one spot.
test "the floor's edges leave a route that fits alone, and turn any other aside with no corner" (
  ink: Ink,
  places: [(u8, u8); 3],
) {
  in_yard = places.map(((x, y)) => plan.yard.nearest(vec2(F32(x), F32(y)) * 0.6 - vec2(10, 20)))
  knobs = [in_yard[0], in_yard[1], in_yard[2]]
  (free, kept) = (route_for(ink, knobs, open_ground), route_for(ink, knobs, plan.belt_bounds))
  curve = trace_curve(plan.belt_start(ink), knobs, plan.belt_finish(ink), open_ground)
  if curve.all(point => plan.belt_bounds.nearest(point) == point) { expect kept == free }
  if sharpest_turn(free) < 20 { expect sharpest_turn(kept) < 60 }
}

test "a belt that doubles back along the edge turns by under 45 degrees at any spot" {
  knobs = [vec2(100, 107), vec2(34, 107), vec2(93, 103)]
  expect sharpest_turn(route_for(:black, knobs, plan.belt_bounds)) < 45
}
