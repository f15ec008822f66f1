const zigzag = [vec2(0, 0), vec2(20, -30), vec2(40, 30), vec2(60, -30), vec2(80, 0)]

test "a route through knots in a row is a straight line" {
  route = Route.through([vec2(0, 5), vec2(10, 5), vec2(50, 5), vec2(60, 5), vec2(80, 5)])
  expect (route.length - 80).abs() < 0.01
  expect (route.at(0.25).at - vec2(20, 5)).length() < 0.01
  expect route.at(0.25).heading == vec2(1, 0)
  expect route.share_nearest(vec2(60, 40)) == 0.75
}

test "a route passes through each knot, and its spots are evenly spaced" {
  route = Route.through(zigzag)
  spacing = route.length / F32(segments)
  for knot in zigzag {
    expect (route.at(route.share_nearest(knot)).at - knot).length() < spacing
  }

  for k in 1..=segments {
    expect ((route.spots[k].at - route.spots[k - 1].at).length() - spacing).abs() < 0.02
  }
}

test "rollers may be put anywhere, even on top of each other" (places: [(u8, u8); 3]) {
  rollers = places.map(((x, y)) => vec2(F32(x), F32(y)))
  route = Route.through([vec2(0, 0), rollers[0], rollers[1], rollers[2], vec2(80, 0)])
  expect route.length >= 79.99
  expect route.spots.all(spot => spot.at.is_finite() and (spot.heading.length() - 1).abs() < 0.01)
  for k, roller in rollers {
    expect route.knot_shares[k] <= route.knot_shares[k + 1]
    expect (route.at(route.knot_shares[k + 1]).at - roller).length() < route.length / F32(segments)
  }

  expect (route.at(1).at - vec2(80, 0)).length() < 0.01
}
