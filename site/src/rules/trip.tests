fn whole_trip(wetness: Wetness, conveyor: Conveyor) -> Trip {
  var trip = Trip(wetness)
  while not trip.is_over() { trip.advance(conveyor) }
  trip
}

// The chute takes 60 ticks and the hop takes 24.
test "a slower belt takes longer, and so dries a piece more" {
  (quick, slow) = (whole_trip(900, Conveyor { pace: 600 }), whole_trip(900, Conveyor { pace: 300 }))
  expect (quick.age, quick.wetness) == (60 + 200 + 24, 700)
  expect (slow.age, slow.wetness) == (60 + 400 + 24, 500)
}

test "a dryer holds a wet piece for one turn" {
  trip = whole_trip(900, Conveyor { pace: 600, dryers: [30_000] })
  expect (trip.age, trip.wetness) == (284 + 72, 700 - 72 * 6)
}

test "a piece that's dry enough goes straight through a dryer" {
  expect whole_trip(300, Conveyor { pace: 600, dryers: [30_000] }).age == 284
  expect whole_trip(301, Conveyor { pace: 600, dryers: [30_000] }).age == 284 + 72
}

test "a dryer that's kept just ahead of a piece can't hold it for long" {
  var trip = Trip(1000)
  while not trip.is_over() {
    ahead = (trip.distance + 1).clamp(0, belt_end)
    trip.advance(Conveyor { pace: slowest_pace, dryers: [ahead] })
  }

  expect trip.age == 60 + 3000 + 2 * 72 + 24
}
