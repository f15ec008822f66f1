test "a piece moves smoothly from the gate to its own shelf" {
  var shop = Shop()
  shop.tick()
  for ink in Ink.all {
    piece = Piece { tile: 4, ink }
    var trip = Trip(1000), last = chip_for(piece, trip, shop).at
    expect (last - plan.gate).length() < 3

    conveyor = shop.conveyor(ink)
    while not trip.is_over() {
      trip.advance(conveyor)
      at = chip_for(piece, trip, shop).at
      expect (at - last).length() < 2
      last = at
    }

    expect (last - plan.bay_center(4) - plan.shelf_offset(ink)).length() < 0.3
  }
}
